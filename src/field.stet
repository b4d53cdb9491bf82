// The input: a stake, a rope, obstacles, beds and a paddock, with a line such as
// `bed Roses: 0,0 2,0 1,1` for each.
import ./geometry { Point }
import ./metres { Length }
import ./outline { Circle, Outline }
import ./posts
import ./yard { Anchor, Obstacle, Yard }

pub data Bed { name: Text, outline: Outline }

pub data Field {
  stake: Anchor,
  rope: Length,
  yard: Yard,
  circles: List<Circle>,  // The posts as they were written. The yard has their polygons.
  beds: List<Bed>,
  paddock: Outline?,
}

// The outline of each bed, and then of each obstacle.
pub fn Field.outlines(self) -> List<Outline> {
  @beds.map(bed => bed.outline) + @yard.obstacles.map(obstacle => obstacle.outline)
}

// `line` is none for something that's missing from the whole file.
pub data Mistake { line: Int?, message: Text }

// What the lines so far have given.
type Draft {
  line: Int = 0,
  stake: Point? = none,
  stake_line: Int = 0,
  rope: Length? = none,
  obstacles: List<Obstacle> = [],
  circles: List<Circle> = [],  // One for each obstacle that's a post.
  beds: List<Bed> = [],
  paddock: Outline? = none,
}

fn Draft.mistake(self, message: Str) -> Mistake { Mistake { line: @line, message } }

fn Draft.point(self, word: Str) -> Point {
  metres.read_point(word) else fail @mistake(
    "\"{word}\" isn't a point such as 3,-4.5 (metres, to 3 decimal places, up to 1,000 km)"
  )
}

fn Draft.length(self, word: Str) -> Length {
  metres.read_length(word)
    else fail @mistake("\"{word}\" isn't a length such as 7.5 (metres, from 1 mm to 1,000 km)")
}

fn Draft.polygon(self, words: [Str]) -> Outline {
  points = words.map(word => @point(word))
  Outline.through(points) catch flaw { fail @mistake(flaw.message) }
}

fn Draft.circle(self, words: [Str]) -> Circle {
  [centre_word, "radius", radius_word] =
    words else fail @mistake("a post is written as in \"post Oak: 3,4 radius 0.2\"")

  Circle { centre: @point(centre_word), radius: @length(radius_word) }
}

// Something that has no name goes by its kind and its number, as in "bed 2".
fn name_or(name: Str, kind: Str, earlier: Size) -> Text {
  if name.is_empty() { "{kind} {earlier + 1}" } else { name }
}

fn Draft.add_obstacle(edit self, kind: yard.Kind, name: Str, take outline: Outline) {
  earlier = @obstacles.count(obstacle => obstacle.kind == kind)
  @obstacles.push(Obstacle { kind, name: name_or(name, kind.name, earlier), outline })
}

fn Draft.add_post(edit self, name: Str, circle: Circle) {
  outline = Outline.round(circle) catch flaw { fail @mistake(flaw.message) }
  @add_obstacle(:post, name, outline)
  @circles.push(circle)
}

// Once all the obstacles are known, makes each post's outline touch those that its circle does.
fn Draft.close_gaps(edit self) {
  buildings = @obstacles.filter(obstacle => obstacle.kind is :building)
  contacts = posts.contacts(@circles, buildings.map(building => building.outline))
  var done = 0
  for edit obstacle in @obstacles {
    if obstacle.kind is not :post { continue }
    obstacle.outline = Outline.round(@circles[done], contacts[done]) catch _ {
      panic("points that go in order round a centre make an outline")
    }

    done += 1
  }
}

// The yard knows only the posts' polygons, which leave out the rims of their circles.
fn stake_in(ground: Yard, circles: [Circle], at: Point) -> Anchor {
  if circles.any(circle => circle.surrounds(at)) { fail yard.BadStake.buried }
  ground.stake_at(at)
}

// None if a stake would be refused there.
pub fn Field.stake_at(self, at: Point) -> Anchor? {
  stake_in(@yard, @circles, at) catch _ { return none }
}

// A name goes to the terminal and into XML, which has no way to write U+FFFE or U+FFFF.
fn is_printable(name: Str) -> Bool {
  name.char_list().all(c => not c.is_unsafe_to_print() and Int(c) is not 0xfffe | 0xffff)
}

fn Draft.add(edit self, line: Str) {
  (label, some(values)) = line.cut(':') else fail @mistake("expected a colon, as in \"rope: 7.5\"")
  [kind, ..] = label.words().list()[..] else fail @mistake("expected a word before the colon")
  name = label.trim()[kind.size..].trim()
  if not is_printable(name) {
    fail @mistake("the name has a character that can't be printed")
  }

  words = values.words().list()
  match kind {
    "stake" => {
      [word] = words[..] else fail @mistake("a stake is written as in \"stake: 3,4\"")
      if @stake is not none { fail @mistake("there's a stake already") }
      @stake = @point(word)
      @stake_line = @line
    }
    "rope" => {
      [word] = words[..] else fail @mistake("a rope is written as in \"rope: 7.5\"")
      if @rope is not none { fail @mistake("there's a rope already") }
      @rope = @length(word)
    }
    "building" => @add_obstacle(:building, name, @polygon(words))
    "post" => @add_post(name, @circle(words))
    "bed" => @beds.push(Bed { name: name_or(name, "bed", @beds.size), outline: @polygon(words) })
    "paddock" => {
      if @paddock is not none { fail @mistake("there's a paddock already") }
      @paddock = @polygon(words)
    }
    else =>
      fail @mistake("expected stake, rope, building, post, bed or paddock, but found \"{kind}\"")
  }
}

pub fn Field.read(text: Str) -> Field {
  var draft = Draft {}
  for line in text.trim_prefix("\u{feff}").lines() {
    draft.line += 1
    (content, _comment) = line.cut('#')
    if not content.is_blank() { draft.add(content) }
  }

  at = draft.stake else fail Mistake { line: none, message: "there's no stake" }
  rope = draft.rope else fail Mistake { line: none, message: "there's no rope" }
  draft.close_gaps()
  ground = Yard.new(draft.obstacles)
  stake = stake_in(ground, draft.circles, at) catch bad {
    fail Mistake { line: draft.stake_line, message: bad.message }
  }

  Field {
    stake,
    rope,
    yard: ground,
    circles: draft.circles,
    beds: draft.beds,
    paddock: draft.paddock,
  }
}
