// The walk or a plan, set to time. Times are shares of the whole film, from 0 to 1.
import math { tau }
import ./geometry { Point, Sense, Spot, signed_angle }
import ./tether { Catch, Move }
import ./walk { Lap }

// Between two frames the goat goes in a straight line. That cuts just inside an arc, so the rope
// stays on ground that the walk swept.
pub data Frame { time: F64, pivot: Point, goat: Spot }

// A move that grazes, and the range of frames that show it, both ends included.
pub data Bite { move: Move, first_frame: Size, last_frame: Size }

// A span of rope, for as long as it's wound. `wound_before` is the micrometres nearer the stake.
pub data Wrap { from: Point, hold: Catch, wound_before: Int, caught_at: F64, released_at: F64 }

pub data Film {
  seconds: F64,
  frames: List<Frame> = [],
  bites: List<Bite> = [],
  wraps: List<Wrap> = [],
  lap_times: List<(Sense, F64, F64)> = [],
}

// In pixels a second.
const grazing_speed = 210.0
const returning_speed = 480.0

// Unless the user chooses a length, a longer walk is sped up to fit.
const longest_usual_seconds = 75.0

// The film rests on the finished picture before it starts again.
const walking_share = 0.9

const degrees_between_frames = 5.0
const most_frames_a_second = 60.0

// How far the rope has turned by the time that it gets to a pivot.
data Winding { pivot: Point, heading: Spot?, turns: F64 }

fn Winding.on_to(self, corner: Point) -> Winding {
  heading = @pivot.to(corner).vector()
  bend = if @heading is some(before) { signed_angle(before, heading).abs() } else { 0.0 }
  Winding { pivot: corner, heading, turns: @turns + bend / tau }
}

// How long each event takes at the goat's own pace. It trots faster with each turn that's wound,
// or a thin post would take minutes.
fn natural_seconds(lap: Lap, scale: F64) -> List<F64> {
  var seconds = List<F64>()
  var wound: List<Winding> = [Winding { pivot: lap.tether.stake.at, heading: none, turns: 0.0 }]
  for event in lap.tether.log {
    last = wound[wound.size - 1]
    seconds.push(match event {
      :caught(hold) => {
        wound.push(last.on_to(hold.corner.anchor.at))
        0.0
      }
      :released(_) => {
        wound.truncate(wound.size - 1)
        0.0
      }
      :moved(move) => {
        speed = if move.is_grazing { grazing_speed } else { returning_speed }
        move.distance() * scale / (speed * (1.0 + last.turns))
      }
    })
  }

  seconds
}

fn Film.now(self) -> Frame { @frames[@frames.size - 1] }

fn Film.add_move(edit self, move: Move, duration: F64) {
  (start, first_frame) = (@now().time, @frames.size - 1)
  degrees = if move.rim is :arc { signed_angle(move.from, move.to).abs().to_degrees() } else { 0.0 }

  wanted = min(degrees / degrees_between_frames, duration * @seconds * most_frames_a_second)
  count = wanted.ceil().to_int_clamped(1, 90)
  for i in 1..=count {
    share = F64(i) / F64(count)
    goat = move.pivot.spot() + move.spot_at(share)
    @frames.push(Frame { time: start + duration * share, pivot: move.pivot, goat })
  }

  if move.is_grazing {
    @bites.push(Bite { move, first_frame, last_frame: @frames.size - 1 })
  }
}

// `durations` has one for each of the lap's events.
fn Film.add_lap(edit self, lap: Lap, durations: [F64]) {
  start = @now().time
  var open = List<Wrap>(), wound = 0
  for i, event in lap.tether.log {
    now = @now()
    match event {
      :caught(hold) => {
        open.push(Wrap {
          from: now.pivot,
          hold,
          wound_before: wound,
          caught_at: now.time,
          released_at: 1.0,
        })

        wound += hold.span
        @frames.push(Frame { ..now, pivot: hold.corner.anchor.at })
      }
      :released(hold) => {
        wrap = open.pop() else panic("a tether only releases what it has caught")
        wound -= hold.span
        @wraps.push(Wrap { ..wrap, released_at: now.time })
        @frames.push(Frame { ..now, pivot: wrap.from })
      }
      :moved(move) => @add_move(move, durations[i])
    }
  }

  @lap_times.push((lap.sense, start, @now().time))
}

// `scale` is pixels to the millimetre, which sets the pace if `seconds` doesn't.
pub fn Film.new(laps: [Lap], scale: F64, seconds: F64?) -> Film {
  paces = laps.map(lap => natural_seconds(lap, scale))
  walking = paces.sum(pace => pace.sum())
  stake = laps[0].tether.stake.at
  var film = Film { seconds: seconds else min(walking / walking_share, longest_usual_seconds) }
  film.frames.push(Frame { time: 0.0, pivot: stake, goat: stake.spot() })
  for i, lap in laps {
    film.add_lap(lap, paces[i].map(taken => taken / walking * walking_share))
  }

  film.frames.push(Frame { ..film.now(), time: 1.0 })
  film
}

const seconds_a_stake = 2.0

// When each of a plan's stakes appears.
pub data Schedule { seconds: F64, starts: List<F64> }

pub fn Schedule.new(stakes: Size, seconds: F64?) -> Schedule {
  natural = F64(stakes) * seconds_a_stake / walking_share
  Schedule {
    seconds: seconds else min(natural, longest_usual_seconds),
    starts: List.filled_by(stakes, i => (F64(i) + 0.5) / F64(stakes) * walking_share),
  }
}
