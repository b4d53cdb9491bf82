// The shortest ways from the stake to each corner, however long the rope is. Spans are rounded
// down here, so that no way seems longer than it is.
import ./geometry { Micrometres }
import ./yard { Anchor, Yard }

// A route may bend at any corner, but gains nothing by coming back to the stake.
pub spec fn is_bend(anchor: Anchor, yard: Yard, stake: Anchor) -> Bool {
  anchor.at != stake.at and any corner in yard.corners { corner.anchor == anchor }
}

pub spec fn is_joined(from: Anchor, to: Anchor, yard: Yard) -> Bool {
  yard.is_clear(from, to) returns _ and yard.is_clear(from, to)
}

// The stake, and then any number of corners, with a clear span to each from the one before.
pub spec fn is_route(route: [Anchor], yard: Yard, stake: Anchor) -> Bool {
  if route.size <= 1 { return route.size == 1 and route[0] == stake }
  (from, to) = (route[route.size - 2], route[route.size - 1])
  is_route(route[..route.size - 1], yard, stake)
    and is_bend(to, yard, stake)
    and is_joined(from, to, yard)
}

pub spec fn span_length(from: Anchor, to: Anchor) -> Int { from.at.to(to.at).length_at_least() }

pub spec fn route_length(route: [Anchor]) -> Int {
  claim result >= 0

  if route.size <= 1 { return 0 }
  route_length(route[..route.size - 1]) + span_length(route[route.size - 2], route[route.size - 1])
}

// A straight line to the anchor whose index is `to`.
data Span { to: Size, length: Micrometres }

// Each of these spans is clear and has its true length, and no clear one is left out.
spec fn are_spans_from(spans: [Span], from: Anchor, anchors: [Anchor], yard: Yard) -> Bool {
  (every span in spans {
    span.to < anchors.size
      and is_joined(from, anchors[span.to], yard)
      and 0 < span.length == span_length(from, anchors[span.to])
  })
    and every to, anchor in anchors {
      if is_joined(from, anchor, yard) {
        any span in spans { span.to == to }
      }
    }
}

fn spans_from(from: Anchor, anchors: [Anchor], yard: Yard) -> List<Span> {
  claim are_spans_from(result, from, anchors, yard)

  var spans = List<Span>()
  for to, anchor in anchors {
    if yard.is_clear(from, anchor) {
      spans.push(Span { to, length: from.at.to(anchor.at).length_at_least() })
    }
  }

  spans
}

spec fn is_within(distance: Int?, limit: Int) -> Bool { distance is some(found) and found <= limit }

// None of these spans is a short cut.
spec fn gains_nothing(from: Int?, spans: [Span], distances: [Int?]) -> Bool {
  if from is some(so_far) {
    every span in spans {
      span.to < distances.size and is_within(distances[span.to], so_far + span.length)
    }
  } else {
    true
  }
}

spec fn is_settled(spans: [List<Span>], distances: [Int?]) -> Bool {
  0 < distances.size == spans.size
    and is_within(distances[0], 0)
    and every from in 0..spans.size { gains_nothing(distances[from], spans[from], distances) }
}

// Whether one of these spans leads to the anchor `to`, with no more than `distance` used in all.
spec fn leads_to(from: Int?, spans: [Span], to: Int, distance: Int) -> Bool {
  any span in spans { span.to == to and is_within(from, distance - span.length) }
}

// No distance is made up. Apart from the stake's, each is at least that of the anchor before it and
// a span from there.
spec fn is_earned(spans: [List<Span>], distances: [Int?], previous: [Size]) -> Bool {
  distances.size == spans.size == previous.size and every to, from in previous {
    from < spans.size
      and if distances[to] is some(distance) {
        distance >= 0 and (to == 0 or leads_to(distances[from], spans[from], to, distance))
      } else {
        true
      }
  }
}

// Takes each short cut among one anchor's spans, and returns whether there was one.
fn shorten(
  edit distances: List<Int?>,
  edit previous: List<Size>,
  from: Size,
  spans: [List<Span>],
) -> Bool {
  proved require is_earned(spans, distances, previous)
  claim is_earned(spans, distances, previous)
  claim if is_within((old distances)[0], 0) { is_within(distances[0], 0) }
  claim result
    or (distances == old distances and gains_nothing(distances[from], spans[from], distances))

  so_far = distances[from] else return false
  var is_shorter = false
  for span in spans[from] {
    invariant is_earned(spans, distances, previous) and is_within(distances[from], so_far)

    if distances[span.to] is some(best) and best <= so_far + span.length { continue }
    distances[span.to] = so_far + span.length
    previous[span.to] = from
    is_shorter = true
  }

  is_shorter
}

// The distance from the first anchor to each, or none if there's no way there, and the anchor
// before each on that way.
fn shortest_distances(spans: [List<Span>]) -> (List<Int?>, List<Size>) {
  require not spans.is_empty()
  claim is_settled(spans, result.0) and is_earned(spans, result.0, result.1)

  var distances = List<Int?>.filled(spans.size, none), previous = List<Size>.filled(spans.size, 0)
  distances[0] = 0
  loop {
    var is_shorter = false
    for from in 0..spans.size {
      if shorten(edit distances, edit previous, from, spans) { is_shorter = true }
    }

    if not is_shorter { return (distances, previous) }
  }
}

// The first anchor is the stake, and the rest are corners.
pub type Routes {
  pub readonly anchors: List<Anchor>,
  pub readonly distances: List<Int?>,
  previous: List<Size>,
  spans: List<List<Span>>,
}
  claim @anchors.size == @spans.size
  claim is_settled(@spans, @distances) and is_earned(@spans, @distances, @previous)

// Whether these are the corners and the spans of this yard.
pub spec fn Routes.are_for(self, yard: Yard, stake: Anchor) -> Bool {
  @anchors[0] == stake
    and (every i in 1..@anchors.size { is_bend(@anchors[i], yard, stake) })
    and (every corner in yard.corners {
      corner.anchor.at == stake.at or @anchors.has(corner.anchor)
    })
    and every i, from in @anchors { are_spans_from(@spans[i], from, @anchors, yard) }
}

pub fn Routes.new(yard: Yard, stake: Anchor) -> Routes {
  claim result.are_for(yard, stake)

  corners = yard.corners.map(corner => corner.anchor)
  anchors = [stake] + corners.filter(anchor => anchor.at != stake.at)
  spans = anchors.map(from => spans_from(from, anchors, yard))
  (distances, previous) = shortest_distances(spans)
  Routes { anchors, distances, previous, spans }
}

// No route, of any number of spans, is shorter than the distance that was found to its end.
pub proof fn no_route_is_shorter(route: [Anchor], routes: Routes, yard: Yard, stake: Anchor) {
  require routes.are_for(yard, stake), is_route(route, yard, stake)
  claim any end, anchor in routes.anchors {
    anchor == route[route.size - 1]
      and routes.distances[end] is some(distance)
      and distance <= route_length(route)
  }

  if route.size > 1 {
    no_route_is_shorter(route[..route.size - 1], routes, yard, stake)
  }
}

// A shortest route from the stake to an anchor that can be reached.
pub fn Routes.route_to(self, end: Size, yard: Yard) -> List<Anchor> {
  proved require @are_for(yard, @anchors[0]), end < @distances.size and @distances[end] is not none
  claim is_route(result, yard, @anchors[0]) and result[result.size - 1] == @anchors[end]
  claim @distances[end] is some(distance) and route_length(result) == distance
  claim terminates
  decreases @distances[end] else 0

  if end == 0 { return [@anchors[0]] }
  @route_to(@previous[end], yard) + [@anchors[end]]
}
