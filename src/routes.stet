// The shortest ways from the stake to each corner, however long the rope is. Spans are rounded
// down here, so that no way seems longer than it is.
import ./geometry { Micrometres, Point }
import ./yard { Anchor, Yard }

// A straight line to the anchor whose index is `to`.
pub data Span { to: Size, length: Micrometres }

fn spans_from(from: Anchor, anchors: [Anchor], yard: Yard) -> List<Span> {
  claim every span in result { span.to < anchors.size }

  // No clear line is left out.
  claim every to, anchor in anchors {
    if yard.is_clear(from, anchor) {
      result.has(Span { to, length: from.at.to(anchor.at).length_at_least() })
    }
  }

  var spans = List<Span>()
  for to, anchor in anchors {
    if yard.is_clear(from, anchor) {
      spans.push(Span { to, length: from.at.to(anchor.at).length_at_least() })
    }
  }

  spans
}

spec fn is_within(distance: Int?, limit: Int) -> Bool { distance is some(found) and found <= limit }

// None of these spans is a short cut.
spec fn gains_nothing(from: Int?, spans: [Span], distances: [Int?]) -> Bool {
  if from is some(so_far) {
    every span in spans {
      span.to < distances.size and is_within(distances[span.to], so_far + span.length)
    }
  } else {
    true
  }
}

spec fn is_settled(spans: [List<Span>], distances: [Int?]) -> Bool {
  0 < distances.size == spans.size
    and is_within(distances[0], 0)
    and every from in 0..spans.size { gains_nothing(distances[from], spans[from], distances) }
}

// Takes each short cut among these spans, and returns whether there was one.
fn shorten(edit distances: List<Int?>, from: Size, spans: [Span]) -> Bool {
  claim distances.size == old distances.size
  claim if is_within((old distances)[0], 0) { is_within(distances[0], 0) }
  claim result or (distances == old distances and gains_nothing(distances[from], spans, distances))

  so_far = distances[from] else return false
  var is_shorter = false
  for span in spans {
    if distances[span.to] is some(best) and best <= so_far + span.length { continue }
    distances[span.to] = so_far + span.length
    is_shorter = true
  }

  is_shorter
}

// The distance from the first anchor to each, or none if there's no way there.
fn shortest_distances(spans: [List<Span>]) -> List<Int?> {
  require not spans.is_empty()
  claim is_settled(spans, result)

  var distances = List<Int?>.filled(spans.size, none)
  distances[0] = 0
  loop {
    var is_shorter = false
    for from in 0..spans.size {
      if shorten(edit distances, from, spans[from]) { is_shorter = true }
    }

    if not is_shorter { return distances }
  }
}

spec fn end_of(route: [Span]) -> Int {
  if route.last() is some(span) { span.to } else { 0 }
}

// Each span starts where the one before it ends, and the first starts at the stake.
spec fn is_route(route: [Span], spans: [List<Span>]) -> Bool {
  last = route.last() else return true
  before = route[..route.size - 1]
  is_route(before, spans) and 0 <= end_of(before) < spans.size and spans[end_of(before)].has(last)
}

// No route, of any number of spans, is shorter than the distance that was found to its end.
pub proof fn no_route_is_shorter(route: [Span], spans: [List<Span>], distances: [Int?]) {
  require is_settled(spans, distances), is_route(route, spans)
  claim 0 <= end_of(route) < distances.size
  claim is_within(distances[end_of(route)], route.sum(span => span.length))

  if route.size > 0 {
    no_route_is_shorter(route[..route.size - 1], spans, distances)
  }
}

// The first anchor is the stake, and the rest are corners.
pub type Routes {
  pub readonly anchors: List<Anchor>,
  pub readonly distances: List<Int?>,
  spans: List<List<Span>>,
}
  claim is_settled(@spans, @distances)

pub fn Routes.new(yard: Yard, stake: Anchor) -> Routes {
  claim result.anchors.size == result.spans.size and result.anchors[0] == stake
  claim every corner in yard.corners {
    corner.anchor.at == stake.at or result.anchors.has(corner.anchor)
  }

  claim every i, from in result.anchors {
    every to, anchor in result.anchors {
      if yard.is_clear(from, anchor) {
        result.spans[i].has(Span { to, length: from.at.to(anchor.at).length_at_least() })
      }
    }
  }

  corners = yard.corners.map(corner => corner.anchor)
  anchors = [stake] + corners.filter(anchor => anchor.at != stake.at)
  spans = anchors.map(from => spans_from(from, anchors, yard))
  Routes { anchors, distances: shortest_distances(spans), spans }
}

// The points of a shortest route, from the stake to an anchor that can be reached.
pub fn Routes.points_to(self, end: Size) -> List<Point> {
  var points: List<Point> = [@anchors[end].at], at = end
  while at != 0 {
    distance = @distances[at] else panic("the anchor can be reached")
    back = @spans[at].first_where(span => @distances[span.to] == distance - span.length)
      else panic("a span that's clear one way is clear the other way")
    at = back.to
    points.push(@anchors[at].at)
  }

  points.reversed()
}
