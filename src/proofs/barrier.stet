// The lemmas behind the claims in barrier.stet.
part of barrier

proof fn drawn_points_are_the_route(points: [Point], cells: [Cell], route: [Cell]) {
  require points.size == route.size
  require every i, point in points { not point.is_added and cells.get(point.position) == route[i] }

  claim route_of(points, cells) == route

  if points.size > 0 {
    drawn_points_are_the_route(points[..points.size - 1], cells, route[..route.size - 1])
  }
}

proof fn crests_leave_the_route(before: [Point], after: [Point], cells: [Cell]) {
  require after.size == before.size
  require every i, point in before {
    after[i].position == point.position and after[i].is_added == point.is_added
  }

  claim route_of(after, cells) == route_of(before, cells)

  if before.size > 0 {
    crests_leave_the_route(before[..before.size - 1], after[..after.size - 1], cells)
  }
}

proof fn an_added_point_leaves_the_route(before: [Point], after: [Point], at: Size, cells: [Cell]) {
  require at <= before.size, after.size == before.size + 1, after[at].is_added
  require every i, point in before {
    after[if i < at { i } else { i + 1 }] == point
  }

  claim route_of(after, cells) == route_of(before, cells)

  if at < before.size {
    an_added_point_leaves_the_route(before[..before.size - 1], after[..after.size - 1], at, cells)
  } else {
    crests_leave_the_route(before, after[..at], cells)
  }
}

// Adding or changing the point at `position` does nothing beyond the points on either side.
proof fn a_point_is_local(before: Barrier, after: Barrier, position: Size, other: Size) {
  require after.has_same_line(before), max(position, other) < before.cells.size
  require before.is_beyond(other, position)

  spec at = before.next_point(position)
  spec added = if before.points[at].position == position { 0 } else { 1 }

  require after.points.size == before.points.size + added, after.points[at].position == position
  require every i, point in before.points {
    now = after.points[if i < at { i } else { i + added }]
    now.position == point.position and (point.position == position or now.crest == point.crest)
  }

  claim after.crest_at(other) == before.crest_at(other)

  next = before.next_point(other)
  prove every i, point in before.points {
    (i < next) == (point.position < other)
      and (i < at) == (point.position < position)
      and (i < at or before.points[at].position <= point.position)
  }

  if other > position {
    prove before.points[next].position == other
      or (next > at and before.points[next - 1].position > position)
  }
}

proof fn between_rises(
  start: Height,
  end: Height,
  new_start: Height,
  new_end: Height,
  done: Steps,
  left: Steps,
) {
  require start <= new_start, end <= new_end

  claim between(start, end, done, left) <= between(new_start, new_end, done, left)

  // It's a weighted average, and neither of its terms falls.
  prove start.units * left <= new_start.units * left
  prove end.units * done <= new_end.units * done
}
