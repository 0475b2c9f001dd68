// The lemmas behind the claims in barrier.stet.
part of barrier

proof fn drawn_points_are_the_route(points: [Point], cells: [Cell], route: [Cell]) {
  require points.size == route.size
  require every i, point in points { not point.is_added and cells.get(point.position) == route[i] }

  claim route_of(points, cells) == route

  if points.size > 0 {
    drawn_points_are_the_route(points[..points.size - 1], cells, route[..route.size - 1])
  }
}

proof fn crests_leave_the_route(before: [Point], after: [Point], cells: [Cell]) {
  require after.size == before.size
  require every i, point in before {
    after[i].position == point.position and after[i].is_added == point.is_added
  }

  claim route_of(after, cells) == route_of(before, cells)

  if before.size > 0 {
    crests_leave_the_route(before[..before.size - 1], after[..after.size - 1], cells)
  }
}

proof fn an_added_point_leaves_the_route(before: [Point], after: [Point], at: Size, cells: [Cell]) {
  require at <= before.size, after.size == before.size + 1, after[at].is_added
  require every i, point in before {
    after[if i < at { i } else { i + 1 }] == point
  }

  claim route_of(after, cells) == route_of(before, cells)

  if at < before.size {
    an_added_point_leaves_the_route(before[..before.size - 1], after[..after.size - 1], at, cells)
  }
}

proof fn between_rises(
  start: Height,
  end: Height,
  new_start: Height,
  new_end: Height,
  done: Steps,
  left: Steps,
) {
  require start <= new_start, end <= new_end

  claim between(start, end, done, left) <= between(new_start, new_end, done, left)

  // It's a weighted average, and neither of its terms falls.
  prove start.units * left <= new_start.units * left
  prove end.units * done <= new_end.units * done
}
