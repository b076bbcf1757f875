import ../rules/streets { route_through }

// It goes down, left, and down again.
const route = route_through([(3, 0), (3, 2), (1, 2), (1, 4)])

expect cell_along(route, -2) == Cell { x: 3, y: -2 }
expect cell_along(route, 8) == Cell { x: 1, y: 6 }
expect point_along(route, 2.5) == Point { x: 120.0, y: 100.0 }
expect path_along(route, 1.5, 3.0) == "M140.0 80.0L140.0 100.0L100.0 100.0"
expect faces_left(route, 0.0) and faces_left(route, 9.0)
expect not faces_left(route.reversed(), 3.0)

expect head_at_time([4, 4, 5], 0.5) == 4.0
expect head_at_time([4, 4, 5], 1.25) == 4.25
expect head_at_time([4, 4, 5], 9.5) == 5.0
