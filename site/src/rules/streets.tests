fn along(corners: [(Int, Int)]) -> Parade {
  Parade { tempo: 1, route: route_through(corners), groups: [] }
}

fn crossing(first: (Int, Int), second: (Int, Int)) -> Crossing {
  Crossing {
    first: Spot { parade: first.0, position: first.1 },
    second: Spot { parade: second.0, position: second.1 },
  }
}

test "a route has each square once, corners included" {
  route = route_through([(2, 0), (0, 0), (0, 2)])
  expect route.map(cell => (cell.x, cell.y)) == [(2, 0), (1, 0), (0, 0), (0, 1), (0, 2)]
}

test "routes that meet twice have two crossings, in the order of the first route" {
  parades = [along([(0, 2), (9, 2)]), along([(6, 0), (6, 4), (3, 4), (3, 0)])]
  expect find_crossings(parades) == [crossing((0, 3), (1, 9)), crossing((0, 6), (1, 2))]
}

test "a route with a loop crosses itself" {
  expect find_crossings([along([(0, 2), (4, 2), (4, 4), (2, 4), (2, 0)])])
    == [crossing((0, 2), (0, 10))]
}

test "streets that run side by side don't cross" {
  expect find_crossings([along([(0, 0), (5, 0)]), along([(0, 1), (5, 1)])]).is_empty()
}
