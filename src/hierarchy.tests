test "a path runs from the held lock to the taken one, whichever is higher" {
  route = Route { ends: (0, 1), slots: [0, 2, 1], tag: 2 }
  points = [0.0, 100.0, 50.0].map(y => Point { x: 0.0, y })
  down = route_path(route, points, 1.0, 2.0, is_down: true)
  up = route_path(route, points, 1.0, 2.0, is_down: false)
  expect down.starts_with("M1 15C") and down.ends_with(" 2 76")
  expect up.starts_with("M2 85C") and up.ends_with(" 1 24")
}
