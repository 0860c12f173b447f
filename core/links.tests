test "mass is sent round a cycle, and the link that empties moves to close it" {
  var links = Links([5, -3])
  (source_side, target_side) = links.sides(0, 1)
  expect links.room(source_side).down == 5 and links.room(target_side).up == 3
  links.send_up(source_side, -3)
  links.send_up(target_side, 3)
  expect links.highest_blocked_up(target_side) == 1

  links.rehang(1, 0, leads_up: false, load: 3, limit: 4)
  expect links.load(0) == 2 and links.load(1) == 3
  (path, empty) = links.sides(1, 2)
  expect links.length(path) == 2 and links.length(empty) == 0
  expect links.room(path) == Room { up: 3, down: 1 }
}

// Which link leaves decides whether the exchanges can go round in circles.
test "a tie goes to the highest link on the way up, and the lowest on the way down" {
  var links = Links(List.filled(20, 0))
  for item in 0..20 {
    _ = links.sides(item, item + 1)
    links.rehang(item, item + 1, leads_up: true, load: 1, limit: 2)
  }

  (path, _) = links.sides(3, 15)
  links.send_up(path, 1)
  expect links.highest_blocked_up(path) == 14
  links.send_up(path, -2)
  expect links.lowest_blocked_down(path) == 3
}
