import ./problem { Refusal }

test "there is a shortfall only if a limit is too low" {
  expect find_shortfall([5], [5], [Route { from: 0, to: 0, cost: 1, limit: 5 }]) is none
  expect find_shortfall([5], [5], [Route { from: 0, to: 0, cost: 1, limit: 4 }])
    == Shortfall { units: 1, sources: [0], targets: [0] }
}

test "the refusal is one short line, however long its lists are" {
  shortfall = find_shortfall(List.filled(2000, 3), [6000], []) else panic("there are no routes")
  expect "{Refusal.impossible(shortfall)}"
    == "the routes can't carry 6,000 units from 2,000 sources to 1 target"
}
