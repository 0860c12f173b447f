import graph { UnionFind }

fn gathered(moves: [Move], costs: [List<Int>]) -> List<Move> {
  var forest = Forest(4, 4)
  for move in moves { forest.add(move, costs[move.from][move.to]) }
  forest.moves()
}

type Position = Int where 0 <= it < 4

test "gathering keeps each total, leaves no cycle and never costs more" (
  steps: List<(Position, Position, u8)>,
  small_costs: [[i8; 4]; 4],
) {
  costs = small_costs.map(row => row.map(cost => Int(cost)))
  before = steps.map(((from, to, amount)) => Move { from, to, amount })
  after = gathered(before, costs)
  for item in 0..4 {
    expect total(after, move => Int(move.from == item))
      == total(before, move => Int(move.from == item))
    expect total(after, move => Int(move.to == item)) == total(before, move => Int(move.to == item))
  }

  expect total(after, move => costs[move.from][move.to])
    <= total(before, move => costs[move.from][move.to])

  var joined = UnionFind()
  for move in after {
    is_new = joined.union(move.from, 4 + move.to)
    expect is_new and move.amount > 0
  }
}

fn total(moves: [Move], per_unit: fn(Move) -> Int) -> Int {
  moves.sum(move => move.amount * per_unit(move))
}
