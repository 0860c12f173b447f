fn move(from: Size, to: Size, amount: Int) -> Move { Move { from, to, amount } }

test "a swap that saves is made, and one that ties isn't" {
  costs: List<List<Int>> = [
    [900, 100, 0, 0],
    [100, 900, 0, 0],
    [0, 0, 500, 300],
    [0, 0, 700, each(500, 501)],
  ]
  present = [move(0, 0, 5), move(1, 1, 3), move(2, 2, 4), move(3, 3, 4)]
  cheaper = [move(0, 0, 2), move(0, 1, 3), move(1, 0, 3), move(2, 3, 4), move(3, 2, 4)]
  expect adopt_savings(costs, present, cheaper).sorted_by(it => (it.from, it.to))
    == cheaper[..3] + present[2..]
}
