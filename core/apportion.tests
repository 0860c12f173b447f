test apportion {
  [1.2, 2.7, 0.1], 4                     => [1, 3, 0]
  [0.3, 0.4, 0.3], 1                     => [0, 1, 0]
  [0.5, 0.5], 1                          => [1, 0]
  [2.9999, 0.0, 7.0001], 10              => [3, 0, 7]
  [0.0], 0                               => [0]
  [0.0, 1e18], 1_000_000_000_000_000_007 => [0, 1_000_000_000_000_000_007]
}
