test is_within {
  :absolute(0), 7, 7              => true
  :absolute(5), -2, 3             => true
  :absolute(5), -2, 4             => false
  :absolute(-1), 7, 7             => false
  :one_part_in(100), 1000, 1010   => true
  :one_part_in(100), 999, 1009    => false
  :one_part_in(100), -1010, -1000 => true
  :one_part_in(100), -1009, -999  => false
  :one_part_in(100), 0, 0         => true
  :one_part_in(1), 0, 1           => false
  :one_part_in(1), -5, 5          => false
}
