test deal {
  0, 3 => [0, 0, 0]
  1, 3 => [1, 0, 0]
  2, 6 => [1, 0, 0, 1, 0, 0]
  4, 6 => [1, 1, 0, 1, 1, 0]
  3, 3 => [1, 1, 1]
}
