test majority {
  [1, 2, 2, 2, 2, 2, 1, 1] => 2
  [9, 1, 2, 3, 4, 5, 6, 5] => 5
  [7, 3, 3, 7, 3, 7, 7, 3] => 7
  [9, 3, 7, 7, 3, 1, 2, 4] => 3
  [8, 7, 6, 5, 4, 3, 2, 1] => 8
}
