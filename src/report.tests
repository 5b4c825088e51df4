test median {
  []               => none
  [7]              => 7
  [90, 10, 20]     => 20
  [40, 30, 10, 20] => 20
  [5, 9, 5, 9]     => 5
}
