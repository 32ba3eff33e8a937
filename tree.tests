test levels_for {
  1    => 0
  2    => 1
  3    => 2
  1024 => 10
  1025 => 11
}
