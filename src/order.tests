import ./shapes { oval }

test "a higher row comes before the left" {
  expect follows_script([oval(50, 5, 20, 10), oval(5, 9, 20, 10)])
  expect not follows_script([oval(5, 9, 20, 10), oval(50, 5, 20, 10)])
}

test "of two on one row with the same left edge, the higher is read first" {
  expect follows_script([oval(5, 5, 20, 1), oval(5, 7, 20, 10)])
  expect not follows_script([oval(5, 7, 20, 10), oval(5, 5, 20, 1)])
}

test "balloons that are level are read from the left, whatever their sizes" {
  expect follows_script([oval(5, 5, 20, 40), oval(50, 5, 20, 10)])
  expect not follows_script([oval(50, 5, 20, 10), oval(5, 5, 20, 40)])
}

test "two balloons that start at one point have no order" {
  expect not follows_script([oval(5, 5, 20, 10), oval(5, 5, 30, 30)])
}

expect follows_script([]) and follows_script([oval(5, 5, 20, 10)])
expect as_read([oval(5, 30, 9, 9), oval(50, 5, 9, 9), oval(5, 5, 9, 9)]) == [2, 1, 0]
