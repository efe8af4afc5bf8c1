test block_size {
  0    => 0
  1    => 16
  54   => 64
  100  => 112
  128  => 128
  130  => 160
  260  => 320
  1030 => 1280
}

test "two sizes share a class just if they take the same block" (first: u16, second: u16) {
  for (one, other) in [(first, second), (first, first / 8 * 7), (first % 300, second % 300)] {
    (a, b) = (Int(one) + 1, Int(other) + 1)
    expect (class_of(a) == class_of(b)) == (block_size(a) == block_size(b))
  }
}

test "a gap is used again only by a block of its size" {
  var blocks = Blocks.new()
  blocks.add(60)
  blocks.remove(60)
  blocks.add(70)
  expect blocks.bytes == 64 + 80
  blocks.add(50)
  expect blocks.bytes == 64 + 80
  blocks.add(50)
  expect blocks.bytes == 2 * 64 + 80
}
