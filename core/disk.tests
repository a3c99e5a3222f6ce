test "a write changes only the blocks that it covers" {
  var disk = Disk.new(2, 4)
  disk.write(1, "abcd")
  expect disk.bytes == "\0\0abcd\0\0".bytes
  expect disk.read(2) == "cd".bytes
}

test "erasing changes only the blocks of its runs" {
  var disk = Disk.of(2, copy "aabbccddee".bytes)
  disk.erase([Run { first_block: 0, count: 1 }, Run { first_block: 2, count: 2 }])
  expect disk.bytes == "\0\0bb\0\0\0\0ee".bytes
}
