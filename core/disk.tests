test "a write changes only the blocks that it covers" {
  var disk = Disk.new(2, 4)
  disk.write(1, "abcd")
  expect disk.bytes == "\0\0abcd\0\0".bytes
  expect disk.read(2) == "cd".bytes
}
