test "a block counts once, and one that's marked again waits for the next sweep" {
  var bitmap = Bitmap()
  bitmap.mark(63, 2)
  bitmap.mark(64, 2)
  expect bitmap.count == 3 and bitmap.take_next() == 63
  bitmap.mark(63, 1)
  bitmap.mark(0, 1)
  expect List.filled_by(4, _ => bitmap.take_next()) == [64, 65, 0, 63]
  expect bitmap.count == 0
}
