test "a mask can be written and read back anywhere" (mask: u64, start: u8, shorter_by: u8) {
  var words = none_up_to(Int(start) + 63)
  set_from(edit words, start, mask)
  lanes = List.filled_by(64, lane => lane).filter(lane => ((mask >> lane) & 1) == 1)
  expect list(words, Span { start, end: Int(start) + 64 }) == lanes.map(lane => u32(start + lane))

  count = 64 - Int(shorter_by % 64)
  expect read(words, start, count) == lanes.filter(lane => lane < count).sum(lane => u64(1) << lane)
}
