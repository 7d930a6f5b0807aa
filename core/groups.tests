test "groups agree with a stable sort" (batches: List<List<u8>>) {
  groups =
    group<List<u8>, u8, u8>(batches, 4, 0, batch => batch, item => item % 4, (_, item) => item)
  all = batches.flatten()
  expect groups.items == all.sorted_by(item => item % 4)
  expect groups.bounds == List.filled_by(5, key => all.count(item => item % 4 < key))
}
