type Count = Int where 0 <= it <= 5
type Step = keep(Count) | discard(Count) | add(Count)

test "both ways of applying a remap follow the steps that wrote it" (steps: List<Step>) {
  defaults = [-1, -2, -3, -4, -5]
  var remap = Remap.new(5), values = List<Int>(), expected = List<Int>()
  for step in steps {
    match step {
      :keep(count) => {
        remap.keep(count)
        kept = List.filled_by(count, at => values.size + at)
        values += kept
        expected += kept
      }
      :discard(count) => {
        remap.discard(count)
        values.grow_by(count, -100)
      }
      :add(count) => {
        for unknown in 0..count { remap.add(0, u32(unknown)) }
        expected.extend(defaults[..count])
      }
    }
  }

  var target = List.filled(expected.size, -200)
  remap.apply_into(values, edit target, defaults)
  remap.apply(edit values, defaults)
  expect target == expected and values == expected
}

test "wrong sizes are refused before anything is written" {
  var remap = Remap.new(1)
  remap.add(0, 0)
  remap.keep(2)
  var two: List<Int> = [1, 2], three: List<Int> = [3, 4, 5]
  expect remap.apply(edit three, [0]) fails :wrong_vector_size(3, 2)
  expect remap.apply(edit two, [0, 0]) fails :wrong_default_count(2, 1)
  expect remap.apply_into([7], edit three, [0]) fails :wrong_vector_size(1, 2)
  expect remap.apply_into([7, 8], edit two, [0]) fails :wrong_vector_size(2, 3)
  expect remap.apply_into([7, 8], edit three, []) fails :wrong_default_count(0, 1)
  expect two == [1, 2] and three == [3, 4, 5]
}
