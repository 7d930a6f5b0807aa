import sim

type Count = Int where 0 <= it <= 5
type Step = keep(Count) | discard(Count) | add(Count)

const defaults = [-1, -2, -3, -4, -5]

// Returns a remap, a vector for it, and what that vector should become.
fn follow(steps: [Step]) -> (Remap, List<Int>, List<Int>) {
  var remap = Remap.new(5), values = List<Int>(), expected = List<Int>()
  for step in steps {
    match step {
      :keep(count) => {
        remap.keep(count)
        kept = List.filled_by(count, at => values.size + at)
        values += kept
        expected += kept
      }
      :discard(count) => {
        remap.discard(count)
        values.grow_by(count, -100)
      }
      :add(count) => {
        for unknown in 0..count { remap.add(0, u32(unknown)) }
        expected.extend(defaults[..count])
      }
    }
  }

  (remap, values, expected)
}

test "both ways of applying a remap follow the steps that wrote it" (steps: List<Step>) {
  (remap, before, expected) = follow(steps)
  var values = before, target = List.filled(expected.size, -200)
  remap.apply_into(values, edit target, defaults)
  remap.apply(edit values, defaults)
  expect target == expected and values == expected
}

test "so they do however the vector is cut up" (steps: List<Step>) {
  (remap, before, expected) = follow(steps)
  for count in 1..=12 {
    var values = copy before, target = List.filled(expected.size, -200)
    remap.write_in_batches(values, edit target, defaults, count)
    remap.move_in_shares(edit values, defaults, remap.shares(count))
    expect target == expected and values == expected
  }
}

test "two remaps join into that of all their steps" (first: List<Step>, second: List<Step>) {
  var joined = follow(first).0
  joined.append(follow(second).0)
  expect joined == follow(first + second).0
}

test "a long vector is remapped with little memory, however far its values move" {
  (distance, is_growing) = (each(1, 1000, 5000, 60_000), each(false, true))
  var remap = Remap.new(5)
  for _ in 0..distance {
    if is_growing { remap.add(0, 1) } else { remap.discard(1) }
  }

  remap.keep(min_values_to_share)
  var values = List.filled_by(remap.old_size, at => at), target = List.filled(remap.new_size, -200)
  var expected = copy values
  remap.move_on_one_core(edit expected, defaults)

  values.reserve(distance)
  quarter_of_bytes = 8 * remap.new_size / 4
  expect sim.bytes_allocated(() => remap.apply_into(values, edit target, defaults)) == 0
  expect sim.bytes_allocated(() => remap.apply(edit values, defaults)) <= quarter_of_bytes
  expect target == expected and values == expected
}

test "wrong sizes are refused before anything is written" {
  var remap = Remap.new(1)
  remap.add(0, 0)
  remap.keep(2)
  var two: List<Int> = [1, 2], three: List<Int> = [3, 4, 5]
  expect remap.apply(edit three, [0]) fails :wrong_vector_size(3, 2)
  expect remap.apply(edit two, [0, 0]) fails :wrong_default_count(2, 1)
  expect remap.apply_into([7], edit three, [0]) fails :wrong_vector_size(1, 2)
  expect remap.apply_into([7, 8], edit two, [0]) fails :wrong_vector_size(2, 3)
  expect remap.apply_into([7, 8], edit three, []) fails :wrong_default_count(0, 1)
  expect two == [1, 2] and three == [3, 4, 5]
}
