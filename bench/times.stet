// Adds up the time that each kind of work takes.
pub type Times { seconds: Map<Text, F64> }

pub fn Times.new() -> Times { Times { seconds: Map() } }

pub fn Times.measure<R, E>(edit self, name: Str, work: fn() -> R fails E) -> R fails E {
  start = Clock.monotonic()
  answer = work()
  @seconds.get_or_insert(name, 0.0) += (Clock.monotonic() - start).float_seconds()
  answer
}

pub fn Times.print(self) {
  for name, seconds in @seconds {
    Console.print("{name.pad_end(16)}{(seconds * 1000.0).to_fixed(2).pad_start(9)} ms")
  }
}
