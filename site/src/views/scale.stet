// Maps a range of levels or times onto a drawing, and back.

// `low` is drawn at `from`, and `high` at `to`.
pub data Scale { low: Int, high: Int, from: F64, to: F64 } where low < high

pub fn Scale.at(self, value: Int) -> F64 {
  @from + (@to - @from) * F64(value - @low) / F64(@high - @low)
}

// The value that's drawn nearest to a position, without going past either end.
pub fn Scale.value_at(self, position: F64) -> Int {
  value = F64(@low) + (position - @from) / (@to - @from) * F64(@high - @low)
  value.round().to_int_clamped(@low, @high)
}

// The multiples of `step` that are in range.
pub fn Scale.ticks(self, step: Int) -> List<Int> {
  var ticks = List<Int>()
  for tick in @low.ceil_div(step) * step..=@high by step { ticks.push(tick) }
  ticks
}

test "a scale may run upward, as levels do on a screen" {
  scale = Scale { low: 1920, high: 2120, from: 250.0, to: 50.0 }
  expect scale.at(1970) == 200.0 and scale.value_at(200.0) == 1970
  expect scale.value_at(-999.0) == 2120
  expect scale.ticks(100) == [2000, 2100]
}
