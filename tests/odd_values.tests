// Helpers that turn a sample's items into values that aren't small Ints.

// Chooses one of a few values for each of a sample's items, which are multiples of 10.
pub fn pick<V: Copy>(palette: [V], item: Int) -> V { palette[(item / 10).floor_mod(palette.size)] }

// Floats whose order isn't that of their bits, or that are easily mistaken for each other.
pub fn odd_floats() -> List<F64> {
  [0.0, -0.0, 1.0, 1.0 + F64.epsilon(), -1.5, F64.from_bits(1), F64.infinity(), -F64.infinity()]
}

pub fn pair_of(item: Int) -> (F64, Text) { (pick(odd_floats(), item), "{item % 3}") }

pub fn float_pair_of(item: Int) -> (F64, Int) { (pick(odd_floats()[..3], item), item / 100) }

pub data Release { major: i8, notes: List<Bool>, weight: F64 }

Release is Ordered

pub fn release_of(item: Int) -> Release {
  notes = List.filled(item.floor_mod(3), item > 100)
  Release { major: i8(item % 4), notes, weight: pick(odd_floats()[..3], item / 3) }
}
