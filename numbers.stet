// Lists that have a number for each item. These are most of what the package reads and keeps, so
// they use 32 bits unless there are too many items for that.

pub trait Width: Plain {
  // The greatest number that fits.
  most() -> Int
    claim result > 0

  of_int(number: Int) -> Self
    require 0 <= number <= Self.most()
    claim result.int() == number

  int(self) -> Int
    claim result <= Self.most()
}

u32 is Width {
  fn most() -> Int { u32.max_value() }
  fn of_int(number: Int) -> u32 { u32(number) }
  fn int(self) -> Int { self }
}

Int is Width {
  fn most() -> Int { Int.max_value() }
  fn of_int(number: Int) -> Int { number }
  fn int(self) -> Int { self }
}

// With fewer things than this, each one's position and their count fit a u32, with one to spare.
pub const narrow_limit = (1 << 32) - 1

pub type Numbers = narrow(List<u32>) | wide(List<Int>)

// They're wide if there are at least `least_wide`, which only tests set any lower.
pub fn Numbers.zeros(count: Size, least_wide: Int) -> Numbers {
  require least_wide <= narrow_limit
  claim result.ints().size == count and result.can_be_counted()

  if count < least_wide { :narrow(zeros(count)) } else { :wide(zeros(count)) }
}

pub fn Numbers.size(self) -> Int {
  match self {
    :narrow(numbers) => numbers.size
    :wide(numbers) => numbers.size
  }
}

pub fn Numbers.get(self, at: Int) -> Int {
  require 0 <= at < @size()

  match self {
    :narrow(numbers) => numbers[at]
    :wide(numbers) => numbers[at]
  }
}

// The position is less than this list's size, so it fits the list's width.
internal inline fn Numbers.set(edit self, at: Int, position: Int) {
  spec was = (old self).ints()

  proved require @can_be_counted(), 0 <= at < @ints().size, 0 <= position < @ints().size
  claim never panics
  claim @can_be_counted() and @ints().size == was.size
  claim every other, number in @ints() {
    number == if other == at { position } else { was[other] }
  }

  match edit self {
    :narrow(numbers) => numbers[at] = u32(position)
    :wide(numbers) => numbers[at] = position
  }
}

pub spec fn Numbers.ints(self) -> [Int] {
  match self {
    :narrow(numbers) => ints(numbers)
    :wide(numbers) => numbers
  }
}

// Whether a count or a position of these fits their own width.
pub spec fn Numbers.can_be_counted(self) -> Bool {
  if self is :narrow(numbers) { numbers.size <= narrow_limit }
}

// For tests.
pub fn Numbers.list(self) -> List<Int> {
  match self {
    :narrow(numbers) => numbers.map(Int)
    :wide(numbers) => numbers
  }
}

pub spec fn ints<N: Width>(numbers: [N]) -> [Int] { numbers.map(number => number.int()) }

pub fn zeros<N: Width>(count: Size) -> List<N> {
  claim result.size == count and every number in result { number.int() == 0 }

  List.filled(count, N.of_int(0))
}
