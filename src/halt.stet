// Stops every change, once a terminal has seen a number that the register lacks.
//
// This is kept apart from the register, which is saved. A halt has to last when a full disk makes
// the library load the register again, and has to end at a restart, even one that replays the log.

// A number as a terminal typed it, which may be too large for an Int.
pub type Digits = Text where it.size > 0 and it.bytes.all(byte => byte.is_digit())

// The register has every number from `first` up to the one before `next`.
pub data Numbers { first: Int, next: Int }

pub type Standing = below | issued | ahead

pub fn Numbers.standing_of(self, seen: Digits) -> Standing {
  claim (result is :ahead) == (value_of_digits(seen, 10) >= @next)
  claim (result is :issued) == (@first <= value_of_digits(seen, 10) < @next)

  number = seen.parse_digits(10) else return :ahead
  if number >= @next { :ahead } else if number >= @first { :issued } else { :below }
}

pub shared port Halt = Latch { begin, numbers }

pub type Latch { halted_at: Numbers? = none }
  // Nothing ends a halt.
  claim every method { old @halted_at is none or @halted_at is not none }

pub fn Latch.new() -> Latch { Latch {} }

fn Latch.begin(edit self, numbers: Numbers) {
  claim @halted_at == numbers

  @halted_at = numbers
}

// Returns the numbers that the register was halted with, or none if it hasn't been.
fn Latch.numbers(self) -> Numbers? {
  claim result == @halted_at

  @halted_at
}
