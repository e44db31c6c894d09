// Stops every change, once a terminal has seen a number that the register lacks.
//
// This is kept apart from the register, which is saved. A halt has to last when a full disk makes
// the library load the register again, and has to end at a restart, even one that replays the log.

// A number as a terminal typed it, which may be too large for an Int.
pub type Digits = Text where it.size > 0 and it.bytes.all(byte => byte.is_digit())

// The register has every number from `first` up to the one before `next`.
pub data Numbers { first: Int, next: Int }

pub type Standing = below | issued | ahead

pub fn Numbers.standing_of(self, seen: Digits) -> Standing {
  claim (result is :ahead) == (value_of_digits(seen, 10) >= @next)
  claim (result is :issued) == (@first <= value_of_digits(seen, 10) < @next)

  number = seen.parse_digits(10) else return :ahead
  if number >= @next { :ahead } else if number >= @first { :issued } else { :below }
}

// A terminal's word that it was given this number.
pub data Sighting { terminal: Text, number: Digits }

pub shared port Halt = Latch { report, has_unchecked, check, numbers }

// A sighting is kept until it has been checked, since the register can't always be read.
pub type Latch { halted_at: Numbers? = none, unchecked: Set<Sighting> = Set() }
  // Nothing ends a halt, and only a check begins one or drops a sighting.
  claim every method { old @halted_at is none or @halted_at is not none }
  claim every method except [check] {
    @halted_at == old @halted_at and every sighting in old @unchecked { @unchecked.has(sighting) }
  }

pub fn Latch.new() -> Latch { Latch {} }

fn Latch.report(edit self, sighting: Sighting) {
  claim every kept: Sighting {
    @unchecked.has(kept) == (kept == sighting or (old @unchecked).has(kept))
  }

  @unchecked.add(sighting)
}

fn Latch.has_unchecked(self) -> Bool {
  claim result == (@unchecked.size > 0)

  not @unchecked.is_empty()
}

// Checks every sighting against the register's numbers, and returns those that are above the last.
fn Latch.check(edit self, numbers: Numbers) -> List<Sighting> {
  // A number above the last always halts the register, and nothing else does.
  claim every sighting in old @unchecked {
    if value_of_digits(sighting.number, 10) >= numbers.next { result.has(sighting) }
  }

  claim every sighting in result {
    (old @unchecked).has(sighting) and value_of_digits(sighting.number, 10) >= numbers.next
  }

  claim if result.is_empty() { @halted_at == old @halted_at } else { @halted_at == numbers }
  claim @unchecked.size == 0

  ahead = @unchecked.keys().filter(sighting => numbers.standing_of(sighting.number) is :ahead)
  if not ahead.is_empty() { @halted_at = numbers }
  @unchecked = Set()
  ahead
}

// Returns the numbers that the register was halted with, or none if it hasn't been.
fn Latch.numbers(self) -> Numbers? {
  claim result == @halted_at

  @halted_at
}
