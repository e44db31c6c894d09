// The rules for SEEN. Once a terminal has seen a number that the register lacks, every change
// stops.
import backoff { Backoff }
import error
import ./engine { issued_numbers }
import ./query { Numbers }
import ./refusal { Refusal }
import ./sign_in { Caller }
import ./turns

// A number as a terminal typed it, which may be too large for an Int.
pub type Digits = Text where it.size > 0 and it.bytes.all(byte => byte.is_digit())

// A terminal's word that it was given this number.
pub data Sighting { terminal: Text, number: Digits }

// Fails unless the register has a number which a terminal was given, and halts it if it's behind.
// If the register can't be read, the number is checked before its next change.
pub fn confirm_seen(caller: Caller, seen: Digits) {
  spec number = value_of_digits(seen, 10)

  // A terminal is only told OK of a number that's in the register, and never during a halt.
  claim if succeeds {
    last Halt.numbers_at_halt returned none
      and last issued_numbers returned issued
      and issued.first <= number < issued.next
  }

  // A terminal's number counts whatever the answer, and no other number does.
  claim if caller.role is :terminal { Halt.keep called }
  claim before check_sightings() { Halt.keep called }
  claim before Halt.keep(sighting) {
    caller.role is :terminal and sighting.terminal == caller.name and sighting.number == seen
  }

  // The halt has begun by the time that a terminal is told of it.
  claim if fails Refusal.register_behind {
    Halt.numbers_at_halt returned some(_)
      or (last Halt.halt_if_ahead returned ahead and ahead.size > 0)
  }

  Halt.keep(Sighting { terminal: caller.terminal_name(), number: seen })
  turns.alone(() => match standing_of(seen, check_sightings()) {
    :issued => {}
    :below => fail Refusal.unknown_number
    :ahead => panic("a number above the last has halted the register")
  })
}

// Makes a change once every earlier SEEN has been checked, unless the register is halted.
pub fn unless_halted<R: Owned>(change: fn() -> R fails Refusal | error.Error) -> R {
  if Halt.has_unchecked() { clear_backlog() }

  // Changes wait together, so that they can share a write to the disk.
  turns.together(() => {
    if Halt.is_halted() { fail Refusal.register_behind }
    change()
  })
}

// Checks the sightings that are left from when the register couldn't be read.
//
// A command would find at once that a failing disk is back, but the register stays unreadable until
// the library next tries it, which is once a second. So this goes on for a few seconds.
fn clear_backlog() {
  var tries = Backoff(max_attempts: 40, first_delay: 100ms, max_delay: 100ms)
  loop {
    turns.alone(() => if Halt.has_unchecked() {
      _ = check_sightings()
    }) catch error.Error(failure) {
      if tries.wait() { continue }
      fail failure
    }

    return
  }
}

// Halts the register if a terminal has seen a number above the last. Returns its numbers, unless
// it's halted. Run this alone, or an order could take that number between the look and the halt.
fn check_sightings() -> Numbers {
  claim if succeeds {
    last Halt.halt_if_ahead(result) returned ahead and ahead.size == 0
  }

  claim after issued_numbers() returned issued { Halt.halt_if_ahead(issued) called }
  claim before Halt.halt_if_ahead(numbers) {
    last Halt.numbers_at_halt returned some(numbers) or last issued_numbers returned numbers
  }

  halted_at = Halt.numbers_at_halt()
  numbers = halted_at else issued_numbers()
  ahead = Halt.halt_if_ahead(numbers)
  for sighting in ahead {
    Log.line(
      "the register is behind: terminal {sighting.terminal} has seen {sighting.number}, and the next number is {numbers.next}"
    )
  }

  if halted_at is not none or not ahead.is_empty() { fail Refusal.register_behind }
  numbers
}

type Standing = below | issued | ahead

fn standing_of(seen: Digits, numbers: Numbers) -> Standing {
  claim (result is :ahead) == (value_of_digits(seen, 10) >= numbers.next)
  claim (result is :issued) == (numbers.first <= value_of_digits(seen, 10) < numbers.next)

  number = seen.parse_digits(10) else return :ahead
  if number >= numbers.next { :ahead } else if number >= numbers.first { :issued } else { :below }
}

// ## What every connection shares

// This is kept apart from the register, which is saved. A halt has to last when a full disk makes
// the library load the register again, and has to end at a restart, even one that replays the log.
pub shared port Halt = Latch { keep, has_unchecked, halt_if_ahead, is_halted, numbers_at_halt }

// A sighting is kept until it has been checked, since the register can't always be read.
pub type Latch { halted_at: Numbers? = none, unchecked: Set<Sighting> = Set() }
  // Nothing ends a halt, and only `halt_if_ahead` begins one or drops a sighting.
  claim every method { old @halted_at is none or @halted_at is not none }
  claim every method except [halt_if_ahead] {
    @halted_at == old @halted_at and every sighting in old @unchecked { @unchecked.has(sighting) }
  }

pub fn Latch.new() -> Latch { Latch {} }

fn Latch.keep(edit self, sighting: Sighting) {
  claim every kept: Sighting {
    @unchecked.has(kept) == (kept == sighting or (old @unchecked).has(kept))
  }

  @unchecked.add(sighting)
}

fn Latch.has_unchecked(self) -> Bool {
  claim result == (@unchecked.size > 0)

  not @unchecked.is_empty()
}

// Drops every sighting, and returns those that are above the register's last number.
fn Latch.halt_if_ahead(edit self, numbers: Numbers) -> List<Sighting> {
  // A number above the last always halts the register, and nothing else does.
  claim every sighting in old @unchecked {
    if value_of_digits(sighting.number, 10) >= numbers.next { result.has(sighting) }
  }

  claim every sighting in result {
    (old @unchecked).has(sighting) and value_of_digits(sighting.number, 10) >= numbers.next
  }

  claim if result.is_empty() { @halted_at == old @halted_at } else { @halted_at == numbers }
  claim @unchecked.size == 0

  ahead = @unchecked.keys().filter(sighting => standing_of(sighting.number, numbers) is :ahead)
  if not ahead.is_empty() { @halted_at = numbers }
  @unchecked = Set()
  ahead
}

fn Latch.is_halted(self) -> Bool {
  claim result == (@halted_at is not none)

  @halted_at is not none
}

// Returns the numbers that the register was halted with, or none if it hasn't been.
fn Latch.numbers_at_halt(self) -> Numbers? {
  claim result == @halted_at

  @halted_at
}
