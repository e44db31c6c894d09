// Keeps the register on disk. Commands run one at a time, and each is saved before it's answered.
import backoff { Backoff }
import error
import server/config
import server/state_machine
import ./cheque { Stamp }
import ./command { Action, Answer, Command, apply }
import ./data_folder
import ./download { Download, Piece }
import ./halt { Digits, Halt, Numbers, Sighting }
import ./listing { Title }
import ./query { Finding, Query, find, find_for_caller, key_read_by, keys_changed_by }
import ./refusal { Refusal }
import ./register { FirstNumber, Register }
import ./sign_in { Caller }
import ./turns

pub shared port Engine = state_machine.Machine<Register, Command, Query, Answer, Refusal, Finding>

// Loads the register in `folder`, or begins one there, and keeps it for as long as `serve` runs.
pub fn run(
  folder: Path,
  first_number: FirstNumber,
  wants_new: Bool,
  serve: concurrent fn() fails error.Error,
) {
  data_folder.check(folder, wants_new)
  state_machine.run(
    Engine,
    folder,
    () => Register(first_number),
    execute: apply,
    look_up: find,
    quick_look_up: find_for_caller,
    keys: state_machine.Keys { changed_by: keys_changed_by, read_by: key_read_by },
    serve: () => {
      check_first_number(first_number)
      serve()
    },
  )
}

// Whoever gives another first number expects cheques that this register won't issue.
fn check_first_number(given: FirstNumber) {
  saved = issued_numbers().first
  if saved != given {
    fail config.invalid("--first-number", "this register began at {saved}")
  }
}

// Returns the register's answer, once the action is on disk.
pub fn execute(caller: Caller, action: Action) -> Answer {
  // Only a terminal's action is run, as it was asked for and under that terminal's name.
  claim before state_machine.execute<Register, Command>(_, command) {
    command.action == action and caller.role is :terminal and command.stamp.by == caller.name
  }

  // No month is closed now without the columns for its notes.
  claim before state_machine.execute<Register, Command>(_, command) {
    command.layout is :with_notes
  }

  // Nothing is run once the register has been halted.
  claim before state_machine.execute(_, _) { last Halt.numbers returned none }
  claim if Halt.numbers returned some(_) { fails }

  // Nor until each SEEN that came before it has been checked.
  claim before state_machine.execute(_, _) {
    Halt.has_unchecked returned false or check_sightings returned _
  }

  claim if succeeds {
    last state_machine.execute<Register, Command, Query, Answer> returned saved and result == saved
  }

  stamp = Stamp { by: caller.terminal_name(), at: Clock.now() }
  if Halt.has_unchecked() { check_earlier_sightings() }

  // Commands wait together, so that they can share a write to the disk.
  turns.together(() => {
    if Halt.numbers() is not none { fail Refusal.register_behind }
    state_machine.execute(Engine, Command { action, stamp, layout: :with_notes })
  })
}

// A command would find at once that a failing disk is back, but the register stays unreadable until
// the library next tries it, which is once a second. So this goes on for a few seconds.
fn check_earlier_sightings() {
  var tries = Backoff(max_attempts: 40, first_delay: 100ms, max_delay: 100ms)
  loop {
    turns.alone(() => if Halt.has_unchecked() {
      _ = check_sightings()
    }) catch error.Error(failure) {
      if tries.wait() { continue }
      fail failure
    }

    return
  }
}

// Checks that the register has a number which a terminal was given, and halts it if it's behind.
// If the register can't be read, the number is checked before its next change.
pub fn check_seen(caller: Caller, seen: Digits) {
  spec number = value_of_digits(seen, 10)

  // A terminal is only told OK of a number that's in the register, and never during a halt.
  claim if succeeds {
    last Halt.numbers returned none
      and last issued_numbers returned issued
      and issued.first <= number < issued.next
  }

  // A terminal's number counts whatever the answer, and no other number does.
  claim if caller.role is :terminal { Halt.report called }
  claim before check_sightings() { Halt.report called }
  claim before Halt.report(sighting) {
    caller.role is :terminal and sighting.terminal == caller.name and sighting.number == seen
  }

  // The halt has begun by the time that a terminal is told of it.
  claim if fails Refusal.register_behind {
    Halt.numbers returned some(_) or (last Halt.check returned ahead and ahead.size > 0)
  }

  Halt.report(Sighting { terminal: caller.terminal_name(), number: seen })
  turns.alone(() => match check_sightings().standing_of(seen) {
    :issued => {}
    :below => fail Refusal.unknown_number
    :ahead => panic("a number above the last has halted the register")
  })
}

// Halts the register if a terminal has seen a number above the last. Returns its numbers, unless
// it's halted. Run this alone, or an order could take that number between the look and the halt.
fn check_sightings() -> Numbers {
  claim if succeeds { last Halt.check(result) returned ahead and ahead.size == 0 }
  claim after issued_numbers() returned issued { Halt.check(issued) called }
  claim before Halt.check(numbers) {
    last Halt.numbers returned some(numbers) or last issued_numbers returned numbers
  }

  halted_at = Halt.numbers()
  numbers = halted_at else issued_numbers()
  ahead = Halt.check(numbers)
  for sighting in ahead {
    Log.line(
      "the register is behind: terminal {sighting.terminal} has seen {sighting.number}, and the next number is {numbers.next}"
    )
  }

  if halted_at is not none or not ahead.is_empty() { fail Refusal.register_behind }
  numbers
}

fn issued_numbers() -> Numbers {
  claim if succeeds {
    last look_up(:numbers) returned found and result == found.numbers
  }

  look_up(:numbers).numbers
}

// Begins a download of the register as it is at this moment.
pub fn begin_download(title: Title) -> Download {
  claim if succeeds {
    last look_up(:download(title)) returned found
      and found.download is some(download)
      and identical(result, download)
  }

  look_up(:download(title)).download else fail Refusal.unknown_month
}

pub fn next_piece(download: Download) -> Piece? {
  claim if succeeds {
    last look_up(:piece(download)) returned found and identical(result, found.piece)
  }

  look_up(:piece(download)).piece
}

fn look_up(query: Query) -> Finding {
  claim if succeeds {
    last state_machine.look_up<Register, Command, Query, Answer, Refusal, Finding>(
      _, query,
    ) returned found and identical(result, found)
  }

  state_machine.look_up(Engine, query)
}
