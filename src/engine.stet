// Keeps the register on disk. Commands run one at a time, and each is saved before it's answered.
import bytes { Bytes }
import error
import time { YearMonth }
import server/config
import server/state_machine
import ./cheque { Cheque, NoteText, Order, Report, Stamp, keeps_trail }
import ./closes { Layout }
import ./data_folder
import ./halt { Digits, Halt, Numbers, Sighting }
import ./refusal { Refusal }
import ./register { FirstNumber, Listing, Register, stood_alike }
import ./sign_in { Caller }
import ./turns

pub type Action =
  | issue(Order)
  | settle(number: Int, report: Report)
  | note(number: Int, text: NoteText)
  | close(YearMonth)

// `layout` is that of the build which took the command, so that a close from an older build's log
// gives the same statement if it's run again.
pub data Command { action: Action, stamp: Stamp, layout: Layout = :before_notes }

pub Command is Bytes

// An order, a report or a note is answered with its cheque, as the command left it.
pub type Answer = cheque(Cheque) | closed

pub data WholeRegister {}

pub shared port Engine =
  state_machine.Machine<Register, Command, WholeRegister, Answer, Refusal, Listing>

fn apply(edit register: Register, command: Command) -> Answer fails Refusal {
  // The register is asked once, for just what the command says, and its answer is passed on.
  claim Register.issue.calls.size
      + Register.settle.calls.size
      + Register.note.calls.size
      + Register.close.calls.size
    == 1

  claim before Register.issue(_, order, stamp) {
    command.action == :issue(order) and stamp == command.stamp
  }

  claim before Register.settle(_, number, report, stamp) {
    command.action == :settle(number, report) and stamp == command.stamp
  }

  claim before Register.note(_, number, text, stamp) {
    command.action == :note(number, text) and stamp == command.stamp
  }

  claim before Register.close(_, month, stamp, layout) {
    command.action == :close(month) and stamp == command.stamp and layout == command.layout
  }

  claim if succeeds {
    match result {
      :cheque(cheque) => Register.issue returned cheque
        or Register.settle returned cheque
        or Register.note returned cheque
      :closed => Register.close returned _
    }
  } else {
    (Register.issue failed
        or Register.settle failed
        or Register.note failed
        or Register.close failed)
      and identical(register, old register)
  }

  // The cheque in an answer is the one on record, and no command loses or rewrites another.
  claim if succeeds and result is :cheque(cheque) {
    register.cheques.items[cheque.number - register.first_number].value == cheque
  }

  claim register.first_number == old register.first_number
    and register.cheques.size >= old register.cheques.size
    and every index, was in old register.cheques.items {
      keeps_trail(was.value, register.cheques.items[index].value)
    }

  // Nor does one undo a close, or change how the register stood at it.
  claim (old register.closes.list.items).is_prefix_of(register.closes.list.items)
  claim every period in 0..(old register.closes.list.size) {
    stood_alike(old register.cheques.items, register.cheques.items, period)
  }

  match command.action {
    :issue(order) => :cheque(register.issue(order, command.stamp))
    :settle(number, report) => :cheque(register.settle(number, report, command.stamp))
    :note(number, text) => :cheque(register.note(number, text, command.stamp))
    :close(month) => {
      register.close(month, command.stamp, command.layout)
      :closed
    }
  }
}

fn list(register: Register, _query: WholeRegister) -> Listing {
  claim result.first_number == register.first_number
    and result.cheques.items == register.cheques.items
    and result.closes.list.items == register.closes.list.items

  register.listing()
}

// Loads the register in `folder`, or begins one there, and keeps it for as long as `serve` runs.
pub fn run(
  folder: Path,
  first_number: FirstNumber,
  wants_new: Bool,
  serve: concurrent fn() fails error.Error,
) {
  data_folder.check(folder, wants_new)
  state_machine.run(
    Engine,
    folder,
    () => Register(first_number),
    execute: apply,
    look_up: list,
    serve: () => {
      check_first_number(first_number)
      serve()
    },
  )
}

// Whoever gives another first number expects cheques that this register won't issue.
fn check_first_number(given: FirstNumber) {
  saved = listing().first_number
  if saved != given {
    fail config.invalid("--first-number", "this register began at {saved}")
  }
}

// Returns the register's answer, once the action is on disk.
pub fn execute(caller: Caller, action: Action) -> Answer {
  // Only a terminal's action is run, as it was asked for and under that terminal's name.
  claim before state_machine.execute<Register, Command>(_, command) {
    command.action == action and caller.role is :terminal and command.stamp.by == caller.name
  }

  // No month is closed now without the columns for its notes.
  claim before state_machine.execute<Register, Command>(_, command) {
    command.layout is :with_notes
  }

  // Nothing is run once the register has been halted.
  claim before state_machine.execute(_, _) { last Halt.numbers returned none }
  claim if Halt.numbers returned some(_) { fails }

  // Nor until each SEEN that came before it has been checked.
  claim before state_machine.execute(_, _) {
    Halt.has_unchecked returned false or check_sightings returned _
  }

  claim if succeeds {
    last state_machine.execute<Register, Command, WholeRegister, Answer> returned saved
      and result == saved
  }

  stamp = Stamp { by: caller.terminal_name(), at: Clock.now() }
  if Halt.has_unchecked() {
    turns.alone(() => if Halt.has_unchecked() { _ = check_sightings() })
  }

  // Commands wait together, so that they can share a write to the disk.
  turns.together(() => {
    if Halt.numbers() is not none { fail Refusal.register_behind }
    state_machine.execute(Engine, Command { action, stamp, layout: :with_notes })
  })
}

// Checks that the register has a number which a terminal was given, and halts it if it's behind.
// If the register can't be read, the number is checked before its next change.
pub fn check_seen(caller: Caller, seen: Digits) {
  spec number = value_of_digits(seen, 10)

  // A terminal is only told OK of a number that's in the register, and never during a halt.
  claim if succeeds {
    last Halt.numbers returned none
      and last issued_numbers returned issued
      and issued.first <= number < issued.next
  }

  // A terminal's number counts whatever the answer, and no other number does.
  claim if caller.role is :terminal { Halt.report called }
  claim before check_sightings() { Halt.report called }
  claim before Halt.report(sighting) {
    caller.role is :terminal and sighting.terminal == caller.name and sighting.number == seen
  }

  // The halt has begun by the time that a terminal is told of it.
  claim if fails Refusal.register_behind {
    Halt.numbers returned some(_) or (last Halt.check returned ahead and ahead.size > 0)
  }

  Halt.report(Sighting { terminal: caller.terminal_name(), number: seen })
  turns.alone(() => match check_sightings().standing_of(seen) {
    :issued => {}
    :below => fail Refusal.unknown_number
    :ahead => panic("a number above the last has halted the register")
  })
}

// Halts the register if a terminal has seen a number above the last. Returns its numbers, unless
// it's halted. Run this alone, or an order could take that number between the look and the halt.
fn check_sightings() -> Numbers {
  claim if succeeds { last Halt.check(result) returned ahead and ahead.size == 0 }
  claim after issued_numbers() returned issued { Halt.check(issued) called }
  claim before Halt.check(numbers) {
    last Halt.numbers returned some(numbers) or last issued_numbers returned numbers
  }

  halted_at = Halt.numbers()
  numbers = halted_at else issued_numbers()
  ahead = Halt.check(numbers)
  for sighting in ahead {
    Log.line(
      "the register is behind: terminal {sighting.terminal} has seen {sighting.number}, and the next number is {numbers.next}"
    )
  }

  if halted_at is not none or not ahead.is_empty() { fail Refusal.register_behind }
  numbers
}

fn issued_numbers() -> Numbers {
  claim if succeeds {
    last state_machine.look_up<Register, Command, WholeRegister, Answer, Refusal, Listing> returned all
      and result.first == all.first_number
      and result.next == all.first_number + all.cheques.size
  }

  all = state_machine.look_up(Engine, WholeRegister {})
  Numbers { first: all.first_number, next: all.first_number + all.cheques.size }
}

// Returns the whole register as it was at one moment.
pub fn listing() -> Listing {
  claim if succeeds {
    last state_machine.look_up<Register, Command, WholeRegister, Answer, Refusal, Listing> returned found
      and identical(result, found)
  }

  state_machine.look_up(Engine, WholeRegister {})
}
