// Keeps the register on disk. Commands run one at a time, and each is saved before it's answered.
import backoff { Backoff }
import bytes { Bytes }
import error
import time { YearMonth }
import server/config
import server/state_machine
import ./download as audit { Download, Piece }
import ./cheque { Cheque, NoteText, Order, Report, Stamp }
import ./closes { Layout }
import ./data_folder
import ./halt { Digits, Halt, Numbers, Sighting }
import ./refusal { Refusal }
import ./register { FirstNumber, Register, follows, stood_alike }
import ./listing { Title }
import ./sign_in { Caller }
import ./turns

pub type Action =
  | issue(Order)
  | settle(number: Int, report: Report)
  | note(number: Int, text: NoteText)
  | close(YearMonth)

// `layout` is that of the build which took the command, so that a close from an older build's log
// gives the same statement if it's run again.
pub data Command { action: Action, stamp: Stamp, layout: Layout = :before_notes }

pub Command is Bytes

// An order, a report or a note is answered with its cheque, as the command left it.
pub type Answer = cheque(Cheque) | closed

pub type Query = numbers | download(Title) | piece(Download)

// None of these holds the register's cheques, so they're freed when the library loads it again.
pub type Finding = numbers(Numbers) | download(Download) | piece(Piece?) | refused(Refusal)

pub shared port Engine = state_machine.Machine<Register, Command, Query, Answer, Refusal, Finding>

fn apply(edit register: Register, command: Command) -> Answer fails Refusal {
  // The register is asked once, for just what the command says, and its answer is passed on.
  claim Register.issue.calls.size
      + Register.settle.calls.size
      + Register.note.calls.size
      + Register.close.calls.size
    == 1

  claim before Register.issue(_, order, stamp) {
    command.action == :issue(order) and stamp == command.stamp
  }

  claim before Register.settle(_, number, report, stamp) {
    command.action == :settle(number, report) and stamp == command.stamp
  }

  claim before Register.note(_, number, text, stamp) {
    command.action == :note(number, text) and stamp == command.stamp
  }

  claim before Register.close(_, month, stamp, layout) {
    command.action == :close(month) and stamp == command.stamp and layout == command.layout
  }

  claim if succeeds {
    match result {
      :cheque(cheque) => Register.issue returned cheque
        or Register.settle returned cheque
        or Register.note returned cheque
      :closed => Register.close returned _
    }
  } else {
    (Register.issue failed
        or Register.settle failed
        or Register.note failed
        or Register.close failed)
      and identical(register, old register)
  }

  // The cheque in an answer is the one on record.
  claim if succeeds and result is :cheque(cheque) {
    register.cheques.items[cheque.number - register.first_number].value == cheque
  }

  // No command loses or rewrites a cheque, undoes a close, or changes how the register stood at
  // one.
  claim follows(old register, register)
  claim every period in 0..(old register.closes.list.size) {
    stood_alike(old register.cheques.items, register.cheques.items, period)
  }

  match command.action {
    :issue(order) => :cheque(register.issue(order, command.stamp))
    :settle(number, report) => :cheque(register.settle(number, report, command.stamp))
    :note(number, text) => :cheque(register.note(number, text, command.stamp))
    :close(month) => {
      register.close(month, command.stamp, command.layout)
      :closed
    }
  }
}

fn find(register: Register, query: Query) -> Finding {
  claim match query {
    :numbers => result is :numbers(issued)
      and issued.first == register.first_number
      and issued.next == register.first_number + register.cheques.size
    :download(title) => match result {
      :download(download) =>
        last Download.new(register, title) returned begun and identical(download, begun)
      :refused(reason) => Download.new failed reason
      else => false
    }
    :piece(download) => result is :piece(piece)
      and last Download.next_piece(download, register) returned next
      and identical(piece, next)
  }

  match query {
    :numbers => :numbers(Numbers { first: register.first_number, next: register.next_number() })
    :download(title) =>
      :download(Download(register, title) catch reason { return :refused(reason) })
    :piece(download) => :piece(download.next_piece(register))
  }
}

// While the engine is idle, this runs in the caller's own task, where a long download takes its
// turn with the other connections.
fn find_for_caller(register: Register, query: Query) -> Finding? {
  claim result is some(found)
    and last find(register, query) returned same
    and identical(found, same)

  find(register, query)
}

// A piece shows nothing that came after its download began, so it needn't wait for the disk. That
// lets a download end while the disk is failing.
fn key_read_by(query: Query) -> Text? {
  if query is :piece(_) { "the past" } else { none }
}

fn keys_changed_by(_answer: Answer) -> List<Text> { [] }

// Loads the register in `folder`, or begins one there, and keeps it for as long as `serve` runs.
pub fn run(
  folder: Path,
  first_number: FirstNumber,
  wants_new: Bool,
  serve: concurrent fn() fails error.Error,
) {
  data_folder.check(folder, wants_new)
  state_machine.run(
    Engine,
    folder,
    () => Register(first_number),
    execute: apply,
    look_up: find,
    quick_look_up: find_for_caller,
    keys: state_machine.Keys { changed_by: keys_changed_by, read_by: key_read_by },
    serve: () => {
      check_first_number(first_number)
      serve()
    },
  )
}

// Whoever gives another first number expects cheques that this register won't issue.
fn check_first_number(given: FirstNumber) {
  saved = issued_numbers().first
  if saved != given {
    fail config.invalid("--first-number", "this register began at {saved}")
  }
}

// Returns the register's answer, once the action is on disk.
pub fn execute(caller: Caller, action: Action) -> Answer {
  // Only a terminal's action is run, as it was asked for and under that terminal's name.
  claim before state_machine.execute<Register, Command>(_, command) {
    command.action == action and caller.role is :terminal and command.stamp.by == caller.name
  }

  // No month is closed now without the columns for its notes.
  claim before state_machine.execute<Register, Command>(_, command) {
    command.layout is :with_notes
  }

  // Nothing is run once the register has been halted.
  claim before state_machine.execute(_, _) { last Halt.numbers returned none }
  claim if Halt.numbers returned some(_) { fails }

  // Nor until each SEEN that came before it has been checked.
  claim before state_machine.execute(_, _) {
    Halt.has_unchecked returned false or check_sightings returned _
  }

  claim if succeeds {
    last state_machine.execute<Register, Command, Query, Answer> returned saved and result == saved
  }

  stamp = Stamp { by: caller.terminal_name(), at: Clock.now() }
  if Halt.has_unchecked() { check_earlier_sightings() }

  // Commands wait together, so that they can share a write to the disk.
  turns.together(() => {
    if Halt.numbers() is not none { fail Refusal.register_behind }
    state_machine.execute(Engine, Command { action, stamp, layout: :with_notes })
  })
}

// A command would find at once that a failing disk is back, but the register stays unreadable until
// the library next tries it, which is once a second. So this goes on for a few seconds.
fn check_earlier_sightings() {
  var tries = Backoff(max_attempts: 40, first_delay: 100ms, max_delay: 100ms)
  loop {
    turns.alone(() => if Halt.has_unchecked() {
      _ = check_sightings()
    }) catch error.Error(failure) {
      if tries.wait() { continue }
      fail failure
    }

    return
  }
}

// Checks that the register has a number which a terminal was given, and halts it if it's behind.
// If the register can't be read, the number is checked before its next change.
pub fn check_seen(caller: Caller, seen: Digits) {
  spec number = value_of_digits(seen, 10)

  // A terminal is only told OK of a number that's in the register, and never during a halt.
  claim if succeeds {
    last Halt.numbers returned none
      and last issued_numbers returned issued
      and issued.first <= number < issued.next
  }

  // A terminal's number counts whatever the answer, and no other number does.
  claim if caller.role is :terminal { Halt.report called }
  claim before check_sightings() { Halt.report called }
  claim before Halt.report(sighting) {
    caller.role is :terminal and sighting.terminal == caller.name and sighting.number == seen
  }

  // The halt has begun by the time that a terminal is told of it.
  claim if fails Refusal.register_behind {
    Halt.numbers returned some(_) or (last Halt.check returned ahead and ahead.size > 0)
  }

  Halt.report(Sighting { terminal: caller.terminal_name(), number: seen })
  turns.alone(() => match check_sightings().standing_of(seen) {
    :issued => {}
    :below => fail Refusal.unknown_number
    :ahead => panic("a number above the last has halted the register")
  })
}

// Halts the register if a terminal has seen a number above the last. Returns its numbers, unless
// it's halted. Run this alone, or an order could take that number between the look and the halt.
fn check_sightings() -> Numbers {
  claim if succeeds { last Halt.check(result) returned ahead and ahead.size == 0 }
  claim after issued_numbers() returned issued { Halt.check(issued) called }
  claim before Halt.check(numbers) {
    last Halt.numbers returned some(numbers) or last issued_numbers returned numbers
  }

  halted_at = Halt.numbers()
  numbers = halted_at else issued_numbers()
  ahead = Halt.check(numbers)
  for sighting in ahead {
    Log.line(
      "the register is behind: terminal {sighting.terminal} has seen {sighting.number}, and the next number is {numbers.next}"
    )
  }

  if halted_at is not none or not ahead.is_empty() { fail Refusal.register_behind }
  numbers
}

fn issued_numbers() -> Numbers {
  claim if succeeds { look_up(:numbers) returned :numbers(result) }

  :numbers(numbers) = look_up(:numbers) else panic("it asked for the numbers")
  numbers
}

// Begins a download of the register as it is at this moment.
pub fn begin_download(title: Title) -> Download {
  claim if succeeds {
    last look_up(:download(title)) returned :download(download) and identical(result, download)
  }

  match look_up(:download(title)) {
    :download(download) => download
    :refused(reason) => fail reason
    :numbers(_) | :piece(_) => panic("it asked for a download")
  }
}

pub fn next_piece(download: Download) -> Piece? {
  claim if succeeds {
    last look_up(:piece(download)) returned :piece(piece) and identical(result, piece)
  }

  :piece(piece) = look_up(:piece(download)) else panic("it asked for a piece")
  piece
}

fn look_up(query: Query) -> Finding {
  claim if succeeds {
    last state_machine.look_up<Register, Command, Query, Answer, Refusal, Finding>(
      _, query,
    ) returned found and identical(result, found)
  }

  state_machine.look_up(Engine, query)
}
