// The commands that change the register, as they're saved in its log, and what each one does.
import bytes { Bytes }
import time { YearMonth }
import ./cheque { Cheque, NoteText, Order, Report, Stamp }
import ./closes { Layout }
import ./refusal { Refusal }
import ./register { Register, follows, stood_alike }

pub type Action =
  | issue(Order)
  | settle(number: Int, report: Report)
  | note(number: Int, text: NoteText)
  | close(YearMonth)

// `layout` is that of the build which took the command, so that a close from an older build's log
// gives the same statement if it's run again.
pub data Command { action: Action, stamp: Stamp, layout: Layout = :before_notes }

pub Command is Bytes

// What a command did, which is all that its reply needs. A cheque is as the command left it.
pub type Answer = issued(Cheque) | settled(Cheque, Report) | noted(Cheque) | closed(YearMonth)

pub fn apply(edit register: Register, command: Command) -> Answer fails Refusal {
  // The register is asked once, for just what the command says, and its answer is passed on.
  claim Register.issue.calls.size
      + Register.settle.calls.size
      + Register.note.calls.size
      + Register.close.calls.size
    == 1

  claim before Register.issue(_, order, stamp) {
    command.action == :issue(order) and stamp == command.stamp
  }

  claim before Register.settle(_, number, report, stamp) {
    command.action == :settle(number, report) and stamp == command.stamp
  }

  claim before Register.note(_, number, text, stamp) {
    command.action == :note(number, text) and stamp == command.stamp
  }

  claim before Register.close(_, month, stamp, layout) {
    command.action == :close(month) and stamp == command.stamp and layout == command.layout
  }

  claim if succeeds {
    match (command.action, result) {
      (:issue(_), :issued(cheque)) => Register.issue returned cheque
      (:settle(_, asked), :settled(cheque, report)) =>
        Register.settle returned cheque and report == asked
      (:note(_, _), :noted(cheque)) => Register.note returned cheque
      (:close(asked), :closed(month)) => Register.close returned _ and month == asked
      else => false
    }
  } else {
    (Register.issue failed
        or Register.settle failed
        or Register.note failed
        or Register.close failed)
      and identical(register, old register)
  }

  // The cheque in an answer is the one on record.
  claim if succeeds and result is :issued(cheque) | :settled(cheque, _) | :noted(cheque) {
    register.cheques.items[cheque.number - register.first_number].value == cheque
  }

  // No command loses or rewrites a cheque, undoes a close, or changes how the register stood at
  // one.
  claim follows(old register, register)
  claim every period in 0..(old register.closes.list.size) {
    stood_alike(old register.cheques.items, register.cheques.items, period)
  }

  match command.action {
    :issue(order) => :issued(register.issue(order, command.stamp))
    :settle(number, report) => :settled(register.settle(number, report, command.stamp), report)
    :note(number, text) => :noted(register.note(number, text, command.stamp))
    :close(month) => {
      register.close(month, command.stamp, command.layout)
      :closed(month)
    }
  }
}
