// Keeps the register on disk. Commands run one at a time, and each is saved before it's answered.
import bytes { Bytes }
import error
import server/config
import server/state_machine
import ./cheque { Cheque, Order, Report, Stamp, keeps_trail }
import ./refusal { Refusal }
import ./register { Cheques, FirstNumber, Register }
import ./sign_in { Caller }

pub type Action = issue(Order) | settle(number: Int, report: Report)

pub data Command { action: Action, stamp: Stamp }

pub Command is Bytes

pub data WholeRegister {}

pub type Listing { pub readonly first_number: FirstNumber, pub readonly cheques: Cheques }
  // The auditor gets every number once, in order.
  claim every index, cheque in @cheques.items { cheque.number == @first_number + index }

pub shared port Engine =
  state_machine.Machine<Register, Command, WholeRegister, Cheque, Refusal, Listing>

fn apply(edit register: Register, command: Command) -> Cheque fails Refusal {
  // The register is asked once, for just what the command says, and its answer is passed on.
  claim Register.issue.calls.size + Register.settle.calls.size == 1
  claim before Register.issue(_, order, stamp) {
    command.action == :issue(order) and stamp == command.stamp
  }

  claim before Register.settle(_, number, report, stamp) {
    command.action == :settle(number, report) and stamp == command.stamp
  }

  claim if succeeds {
    Register.issue returned result or Register.settle returned result
  } else {
    (Register.issue failed or Register.settle failed) and identical(register, old register)
  }

  // The cheque in an answer is the one on record, and no command loses or rewrites another.
  claim if succeeds {
    register.cheques.items[result.number - register.first_number].value == result
  }

  claim register.first_number == old register.first_number
    and register.cheques.size >= old register.cheques.size
    and every index, was in old register.cheques.items {
      keeps_trail(was.value, register.cheques.items[index].value)
    }

  match command.action {
    :issue(order) => register.issue(order, command.stamp)
    :settle(number, report) => register.settle(number, report, command.stamp)
  }
}

fn list(register: Register, _query: WholeRegister) -> Listing {
  claim result.first_number == register.first_number
    and result.cheques.items == register.cheques.items

  Listing { first_number: register.first_number, cheques: register.cheques }
}

// Loads the register in `folder`, or starts one there, and keeps it for as long as `serve` runs.
pub fn run(folder: Path, first_number: FirstNumber, serve: concurrent fn() fails error.Error) {
  state_machine.run(
    Engine,
    folder,
    () => Register(first_number),
    execute: apply,
    look_up: list,
    serve: () => {
      check_first_number(first_number)
      serve()
    },
  )
}

// Whoever gives another first number expects cheques that this register won't issue.
fn check_first_number(given: FirstNumber) {
  saved = listing().first_number
  if saved != given {
    fail config.invalid("--first-number", "this register began at {saved}")
  }
}

// Returns the cheque as the action left it, once that's on disk.
pub fn execute(caller: Caller, action: Action) -> Cheque {
  // Only a terminal's action is run, as it was asked for and under that terminal's name.
  claim before state_machine.execute<Register, Command>(_, command) {
    command.action == action and caller.role is :terminal and command.stamp.by == caller.name
  }

  claim if succeeds {
    last state_machine.execute<Register, Command, WholeRegister, Cheque> returned saved
      and result == saved
  }

  stamp = Stamp { by: caller.terminal_name(), at: Clock.now() }
  state_machine.execute(Engine, Command { action, stamp })
}

// Returns the whole register as it was at one moment.
pub fn listing() -> Listing {
  claim if succeeds {
    last state_machine.look_up<Register, Command, WholeRegister, Cheque, Refusal, Listing> returned found
      and identical(result, found)
  }

  state_machine.look_up(Engine, WholeRegister {})
}
