// Keeps the register on disk. Commands run one at a time, and each is saved before it's answered.
import bytes { Bytes }
import error
import server/config
import server/state_machine
import ./cheque { Cheque, Order, Report, Stamp }
import ./refusal { Refusal }
import ./register { FirstNumber, Register }
import ./sign_in { Caller }

pub type Action = issue(Order) | settle(number: Int, report: Report)

pub data Command { action: Action, stamp: Stamp }

pub Command is Bytes

pub data WholeRegister {}

pub type Listing {
  pub readonly first_number: FirstNumber,
  pub readonly cheques: List<Frozen<Cheque>>,
}
  // The auditor gets every number once, in order.
  claim every index, cheque in @cheques { cheque.number == @first_number + index }

pub shared port Engine =
  state_machine.Machine<Register, Command, WholeRegister, Cheque, Refusal, Listing>

fn apply(edit register: Register, command: Command) -> Cheque fails Refusal {
  match command.action {
    :issue(order) => register.issue(order, command.stamp)
    :settle(number, report) => register.settle(number, report, command.stamp)
  }
}

fn list(register: Register, _query: WholeRegister) -> Listing {
  claim result.first_number == register.first_number and result.cheques == register.cheques

  Listing { first_number: register.first_number, cheques: register.cheques }
}

// Loads the register in `folder`, or starts one there, and keeps it for as long as `serve` runs.
pub fn run(folder: Path, first_number: FirstNumber, serve: concurrent fn() fails error.Error) {
  state_machine.run(
    Engine,
    folder,
    () => Register(first_number),
    execute: apply,
    look_up: list,
    serve: () => {
      check_first_number(first_number)
      serve()
    },
  )
}

// Whoever gives another first number expects cheques that this register won't issue.
fn check_first_number(given: FirstNumber) {
  saved = listing().first_number
  if saved != given {
    fail config.invalid("--first-number", "this register began at {saved}")
  }
}

// Returns the cheque as the action left it, once that's on disk.
pub fn execute(caller: Caller, action: Action) -> Cheque {
  stamp = Stamp { by: caller.terminal_name(), at: Clock.now() }
  state_machine.execute(Engine, Command { action, stamp })
}

// Returns the whole register as it was at one moment.
pub fn listing() -> Listing { state_machine.look_up(Engine, WholeRegister {}) }
