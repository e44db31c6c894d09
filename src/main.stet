// cheque-run --listen HOST:PORT --data FOLDER --first-number N [--new-register]
//
// Issues cheque numbers to clerks' terminals, and keeps the register. README.md has the protocol.
import cli
import net
import runtime
import semaphore { Semaphore }
import system
import server/config
import server/listener
import server/state_machine
import ./changes
import ./data_folder
import ./engine { Engine }
import ./halt { Halt, Latch }
import ./register { FirstNumber }
import ./sign_in { Tokens }
import ./talk
import ./turns { OpenTurns, Running, Turns }

// The claims on `respond` and `execute` cover every change, since there's no other way to make one.
claim never uses state_machine.call_all except [changes.execute]
claim never uses changes.execute except [talk.respond]

// Likewise, only a SEEN can lead to a halt.
claim never uses Halt.keep except [halt.confirm_seen]
claim never uses Halt.halt_if_ahead except [halt.check_sightings]

// A folder is only opened if it has a register and no new one was asked for, or if one was and it
// has no part of one.
claim before state_machine.run(_, folder) {
  any cli.read<Options>(_, _, _, _, _) returned options {
    last data_folder.contents_of(folder) returned found
      and data_folder.may_start(found, options.new_register)
  }
}

// The server doesn't listen unless the loaded register has left it room to answer.
claim before listener.serve(_, _, _, _, _, _) { runtime.reserve returned some(_) }

data Options is cli.Cli {
  listen: net.Address,        // where terminals connect
  data: cli.File,             // the folder that holds the register
  first_number: FirstNumber,  // the number of the register's first cheque
  new_register: Bool,         // begin a register in a folder that has none
}

// Whoever gives another first number expects cheques that this register won't issue.
fn check_first_number(given: FirstNumber) {
  saved = engine.issued_numbers().first
  if saved != given {
    fail config.invalid("--first-number", "this register began at {saved}")
  }
}

// This is enough for several connections and their downloads. A register stops growing well before
// it would leave less.
const room_to_serve = 256 << 10

// Stops the start if the loaded register has left too little of the memory limit to serve it. The
// limit isn't enforced while it loads, but the runtime would then stop every connection.
fn check_memory() {
  if runtime.reserve(room_to_serve) is not none { return }
  megabytes =
    (runtime.read(:memory) else panic("memory that's limited is measured")).ceil_div(1 << 20)
  fail config.invalid(
    "STET_MEMORY",
    "the register takes {megabytes} MB, which leaves too little of the memory limit to serve it. Nothing is lost. Start it with {suggested_limit(megabytes)}M or more",
  )
}

// The library refuses commands once 78% of the limit is in use. A register that takes two thirds of
// it has room to grow.
fn suggested_limit(register_size: Int) -> Int { register_size * 3 / 2 }

fn serve(address: net.Address, tokens: Tokens) {
  has_listened = listener.serve(
    address.host,
    address.port,
    talk.options,
    port => Console.line("listening on {address.line_with_port(port)}"),
    connection => talk.handle_connection(edit connection, tokens),
    talk.send_goodbye,
  )
  if not has_listened { fail config.exit_error(1, "can't listen for terminals") }
}

// The exit code is 2 for a bad setting, 3 if the data is in use, 4 if it's damaged, and 1 for any
// other failure.
fn main() {
  system.private_file_modes()  // so that this machine's other users can't read the register
  options = cli.read<Options>("cheque-run")
  tokens = sign_in.tokens_from_env()
  with Engine = state_machine.new(), Halt = Latch(), Turns = Semaphore(1), Running = OpenTurns() {
    folder = options.data.path()
    data_folder.check(folder, options.new_register)
    engine.run(folder, options.first_number, () => {
      check_first_number(options.first_number)
      check_memory()
      serve(options.listen, tokens)
    })
  }
}
