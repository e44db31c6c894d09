// Decides whether a start may go ahead, since the library begins a register wherever it finds none.
import system
import server/config
import server/wal

// This is what server/state_machine calls its log.
const log_name = "state_machine"

// Fails unless the folder has a register to open, or else has none and a new one was asked for.
pub fn check(folder: Path, wants_new: Bool) {
  claim if succeeds {
    last has_register(folder) returned found and found != wants_new
  }

  match (has_register(folder), wants_new) {
    (true, false) | (false, true) => {}
    (false, false) => fail config.invalid(
      "--data",
      "there's no register in that folder. Check the path, or give --new-register to begin one",
    )
    (true, true) => fail config.invalid(
      "--new-register",
      "the folder already has a register. Leave this flag out to open it",
    )
  }
}

// A register's log has a record from its first start on. Its files can be there without one.
fn has_register(folder: Path) -> Bool {
  claim never uses files except [files.read]

  var has_record = false
  wal.read(folder, log_name, _ => {
    has_record = true
    true
  }) catch e {
    // Opening a log that's damaged or in use will say what's wrong with it.
    if e.cause is :damaged | :busy { return true }
    if system.fs_error_of(e) is some(:missing | :not_folder) { return false }
    fail e
  }

  has_record
}
