// Decides whether a start may go ahead, since the library begins a register wherever it finds none.
import io
import system
import server/config
import server/wal

// This is what server/state_machine calls its log.
const log_name = "state_machine"

pub type Contents = no_register | part_of_one | register

// Fails unless the folder has a register to open, or else has none and a new one was asked for.
pub fn check(folder: Path, wants_new: Bool) {
  claim if succeeds {
    last contents_of(folder) returned found and may_start(found, wants_new)
  }

  match (contents_of(folder), wants_new) {
    (:register, false) | (:no_register, true) => {}
    (:no_register, false) => fail config.invalid(
      "--data",
      "there's no register in that folder. Check the path, or give --new-register to begin one",
    )
    (:register, true) => fail config.invalid(
      "--new-register",
      "the folder already has a register. Leave this flag out to open it",
    )
    (:part_of_one, false) => fail config.exit_error(
      4,
      "part of the register is missing: it needs both state_machine.0 and state_machine.1. Keep the folder as it is, since it may have the only copy of the cheques",
    )
    (:part_of_one, true) => fail config.invalid(
      "--new-register",
      "the folder has part of a register. Keep the folder as it is, since it may have the only copy of the cheques",
    )
  }
}

pub spec fn may_start(found: Contents, wants_new: Bool) -> Bool {
  if wants_new { found is :no_register } else { found is :register }
}

fn contents_of(folder: Path) -> Contents {
  claim never uses files except [files.read]

  if io.stat("{folder}/{log_name}.0") is not none and io.stat("{folder}/{log_name}.1") is not none {
    return if has_record(folder) { :register } else { :no_register }
  }

  // A first start makes both files before it writes to either.
  if has_log_bytes(folder) { :part_of_one } else { :no_register }
}

// True if there's anything in a file of the log's, or in one that was renamed or saved beside it.
fn has_log_bytes(folder: Path) -> Bool {
  entries = io.list(folder) catch io.Error { reason: :missing | :not_folder, .. } { return false }
  entries.any(entry => entry.name.starts_with("{log_name}.") and entry.stat.size > 0)
}

// A register's log has a record from its first start on. Its files can be there without one.
fn has_record(folder: Path) -> Bool {
  var is_found = false
  wal.read(folder, log_name, _ => {
    is_found = true
    true
  }) catch e {
    // Opening a log that's damaged or in use will say what's wrong with it.
    if e.cause is :damaged | :busy { return true }
    if system.fs_error_of(e) is some(:missing | :not_folder) { return false }
    fail e
  }

  is_found
}
