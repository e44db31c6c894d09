// Copies, replaces and damages the register's files in a scene.
import server/scenarios { read_file_bytes, remove_file, send_sigterm, write_file }
import ./server { restart }

pub const data_files: [Str] = [
  "data/state_machine.0", "data/state_machine.1", "data/state_machine.end",
]

// Returns each file's contents, or none if it isn't there.
pub fn copy_data() -> List<List<u8>?> { data_files.map(path => read_file_bytes(path)) }

pub fn put_back(backup: [List<u8>?]) {
  for index, path in data_files {
    if backup[index] is some(contents) {
      write_file(path, contents)
    } else if read_file_bytes(path) is not none {
      remove_file(path)
    }
  }
}

// Stops the server, copies its files and starts it again.
pub fn back_up() -> List<List<u8>?> {
  send_sigterm()
  backup = copy_data()
  restart()
  backup
}

pub fn restore(backup: [List<u8>?]) {
  send_sigterm()
  put_back(backup)
  restart()
}

// Damages the files that mention `payee`, given where it is in each.
pub fn damage(payee: Str, change: fn(edit List<u8>, Int)) {
  for path in data_files {
    var contents = read_file_bytes(path) else continue
    at = contents.find_bytes(payee) else continue
    change(edit contents, at)
    write_file(path, contents)
  }
}
