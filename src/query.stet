// What can be asked of the register without changing it, and what each query finds.
import ./command { Answer }
import ./download { Download, Piece }
import ./halt { Numbers }
import ./listing { Title }
import ./refusal { Refusal }
import ./register { Register }

pub type Query = numbers | download(Title) | piece(Download)

// None of these holds the register's cheques, so they're freed when the library loads it again.
pub type Finding = numbers(Numbers) | download(Download) | piece(Piece?) | refused(Refusal)

pub fn find(register: Register, query: Query) -> Finding {
  claim match query {
    :numbers => result is :numbers(issued)
      and issued.first == register.first_number
      and issued.next == register.first_number + register.cheques.size
    :download(title) => match result {
      :download(download) =>
        last Download.new(register, title) returned begun and identical(download, begun)
      :refused(reason) => Download.new failed reason
      else => false
    }
    :piece(download) => result is :piece(piece)
      and last Download.next_piece(download, register) returned next
      and identical(piece, next)
  }

  match query {
    :numbers => :numbers(Numbers { first: register.first_number, next: register.next_number() })
    :download(title) =>
      :download(Download(register, title) catch reason { return :refused(reason) })
    :piece(download) => :piece(download.next_piece(register))
  }
}

// While the engine is idle, this runs in the caller's own task, where a long download takes its
// turn with the other connections.
pub fn find_for_caller(register: Register, query: Query) -> Finding? {
  claim result is some(found)
    and last find(register, query) returned same
    and identical(found, same)

  find(register, query)
}

// A query waits for each unsaved command that changed the key which it reads, or for all of them if
// it has no key. A piece shows nothing that came after its download began, so it needn't wait for
// any. It reads a key that no command changes, which lets a download end while the disk is failing.
pub fn key_read_by(query: Query) -> Text? {
  if query is :piece(_) { "the past" } else { none }
}

// "The past" is the only key, and no command changes it.
pub fn keys_changed_by(_answer: Answer) -> List<Text> { [] }
