// What can be asked of the register without changing it, and what each query finds.
import ./command { Answer }
import ./download { Download, Piece }
import ./listing { Title }
import ./refusal { Refusal }
import ./register { Register }

// The register has every number from `first` up to the one before `next`.
pub data Numbers { first: Int, next: Int }

pub type Query = numbers | download(Title) | piece(Download)

// The library has one type for what any query finds, so this has a field for each. None of them
// holds the register's cheques, so those are freed when the library loads it again.
pub data Finding {
  numbers: Numbers,
  download: Download? = none,  // A month that hasn't been closed has none.
  piece: Piece? = none,        // A download that has ended has none.
}

pub fn find(register: Register, query: Query) -> Finding {
  claim result.numbers.first == register.first_number
    and result.numbers.next == register.first_number + register.cheques.size

  claim if query is :download(title) {
    if result.download is some(download) {
      last Download.new(register, title) returned begun and identical(download, begun)
    } else {
      Download.new failed Refusal.unknown_month
    }
  }

  claim if query is :piece(download) {
    last Download.next_piece(download, register) returned next and identical(result.piece, next)
  }

  numbers = Numbers { first: register.first_number, next: register.next_number() }
  match query {
    :numbers => Finding { numbers }
    :download(title) => Finding { numbers, download: Download(register, title) catch _ { none } }
    :piece(download) => Finding { numbers, piece: download.next_piece(register) }
  }
}

// While the engine is idle, this runs in the caller's own task, where a long download takes its
// turn with the other connections.
pub fn find_for_caller(register: Register, query: Query) -> Finding? {
  claim result is some(found)
    and last find(register, query) returned same
    and identical(found, same)

  find(register, query)
}

// A query waits for each unsaved command that changed the key which it reads, or for all of them if
// it has no key. A piece shows nothing that came after its download began, so it needn't wait for
// any. It reads a key that no command changes, which lets a download end while the disk is failing.
pub fn key_read_by(query: Query) -> Text? {
  if query is :piece(_) { "the past" } else { none }
}

// "The past" is the only key, and no command changes it.
pub fn keys_changed_by(_answer: Answer) -> List<Text> { [] }
