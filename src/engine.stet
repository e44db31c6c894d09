// Keeps the register on disk, and reads it. changes.stet sends it its commands.
import error
import server/state_machine
import ./command { Answer, Command, apply }
import ./download { Download, Piece }
import ./listing { Title }
import ./query { Finding, Numbers, Query, find, find_for_caller, key_read_by, keys_changed_by }
import ./refusal { Refusal }
import ./register { FirstNumber, Register }

pub shared port Engine = state_machine.Machine<Register, Command, Query, Answer, Refusal, Finding>

// Loads the register in `folder`, or begins one there, and keeps it for as long as `serve` runs.
pub fn run(folder: Path, first_number: FirstNumber, serve: concurrent fn() fails error.Error) {
  state_machine.run(
    Engine,
    folder,
    () => Register(first_number),
    execute: apply,
    look_up: find,
    quick_look_up: find_for_caller,
    keys: state_machine.Keys { changed_by: keys_changed_by, read_by: key_read_by },
    serve: serve,
  )
}

pub fn issued_numbers() -> Numbers {
  claim if succeeds {
    last look_up(:numbers) returned found and result == found.numbers
  }

  look_up(:numbers).numbers
}

// Begins a download of the register as it is at this moment.
pub fn begin_download(title: Title) -> Download {
  claim if succeeds {
    last look_up(:download(title)) returned found
      and found.download is some(download)
      and identical(result, download)
  }

  look_up(:download(title)).download else fail Refusal.unknown_month
}

pub fn next_piece(download: Download) -> Piece? {
  claim if succeeds {
    last look_up(:piece(download)) returned found and identical(result, found.piece)
  }

  look_up(:piece(download)).piece
}

fn look_up(query: Query) -> Finding {
  claim if succeeds {
    last state_machine.look_up<Register, Command, Query, Answer, Refusal, Finding>(
      _, query,
    ) returned found and identical(result, found)
  }

  state_machine.look_up(Engine, query)
}
