// Handles one connection: it signs the caller in, and then answers each request in turn.
import error
import net
import server/listener
import ./download { Download }
import ./engine
import ./protocol
import ./refusal { Refusal }
import ./sign_in { Caller, Tokens }
import ./words { in_words }

const max_line_size = 1_024

pub const options: listener.Options = listener.Options {
  idle_timeout: 1h,  // A terminal is silent while its clerk clears a paper jam.
  request_read_timeout: 30s,
  shutdown_timeout: 4s,
}

pub fn handle_connection(edit connection: listener.Connection, tokens: Tokens) {
  // Only a caller who has signed in reaches the register.
  claim before respond(_, who) { Tokens.verify returned who }
  claim never uses engine.Engine except [respond]

  // Anyone else is sent one of three fixed lines, which tell nothing of a token or a cheque.
  claim before listener.Connection.send(_, reply) {
    Tokens.verify returned _
      or reply == "ERR bad_request\n"
      or reply == "ERR bad_token\n"
      or reply == "ERR try_later\n"
  }

  caller = read_sign_in(edit connection, tokens) catch Refusal(reason) {
    return connection.send("ERR {reason.name}\n")
  }

  connection.send("OK\n")
  loop {
    respond(edit connection, caller) catch e {
      match e {
        Refusal(reason) => {
          connection.send("ERR {reason.name}\n")
          if reason.ends_connection { return }
        }
        error.Error(failure) => {
          Log.line("the register is unavailable: {failure}")
          return connection.send("ERR unavailable\n")
        }
        listener.EndReason(reason) => fail reason
      }
    }
  }
}

fn next_line(edit connection: listener.Connection) -> List<u8> {
  // The next request may have arrived already, and the last reply shouldn't wait while it's saved.
  connection.flush()
  connection.mark_idle()  // A shutdown doesn't wait for a connection that is between requests.
  connection.read_line(max_line_size)
}

fn read_sign_in(edit connection: listener.Connection, tokens: Tokens) -> Caller {
  (role, token) = protocol.parse_sign_in(next_line(edit connection))
  tokens.verify(connection.socket, role, token)
}

// Reads one request, and replies to it.
fn respond(edit connection: listener.Connection, caller: Caller) {
  // The register is given just what the line says, once.
  claim engine.execute.calls.size <= 1
  claim before engine.execute(who, action) {
    who == caller and last listener.Connection.read_line returned line and match action {
      :issue(order) => protocol.says(line, :issue(order))
      :settle(number, report) => protocol.says(line, :settle(number, report))
      :note(number, text) => protocol.says(line, :note(number, text))
      :close(month) => protocol.says(line, :close(month))
    }
  }

  claim before engine.check_seen(who, number) {
    who == caller
      and last listener.Connection.read_line returned line
      and protocol.says(line, :seen(number))
  }

  // Nothing is confirmed until it's saved, and then the reply is about what was saved.
  claim before listener.Connection.send(_, reply) {
    if engine.begin_download called {
      engine.next_piece called
        or (last engine.begin_download returned download and reply == "OK {download.row_count}\n")
    } else if engine.check_seen called {
      engine.check_seen returned _ and reply == "OK\n"
    } else {
      any engine.execute(_, action) returned answer {
        match (action, answer) {
          (:issue(_), :cheque(cheque)) =>
            reply == "OK {cheque.number} {in_words(cheque.order.amount)}\n"
          (:settle(_, :printed), :cheque(cheque)) if cheque.voided is not none =>
            reply == "ERR already_voided\n"
          (:settle(_, _), :cheque(cheque)) => reply == "OK {cheque.number} {cheque.fate().name}\n"
          (:note(_, _), :cheque(cheque)) => reply == "OK {cheque.number} noted\n"
          (:close(month), _) => reply == "OK {month} closed\n"
          else => false
        }
      }
    }
  }

  claim after engine.execute(_, _) returned _ { listener.Connection.send called }
  claim after engine.check_seen(_, _) returned _ { listener.Connection.send called }
  claim if succeeds {
    engine.execute returned _ or engine.check_seen returned _ or send_download returned _
  }

  // A download is the one that the line asks for, of the whole register at one moment.
  claim before engine.begin_download(title) {
    last listener.Connection.read_line returned line
      and last protocol.parse returned :download(title)
      and protocol.says(line, :download(title))
  }

  claim before send_download(_, download) {
    engine.begin_download.calls.size == 1
      and last engine.begin_download returned begun
      and identical(download, begun)
      and listener.Connection.send.calls.size == 1
  }

  match protocol.parse(next_line(edit connection)) {
    :issue(order) => {
      :cheque(cheque) = engine.execute(caller, :issue(order)) else panic("an order has a cheque")
      connection.send("OK {cheque.number} {in_words(cheque.order.amount)}\n")
    }
    :settle(number, report) => {
      :cheque(cheque) =
        engine.execute(caller, :settle(number, report)) else panic("a report has a cheque")

      // A void's printing is on its record now, but nobody may take the sheet for a good one.
      if report is :printed and cheque.fate() is :voided {
        return connection.send("ERR {Refusal.already_voided.name}\n")
      }

      connection.send("OK {cheque.number} {cheque.fate().name}\n")
    }
    :note(number, text) => {
      :cheque(cheque) =
        engine.execute(caller, :note(number, text)) else panic("a note has a cheque")
      connection.send("OK {cheque.number} noted\n")
    }
    :seen(number) => {
      engine.check_seen(caller, number)
      connection.send("OK\n")
    }
    :close(month) => {
      _ = engine.execute(caller, :close(month))
      connection.send("OK {month} closed\n")
    }
    :download(title) => {
      download = engine.begin_download(title)
      connection.send("OK {download.row_count}\n")
      send_download(edit connection, download) catch error.Error(failure) {
        // An ERR line here could pass for a row.
        Log.line("a download was cut off: {failure}")
        fail listener.EndReason.aborted
      }
    }
  }
}

fn send_download(edit connection: listener.Connection, download: Download) {
  // Each piece of this download is sent once, in turn, and nothing else is.
  claim before engine.next_piece(rest) {
    engine.next_piece.calls.size == listener.Connection.send.calls.size
      and if engine.next_piece never called {
        identical(rest, download)
      } else {
        last engine.next_piece returned some(piece) and identical(rest, piece.rest)
      }
  }

  claim before listener.Connection.send(_, bytes) {
    engine.next_piece.calls.size == listener.Connection.send.calls.size + 1
      and last engine.next_piece returned some(piece)
      and bytes == piece.text
  }

  claim if succeeds {
    last engine.next_piece returned none and listener.Connection.send never failed
  }

  var rest = download
  while engine.next_piece(rest) is some(piece) {
    connection.send(piece.text)
    rest = piece.rest
  }
}

// The listener calls this whenever a connection ends, unless handle_connection returned normally.
pub fn send_goodbye(socket: net.Conn, reason: listener.EndReason) {
  match reason {
    :full => _ = Net.write(socket, "ERR unavailable\n")
    :too_long => _ = Net.write(socket, "ERR bad_request\n")
    :draining | :idle | :stopped(_) | :closed | :aborted => {}
  }
}
