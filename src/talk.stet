// Handles one connection: it signs the caller in, and then answers each request in turn.
import error
import net
import server/listener
import ./changes
import ./command { Action, Answer }
import ./download { Download }
import ./engine
import ./halt { Digits }
import ./listing { Title }
import ./protocol
import ./refusal { Refusal }
import ./sign_in { Caller, Tokens }
import ./words { in_words }

const max_line_size = 1_024

pub const options: listener.Options = listener.Options {
  idle_timeout: 1h,  // A terminal is silent while its clerk clears a paper jam.
  request_read_timeout: 30s,
  shutdown_timeout: 4s,
}

pub fn handle_connection(edit connection: listener.Connection, tokens: Tokens) {
  // Only a caller who has signed in reaches the register.
  claim before respond(_, who) { Tokens.verify returned who }
  claim never uses engine.Engine except [respond]

  // Anyone else is sent one of three fixed lines, which tell nothing of a token or a cheque.
  claim before listener.Connection.send(_, reply) {
    Tokens.verify returned _
      or reply == "ERR bad_request\n"
      or reply == "ERR bad_token\n"
      or reply == "ERR try_later\n"
  }

  caller = read_sign_in(edit connection, tokens) catch Refusal(reason) {
    return connection.send("ERR {reason.name}\n")
  }

  connection.send("OK\n")
  loop {
    respond(edit connection, caller) catch e {
      match e {
        Refusal(reason) => {
          connection.send("ERR {reason.name}\n")
          if reason.ends_connection { return }
        }
        error.Error(failure) => {
          Log.line("the register is unavailable: {failure}")
          return connection.send("ERR unavailable\n")
        }
        listener.EndReason(reason) => fail reason
      }
    }
  }
}

fn next_line(edit connection: listener.Connection) -> List<u8> {
  // The next request may have arrived already, and the last reply shouldn't wait while it's saved.
  connection.flush()
  connection.mark_idle()  // A shutdown doesn't wait for a connection that is between requests.
  connection.read_line(max_line_size)
}

fn read_sign_in(edit connection: listener.Connection, tokens: Tokens) -> Caller {
  (role, token) = protocol.parse_sign_in(next_line(edit connection))
  tokens.verify(connection.socket, role, token)
}

// Reads one request, and replies to it.
fn respond(edit connection: listener.Connection, caller: Caller) {
  // The register is given just what the line says, once.
  claim changes.execute.calls.size <= 1
  claim before changes.execute(who, action) { who == caller and was_asked(:change(action)) }
  claim before halt.confirm_seen(who, number) { who == caller and was_asked(:seen(number)) }
  claim before engine.begin_download(title) {
    was_asked(:download(title)) and last protocol.parse returned :download(title)
  }

  // A request gets one kind of reply, and nothing else is sent.
  claim never uses listener.Connection.send except [answer_change, answer_seen, answer_download]
  claim answer_change.calls.size + answer_seen.calls.size + answer_download.calls.size <= 1
  claim if succeeds {
    answer_change returned _ or answer_seen returned _ or answer_download returned _
  }

  match protocol.parse(next_line(edit connection)) {
    :change(action) => answer_change(edit connection, caller, action)
    :seen(number) => answer_seen(edit connection, caller, number)
    :download(title) => answer_download(edit connection, title)
  }
}

spec fn was_asked(request: protocol.Request) -> Bool {
  last listener.Connection.read_line returned line and protocol.says(line, request)
}

fn answer_change(edit connection: listener.Connection, caller: Caller, action: Action) {
  // Nothing is confirmed until it's saved, and then the reply is about what was saved.
  claim before listener.Connection.send(_, reply) {
    last changes.execute returned answer and confirms(reply, answer)
  }

  claim after changes.execute(_, _) returned _ { listener.Connection.send called }
  claim if succeeds { changes.execute returned _ }

  connection.send(reply_to(changes.execute(caller, action)))
}

fn reply_to(answer: Answer) -> Text {
  claim confirms(result, answer)

  match answer {
    :issued(cheque) => "OK {cheque.number} {in_words(cheque.order.amount)}\n"

    // A void's printing is on its record now, but nobody may take the sheet for a good one.
    :settled(cheque, :printed) if cheque.fate() is :voided => "ERR {Refusal.already_voided.name}\n"
    :settled(cheque, _) => "OK {cheque.number} {cheque.fate().name}\n"
    :noted(cheque) => "OK {cheque.number} noted\n"
    :closed(month) => "OK {month} closed\n"
  }
}

spec fn confirms(reply: [u8], answer: Answer) -> Bool {
  match answer {
    :issued(cheque) => reply == "OK {cheque.number} {in_words(cheque.order.amount)}\n"
    :settled(cheque, :printed) if cheque.voided is not none => reply == "ERR already_voided\n"
    :settled(cheque, _) => reply == "OK {cheque.number} {cheque.fate().name}\n"
    :noted(cheque) => reply == "OK {cheque.number} noted\n"
    :closed(month) => reply == "OK {month} closed\n"
  }
}

fn answer_seen(edit connection: listener.Connection, caller: Caller, number: Digits) {
  claim before listener.Connection.send(_, reply) {
    halt.confirm_seen returned _ and reply == "OK\n"
  }

  claim after halt.confirm_seen(_, _) returned _ { listener.Connection.send called }
  claim if succeeds { halt.confirm_seen returned _ }

  halt.confirm_seen(caller, number)
  connection.send("OK\n")
}

fn answer_download(edit connection: listener.Connection, title: Title) {
  // The count comes first, and then the pieces of that same download, which is of one moment.
  claim before listener.Connection.send(_, reply) {
    last engine.begin_download returned download
      and (engine.next_piece called or reply == "OK {download.row_count}\n")
  }

  claim before send_pieces(_, download) {
    engine.begin_download.calls.size == 1
      and last engine.begin_download returned begun
      and identical(download, begun)
      and listener.Connection.send.calls.size == 1
  }

  claim if succeeds { send_pieces returned _ }

  download = engine.begin_download(title)
  connection.send("OK {download.row_count}\n")
  send_pieces(edit connection, download) catch error.Error(failure) {
    // An ERR line here could pass for a row.
    Log.line("a download was cut off: {failure}")
    fail listener.EndReason.aborted
  }
}

fn send_pieces(edit connection: listener.Connection, download: Download) {
  // Each piece of this download is sent once, in turn, and nothing else is.
  claim before engine.next_piece(rest) {
    engine.next_piece.calls.size == listener.Connection.send.calls.size
      and if engine.next_piece never called {
        identical(rest, download)
      } else {
        last engine.next_piece returned some(piece) and identical(rest, piece.rest)
      }
  }

  claim before listener.Connection.send(_, bytes) {
    engine.next_piece.calls.size == listener.Connection.send.calls.size + 1
      and last engine.next_piece returned some(piece)
      and bytes == piece.text
  }

  claim if succeeds {
    last engine.next_piece returned none and listener.Connection.send never failed
  }

  var rest = download
  while engine.next_piece(rest) is some(piece) {
    connection.send(piece.text)
    rest = piece.rest
  }
}

// The listener calls this whenever a connection ends, unless handle_connection returned normally.
pub fn send_goodbye(socket: net.Conn, reason: listener.EndReason) {
  match reason {
    :full => _ = Net.write(socket, "ERR unavailable\n")
    :too_long => _ = Net.write(socket, "ERR bad_request\n")
    :draining | :idle | :stopped(_) | :closed | :aborted => {}
  }
}
