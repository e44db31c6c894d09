// Handles one connection: it reads each line, carries it out, and sends the reply.
import error
import net
import server/listener
import ./engine
import ./protocol
import ./refusal { Refusal }
import ./words { in_words }

const max_line_size = 1_024

pub const options: listener.Options = listener.Options {
  idle_timeout: 1h,  // A terminal is silent while its clerk clears a paper jam.
  request_read_timeout: 30s,
  shutdown_timeout: 4s,
}

pub fn handle_connection(edit connection: listener.Connection) {
  loop {
    connection.mark_idle()  // A shutdown doesn't wait for a connection that is between requests.
    line = connection.read_line(max_line_size)
    respond(edit connection, line) catch e {
      match e {
        // The client may be speaking another protocol, so its later lines mustn't run as commands.
        Refusal(:bad_request) => return connection.send("ERR bad_request\n")
        Refusal(reason) => connection.send("ERR {reason.name}\n")
        error.Error(failure) => {
          Log.line("the register is unavailable: {failure}")
          return connection.send("ERR unavailable\n")
        }
        listener.EndReason(reason) => fail reason
      }
    }
  }
}

fn respond(edit connection: listener.Connection, line: [u8]) {
  match protocol.parse(line) {
    :issue(order) => {
      cheque = engine.execute(:issue(order))
      connection.send("OK {cheque.number} {in_words(cheque.order.amount)}\n")
    }
  }

  // The next request may have arrived already, and this reply shouldn't wait while that's saved.
  connection.flush()
}

// The listener calls this whenever a connection ends, unless handle_connection returned normally.
pub fn send_goodbye(socket: net.Conn, reason: listener.EndReason) {
  match reason {
    :full => _ = Net.write(socket, "ERR unavailable\n")
    :too_long => _ = Net.write(socket, "ERR bad_request\n")
    :draining | :idle | :stopped(_) | :closed | :aborted => {}
  }
}
