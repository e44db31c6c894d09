// Lines that aren't requests, or don't arrive whole.
import server/scenarios { close, wait, write_bytes }
import ./helpers/books { audit, audit_rows }
import ./helpers/server { send, token, with_server }

with scenarios

test "a line that isn't a request closes the connection, and the lines after it aren't run" {
  with_server(() => {
    line = each("HELLO", "ISSUE r1 1.00 {"a".repeat(2_000)}")
    reply = write_bytes("ann", "{line}\nISSUE r1 1.00 Acme\n", 1s)
    expect reply.bytes() == "ERR bad_request\n" and reply.is_closed()
    expect send("bob", "ISSUE r1 1.00 Acme") == "OK 1001 One dollar and zero cents"
  })
}

test "a request is refused if it's misspelled, isn't UTF-8 or signs in again" {
  with_server(() => {
    line = each(
      concat([""]),
      concat(["issue a 1.00 Acme"]),
      concat(["AUDIT x"]),
      concat(["TERMINAL {token("ann")}"]),
      concat(["ISSUE a 1.00 ", [0xFF]]),
    )
    reply = write_bytes("ann", concat([line, "\n"]), 1s)
    expect reply.bytes() == "ERR bad_request\n" and reply.is_closed()
  })
}

test "a line may have 1,024 bytes before its ending, and no more" {
  with_server(() => {
    ending = each("\n", "\r\n")
    longest = write_bytes("ann", "ISSUE a 1.00 Acme".pad_end(1_024) + ending, 1s)
    expect longest.bytes() == "OK 1001 One dollar and zero cents\n"

    too_long = write_bytes("ann", "ISSUE b 1.00 Acme".pad_end(1_025) + ending, 1s)
    expect too_long.bytes() == "ERR bad_request\n" and too_long.is_closed()
    expect audit_rows().map(row => "{row.number} {row.payee}") == ["1001 Acme"]
  })
}

test "a request that's cut off isn't run" {
  with_server(() => {
    _ = write_bytes("ann", "ISSUE r1 1.00 Acm", 1s)
    close("ann")
    wait(1s)
    expect audit().is_empty()
  })
}
