// Lines that aren't requests, or don't arrive whole.
import server/scenarios { close, wait, write_bytes }
import ./helpers/books { audit }
import ./helpers/server { send, with_server }

with scenarios

test "a line that isn't a request closes the connection, and the lines after it aren't run" {
  with_server(() => {
    line = each("HELLO", "ISSUE r1 1.00 {"a".repeat(2_000)}")
    reply = write_bytes("ann", "{line}\nISSUE r1 1.00 Acme\n", 1s)
    expect reply.bytes() == "ERR bad_request\n" and reply.is_closed()
    expect send("bob", "ISSUE r1 1.00 Acme") == "OK 1001 One dollar and zero cents"
  })
}

test "a request that's cut off isn't run" {
  with_server(() => {
    _ = write_bytes("ann", "ISSUE r1 1.00 Acm", 1s)
    close("ann")
    wait(1s)
    expect audit().is_empty()
  })
}
