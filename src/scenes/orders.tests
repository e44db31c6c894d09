// Orders, retries and reports, one request at a time.
import server/scenarios { wait }
import /src/rows { ChequeRow }
import ./helpers/books { audit_rows }
import ./helpers/server { Stop, send, stop_and_restart, with_server }

with scenarios

test "terminals share one sequence, and a refused request uses no number" {
  with_server(() => {
    expect send("ann", "ISSUE r1 12.50 Acme Ltd") == "OK 1001 Twelve dollars and fifty cents"
    expect send("bob", "ISSUE r1 1000000000.00 Acme Ltd") == "ERR amount_too_large"
    expect send("bob", "ISSUE r1 12.5 Acme Ltd") == "ERR bad_amount"
    expect send("bob", "ISSUE r1 12.50") == "ERR bad_payee"
    expect send("bob", "ISSUE r1 999999999.99 Acme Ltd")
      .starts_with("OK 1002 Nine hundred ninety-nine")
  })
}

test "the sequence carries on and a void stays void, however the server stopped" {
  with_server(() => {
    expect send("ann", "ISSUE r1 1.00 Acme") == "OK 1001 One dollar and zero cents"
    expect send("ann", "SPOILED 1001") == "OK 1001 voided"
    stop_and_restart(each(Stop.all))
    expect send("bob", "PRINTED 1001") == "ERR already_voided"
    expect send("bob", "ISSUE r1 1.00 Acme") == "OK 1002 One dollar and zero cents"
  })
}

test "a retry gets the same number, even after a restart, and uses no other" {
  with_server(() => {
    reply = send("ann", "ISSUE r1 1.00 Acme")
    stop_and_restart(each(Stop.shutdown, :power_loss))
    expect send("ann", "ISSUE r1 1.00 Acme") == reply
    expect send("ann", "ISSUE r1 2.00 Acme") == "ERR reference_reused"
    expect send("ann", "ISSUE r1 1.00 Apex") == "ERR reference_reused"
    expect send("bob", "ISSUE r1 1.00 Acme").starts_with("OK 1002 ")
    expect send("ann", "ISSUE r2 1.00 Acme").starts_with("OK 1003 ")
  })
}

test "a late retry doesn't hand out a number that's printed or void" {
  with_server(() => {
    (verb, fate) = each(("PRINTED", "printed"), ("SPOILED", "voided"), ("CANCEL", "voided"))
    expect send("ann", "ISSUE r1 1.00 Acme").starts_with("OK 1001 ")
    expect send("bob", "{verb} 1001") == "OK 1001 {fate}"
    expect send("ann", "ISSUE r1 1.00 Acme") == "ERR already_{fate}"
    expect send("ann", "ISSUE r2 1.00 Acme").starts_with("OK 1002 ")
  })
}

test "a reference with a download's mark before it is another reference" {
  with_server(() => {
    expect send("ann", "ISSUE 0017 1.00 Acme") == "OK 1001 One dollar and zero cents"
    expect send("ann", "ISSUE '0017 1.00 Acme") == "OK 1002 One dollar and zero cents"
    expect send("ann", "ISSUE 0017 1.00 Acme") == "OK 1001 One dollar and zero cents"
    expect audit_rows().map(row => row.reference) == ["'0017", "''0017"]
  })
}

test "each report gets the answer that the cheque's fate allows" {
  with_server(() => {
    (earlier, replies) = each(
      ("", ["OK 1001 printed", "OK 1001 voided", "OK 1001 voided"]),
      ("PRINTED", ["OK 1001 printed", "ERR already_printed", "OK 1001 voided"]),
      ("SPOILED", ["ERR already_voided", "OK 1001 voided", "OK 1001 voided"]),
      ("CANCEL", ["ERR already_voided", "OK 1001 voided", "OK 1001 voided"]),
    )
    (verb, reply) = each(("PRINTED", replies[0]), ("SPOILED", replies[1]), ("CANCEL", replies[2]))
    expect send("ann", "ISSUE r1 1.00 Acme").starts_with("OK 1001 ")
    if earlier != "" { expect send("ann", "{earlier} 1001").starts_with("OK 1001 ") }
    expect send("bob", "{verb} 1001") == reply
  })
}

test "a number that hasn't been issued can't be settled" {
  with_server(() => {
    expect send("ann", "ISSUE r1 1.00 Acme").starts_with("OK 1001 ")
    for number in ["1000", "1002", "0", "-1001", "", "1001 x", "9223372036854775807"] {
      expect send("ann", "CANCEL {number}") == "ERR unknown_number"
    }
  })
}

// ## A void that was printed anyway

test "a cheque that's cancelled while it prints stays void, and its trail shows the printing" {
  with_server(() => {
    expect send("ann", "ISSUE a 10.00 Acme").starts_with("OK 1001 ")
    expect send("bob", "CANCEL 1001") == "OK 1001 voided"
    cancelled = audit_rows()[0]
    expect cancelled.fate == "voided"
      and cancelled.void_reason == "cancelled"
      and cancelled.voided_by == "bob"

    wait(5m)
    expect send("ann", "PRINTED 1001") == "ERR already_voided"
    wait(5m)
    expect send("bob", "PRINTED 1001") == "ERR already_voided"
    stop_and_restart(each(Stop.all))
    row = audit_rows()[0]
    expect row.printed_by == "ann" and row.printed_at.starts_with("2027-03-01T09:05:")
    expect row == ChequeRow { ..cancelled, printed_by: row.printed_by, printed_at: row.printed_at }
    expect send("ann", "ISSUE a 10.00 Acme") == "ERR already_voided"
  })
}

test "a spoiled cheque's printing is recorded, and no later printing replaces the first" {
  with_server(() => {
    expect send("ann", "ISSUE a 10.00 Acme").starts_with("OK 1001 ")
    expect send("ann", "SPOILED 1001") == "OK 1001 voided"
    expect send("bob", "PRINTED 1001") == "ERR already_voided"
    expect send("bob", "SPOILED 1001") == "OK 1001 voided"

    expect send("ann", "ISSUE b 20.00 Bolt").starts_with("OK 1002 ")
    expect send("ann", "PRINTED 1002") == "OK 1002 printed"
    expect send("ann", "CANCEL 1002") == "OK 1002 voided"
    expect send("bob", "PRINTED 1002") == "ERR already_voided"

    trails = audit_rows()
      .map(row => "{row.fate}, {row.void_reason} by {row.voided_by}, printed by {row.printed_by}")
    expect trails
      == ["voided, spoiled by ann, printed by bob", "voided, cancelled by ann, printed by ann"]
  })
}
