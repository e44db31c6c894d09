// Closing a month, and the statement and totals that it leaves.
import tasks
import server/scenarios { set_disk_fault, wait }
import /src/rows { ChequeRow }
import ./helpers/books {
  audit_rows, books, check_books, month_rows, months, statement, statement_rows, totals,
  work_november, work_october,
}
import ./helpers/server {
  Stop, connect_twenty_desks, in_january, send, send_all, set_clock, stop_and_restart, with_server,
}

with scenarios

test "months close in order up to the current one, and a close can be repeated after any stop" {
  in_january(() => {
    expect send("ann", "ISSUE a 10.00 Acme").starts_with("OK 1001 ")
    download = send("auditor", "AUDIT")
    expect send("ann", "MONTHS") == "OK 0\nmonth,first_number,last_number,closed_by,closed_at"
    expect send("ann", "CLOSE 2027-02") == "ERR wrong_month"
    expect send("bob", "CLOSE 2026-10") == "OK 2026-10 closed"
    expect send("auditor", "CLOSE 2026-12") == "ERR forbidden"
    expect send("ann", "CLOSE 2026-11") == "OK 2026-11 closed"
    expect send("ann", "CLOSE 2027-01") == "OK 2027-01 closed"

    stop_and_restart(each(Stop.all))
    for month in ["2026-10", "2026-11", "2027-01"] {
      expect send("ann", "CLOSE {month}") == "OK {month} closed"
      expect send("auditor", "CLOSE {month}") == "ERR forbidden"
    }

    for month in ["0000-01", "2026-09", "2026-12", "2027-02", "9999-12"] {
      expect send("ann", "CLOSE {month}") == "ERR wrong_month"
    }

    for caller in ["ann", "auditor"] { expect send(caller, "CLOSE 2026-13") == "ERR bad_month" }
    expect months() == ["2026-10,1001,1001,bob", "2026-11,,,ann", "2027-01,,,ann"]
    expect month_rows().all(row => row.closed_at.starts_with("2027-01-07T12:00:0"))
    expect send("auditor", "AUDIT") == download
  })
}

test "the current month is the one in UTC when the close was sent, and not when it's replayed" {
  with_server(() => {
    set_clock("2026-12-31T23:59:58Z")
    expect send("ann", "CLOSE 2027-01") == "ERR wrong_month"
    wait(2s)
    stop_and_restart(:kill)
    expect months().is_empty()
    expect send("ann", "CLOSE 2026-12") == "OK 2026-12 closed"
    expect send("ann", "CLOSE 2027-01") == "OK 2027-01 closed"

    set_clock("2026-06-01T00:00:00Z")
    stop_and_restart(each(Stop.kill, :shutdown))
    expect send("ann", "CLOSE 2027-01") == "OK 2027-01 closed"
    expect send("ann", "CLOSE 2026-06") == "ERR wrong_month"
  })
}

test "a month's books stay as they were closed, and a later change shows in its own month" {
  in_january(() => {
    work_october()
    expect statement_rows("2026-10") == audit_rows().map(row => ChequeRow { ..row, was: "" })
    expect statement("2026-10").size == 5
    october = books("2026-10")
    expect october[1] == """
      OK 6
      line,count,amount
      brought_forward,0,0.00
      issued,5,130.75
      printed,1,100.00
      voided,2,27.50
      carried_forward,2,3.25
      reversed,0,0.00
      """

    work_november()
    expect statement("open") == [
      "1001 voided printed",
      "1002 voided voided",
      "1003 printed pending",
      "1004 pending pending",
      "1006 printed ",
    ]
    expect statement_rows("open")[1].printed_by == "ann"
    expect totals("open") == [
      "brought_forward,2,3.25", "issued,1,50.00", "printed,2,53.00", "voided,0,0.00",
      "carried_forward,1,0.25", "reversed,1,100.00",
    ]
    november = books("open")
    expect send("ann", "CLOSE 2026-11") == "OK 2026-11 closed"
    expect books("2026-10") == october and books("2026-11") == november

    for how in Stop.all {
      stop_and_restart(how)
      expect books("2026-10") == october and books("2026-11") == november
    }
  })
}

test "a pending cheque is carried from month to month, and its order can still be retried" {
  in_january(() => {
    work_october()
    work_november()
    send_all("ann", ["CLOSE 2026-11", "CLOSE 2026-10"])
    for month in ["2026-09", "2027-02"] { expect send("ann", "CLOSE {month}") == "ERR wrong_month" }
    for request in ["CLOSE 2026-13", "CLOSE 2026-1", "CLOSE open", "STATEMENT x", "TOTALS x"] {
      expect send("ann", request) == "ERR bad_month"
    }

    expect send("auditor", "CLOSE 2026-12") == "ERR forbidden"
    expect send("auditor", "STATEMENT 2026-12") == "ERR unknown_month"
    expect send("ann", "CLOSE 2027-01") == "OK 2027-01 closed"
    expect send("ann", "TOTALS 2026-12") == "ERR unknown_month"
    expect statement("2027-01") == ["1004 pending pending"]
    expect send("cyd", "STATEMENT 2027-01") == send("auditor", "STATEMENT 2027-01")
    expect months() == ["2026-10,1001,1005,bob", "2026-11,1006,1006,ann", "2027-01,,,ann"]
    expect send("ann", "ISSUE d 0.25 Dyn") == "OK 1004 Zero dollars and twenty-five cents"
  })
}

test "an empty month can be closed, and totals may exceed a cheque's maximum" {
  in_january(() => {
    expect months().is_empty()
    expect send("auditor", "STATEMENT open") == "{send("auditor", "AUDIT")},was"
    expect send("ann", "CLOSE 2026-11") == "OK 2026-11 closed"
    expect totals("2026-11").count(line => line.ends_with(",0,0.00")) == 6

    for reference in ["a", "b", "c"] { send_all("ann", ["ISSUE {reference} 999999999.99 Acme"]) }
    expect send("ann", "CLOSE 2026-12") == "OK 2026-12 closed"
    expect totals("2026-12").has("issued,3,2999999999.97")
    expect totals("2026-12").has("carried_forward,3,2999999999.97")

    send_all("ann", ["PRINTED 1001", "CANCEL 1001", "SPOILED 1002"])
    expect totals("open") == [
      "brought_forward,3,2999999999.97", "issued,0,0.00", "printed,0,0.00",
      "voided,2,1999999999.98", "carried_forward,1,999999999.99", "reversed,0,0.00",
    ]
  })
}

// Issues three cheques, and reports on each some time later or leaves it pending.
fn work_at_desk(name: Str, desk: Int) {
  for index in 0..3 {
    wait(50ms * desk)
    reply = send(name, "ISSUE r{index} {desk}.0{index} Acme")
    ["OK", number, ..] = reply.words().list() else panic("it was refused: {reply}")
    for verb in ["", "PRINTED", "SPOILED", "PRINTED CANCEL", "CANCEL"][(desk + index) % 5].words() {
      expect send(name, "{verb} {number}").starts_with("OK {number} ")
    }
  }
}

// Returns each month's statement, as it was right after its close.
fn close_2026(name: Str) -> List<Text> {
  List.filled_by(12, index => {
    month = "2026-{(index + 1).zero_pad(2)}"
    expect send(name, "CLOSE {month}") == "OK {month} closed"
    send(name, "STATEMENT {month}")
  })
}

test "two terminals close a year while twenty work, and each change falls in one month" {
  in_january(() => {
    desks = connect_twenty_desks()
    set_disk_fault(:slow(20ms))
    (_, seen_by_ann, seen_by_bob) = tasks.all(
      () => tasks.map_index(desks.size, desk => work_at_desk(desks[desk], desk)),
      () => close_2026("ann"),
      () => close_2026("bob"),
    )

    statements = month_rows().map(row => send("auditor", "STATEMENT {row.month}"))
    expect statements.size == 12 and statements == seen_by_ann and statements == seen_by_bob
    expect month_rows().count(row => row.first_number != "") >= 6  // The work spans the closes.
    check_books()
  })
}
