// Crashes, power failures and full disks. A test that calls `simulate` runs many times, each with a
// different fault inside that call: a crash, a power loss, a full disk or a failed sync, at each
// write and sync in turn.
import tasks
import server/scenarios { send_sigterm, set_disk_fault, start, wait }
import ./helpers/books {
  audit, audit_rows, books, check_books, months, replace_lost_cheque, work_november, work_october,
}
import ./helpers/server {
  in_january, reconnect_all, send, send_all, send_at_once, stop_and_restart, with_server,
}

with scenarios

test "whatever fails, what terminals were told holds, and their retries leave no gap" {
  with_server(() => {
    expect send("cyd", "ISSUE r1 1.00 Acme").starts_with("OK 1001 ")
    requests = [
      ("ann", "ISSUE r1 1.00 Acme"),
      ("bob", "ISSUE r1 1.00 Acme"),
      ("cyd", "SPOILED 1001"),
    ]
    replies = simulate(() => send_at_once(requests))

    stop_and_restart(:power_loss)
    kept = audit()
    for index, reply in replies {
      if reply is "" | "ERR unavailable" { continue }
      name = requests[index].0
      ["OK", number, ..] = reply.words().list() else panic("it was refused: {reply}")
      expect kept.has(
        if name == "cyd" { "1001 voided cyd r1" } else { "{number} pending {name} r1" }
      )
    }

    for (name, request) in requests { expect send(name, request).starts_with("OK ") }
    expect audit().join(", ") is "1001 voided cyd r1, 1002 pending ann r1, 1003 pending bob r1"
      | "1001 voided cyd r1, 1002 pending bob r1, 1003 pending ann r1"
  })
}

test "whatever fails, a void's printing is saved before it's refused" {
  with_server(() => {
    expect send("ann", "ISSUE a 10.00 Acme").starts_with("OK 1001 ")
    expect send("bob", "CANCEL 1001") == "OK 1001 voided"
    reply = simulate(() => send("ann", "PRINTED 1001"))
    stop_and_restart(:power_loss)
    row = audit_rows()[0]
    expect row.fate == "voided"
    expect reply is "" | "ERR unavailable"
      or (reply == "ERR already_voided" and row.printed_by == "ann")
  })
}

test "whatever fails, what terminals were told of a note holds" {
  with_server(() => {
    send_all("ann", ["ISSUE a 5.00 Acme", "SPOILED 1001"])
    requests = [("ann", "NOTE 1001 By ann"), ("bob", "NOTE 1001 By bob"), ("cyd", "PRINTED 1001")]
    replies = simulate(() => send_at_once(requests))

    stop_and_restart(:power_loss)
    row = audit_rows()[0]
    expect row.fate == "voided"
    for index, (name, request) in requests[..2] {
      if replies[index] is "" | "ERR unavailable" { continue }
      expect row.note == "By {row.noted_by}"
      expect replies[index]
        == if row.noted_by == name { "OK 1001 noted" } else { "ERR already_noted" }
      expect send(name, request) == replies[index]
    }

    expect audit_rows() == [row]
  })
}

test "whatever fails, a close that anyone was told of holds, and so does its statement" {
  in_january(() => {
    work_october()
    october = books("2026-10")
    requests = [
      ("ann", "CANCEL 1001"),
      ("bob", "CLOSE 2026-11"),
      ("cyd", "PRINTED 1003"),
      ("auditor", "STATEMENT 2026-11"),
    ]
    replies = simulate(() => send_at_once(requests))

    stop_and_restart(:power_loss)
    if replies[1] is not "" | "ERR unavailable" {
      expect replies[1] == "OK 2026-11 closed" and months().size == 2
    }

    for (name, request) in requests[..3] { send_all(name, [request]) }
    if replies[3] is not "" | "ERR unavailable" | "ERR unknown_month" {
      // A fault may cut the download short, which its count shows.
      expect send("auditor", "STATEMENT 2026-11").starts_with(replies[3])
    }

    expect books("2026-10") == october
    check_books()
  })
}

// ## During a shutdown

test "a shutdown answers a request that has begun" {
  with_server(() => {
    set_disk_fault(:slow(1s))
    (reply, _) = tasks.all(
      () => send("ann", "ISSUE r1 1.00 Acme"),
      () => {
        wait(100ms)
        send_sigterm()
      },
    )
    expect reply.starts_with("OK 1001 ")
  })
}

test "whatever fails during a shutdown's snapshot, the register is kept" {
  with_server(() => {
    for request in ["ISSUE r1 1.00 Acme", "ISSUE r2 1.00 Acme", "CANCEL 1001"] {
      expect send("ann", request).starts_with("OK ")
    }

    simulate(() => start([]))
    reconnect_all()
    expect send("ann", "ISSUE r3 1.00 Acme").starts_with("OK 1003 ")
    expect audit() == ["1001 voided ann r1", "1002 pending ann r2", "1003 pending ann r3"]
  })
}

test "whatever fails during a shutdown's snapshot, a note is kept" {
  with_server(() => {
    replace_lost_cheque()
    download = send("auditor", "AUDIT")
    simulate(() => start([]))
    reconnect_all()
    expect send("auditor", "AUDIT") == download
  })
}

test "whatever fails during a shutdown's snapshot, the closed books are kept" {
  in_january(() => {
    work_october()
    work_november()
    before = [books("2026-10"), books("open")]
    simulate(() => start([]))
    reconnect_all()
    expect [books("2026-10"), books("open")] == before
  })
}

// ## On a full disk

test "a full disk hands out no number, and the auditor can still download" {
  with_server(() => {
    expect send("ann", "ISSUE r1 1.00 Acme").starts_with("OK 1001 ")
    set_disk_fault(:full)
    expect send("ann", "ISSUE r2 1.00 Acme") == "ERR unavailable"
    expect audit() == ["1001 pending ann r1"]

    set_disk_fault(:ok)
    wait(10s)
    expect send("bob", "ISSUE r1 1.00 Acme").starts_with("OK 1002 ")
  })
}

test "a note that the disk has no room for isn't taken" {
  with_server(() => {
    send_all("ann", ["ISSUE a 5.00 Acme", "SPOILED 1001"])
    set_disk_fault(:full)
    expect send("ann", "NOTE 1001 Jam") == "ERR unavailable"
    expect audit_rows()[0].has_no_note()

    set_disk_fault(:ok)
    wait(10s)
    expect send("bob", "NOTE 1001 Torn") == "OK 1001 noted"
  })
}

test "a close that the disk has no room for isn't made" {
  in_january(() => {
    work_october()
    open_books = books("open")
    set_disk_fault(:full)
    expect send("ann", "CLOSE 2026-11") == "ERR unavailable"
    expect months().size == 1 and books("open") == open_books
  })
}
