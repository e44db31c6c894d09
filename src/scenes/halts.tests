// SEEN, and the halt of a register that's behind its terminals.
import tasks
import server/scenarios { checkpoint, close, kill, set_disk_fault, start, wait }
import ./helpers/books { audit, audit_rows, months, statement, totals }
import ./helpers/server {
  Clerk, in_january, reconnect_all, restart, send, send_all, send_at_once, send_staggered, token,
  with_server,
}

with scenarios

test "a SEEN of a number that the register has, or could never have given, stops nothing" {
  with_server(() => {
    expect send("ann", "ISSUE a 10.00 Acme").starts_with("OK 1001 ")
    (verb, fate) = each(("", ""), ("SPOILED", "voided"), ("PRINTED", "printed"))
    if verb != "" { expect send("ann", "{verb} 1001") == "OK 1001 {fate}" }
    download = send("auditor", "AUDIT")

    for number in ["1001", "{"0".repeat(30)}1001"] { expect send("bob", "SEEN {number}") == "OK" }
    for number in ["1000", "0", "x", "", "-1002", "+1002", "1002 x", "1002.0"] {
      expect send("bob", "SEEN {number}") == "ERR unknown_number"
    }

    for number in [1000, 1001, 5000] { expect send("auditor", "SEEN {number}") == "ERR forbidden" }
    expect send("auditor", "AUDIT") == download
    expect send("ann", "ISSUE b 20.00 Bolt").starts_with("OK 1002 ")
  })
}

test "a SEEN of any number above the last is logged, and halts even an empty register" {
  with_server(() => {
    number = each("1001", "9223372036854775807", "9223372036854775808", "9".repeat(60))
    since = checkpoint()
    for name in ["ann", "bob"] {
      expect send(name, "SEEN {number}") == "ERR register_behind"
      expect since.was_logged("terminal {name} has seen {number}, and the next number is 1001")
    }

    expect send("cyd", "ISSUE a 10.00 Acme") == "ERR register_behind"
    expect audit().is_empty()
  })
}

test "a halt refuses every well-formed request from a terminal, even on a bad disk" {
  with_server(() => {
    expect send("ann", "ISSUE a 10.00 Acme").starts_with("OK 1001 ")
    download = send("auditor", "AUDIT")
    fault = each(scenarios.DiskFault.ok, :full)
    set_disk_fault(fault, optional: true)
    if fault is :full {
      expect send("cyd", "ISSUE b 20.00 Bolt") == "ERR unavailable"
    }

    expect send("ann", "SEEN 1002") == "ERR register_behind"
    set_disk_fault(:ok)
    wait(1m)

    for verb in ["PRINTED", "SPOILED", "CANCEL", "SEEN"] {
      for number in [1000, 1001, 1002] {
        expect send("bob", "{verb} {number}") == "ERR register_behind"
      }

      expect send("bob", "{verb} x") == "ERR unknown_number"
      expect send("auditor", "{verb} 1001") == "ERR forbidden"
    }

    expect send("ann", "ISSUE a 20.00 Bolt") == "ERR register_behind"
    expect send("ann", "ISSUE b 20 Bolt") == "ERR bad_amount"
    expect send(each("auditor", "bob"), "AUDIT") == download
  })
}

test "a halt refuses a note" {
  with_server(() => {
    send_all("ann", ["ISSUE a 5.00 Acme", "SPOILED 1001"])
    download = send("auditor", "AUDIT")
    expect send("ann", "SEEN 1002") == "ERR register_behind"
    expect send("bob", "NOTE 1001 Jam") == "ERR register_behind"
    expect send("bob", "NOTE 1001") == "ERR bad_note"

    restart()
    expect send("auditor", "AUDIT") == download and download.ends_with("Z,,,")
    expect send("bob", "NOTE 1001 Jam") == "OK 1001 noted"
  })
}

test "a halt refuses a close, even a repeated one" {
  in_january(() => {
    expect send("ann", "ISSUE a 10.00 Acme").starts_with("OK 1001 ")
    expect send("ann", "CLOSE 2026-11") == "OK 2026-11 closed"
    expect send("ann", "SEEN 1002") == "ERR register_behind"
    for month in ["2026-12", "2026-11"] {
      expect send("bob", "CLOSE {month}") == "ERR register_behind"
    }

    expect send("bob", "CLOSE x") == "ERR bad_month"
    expect months() == ["2026-11,1001,1001,ann"]
    expect statement("2026-11") == ["1001 pending "]
    expect totals("2026-11")[1] == "issued,1,10.00"

    restart()
    expect send("bob", "CLOSE 2026-12") == "OK 2026-12 closed"
  })
}

test "an order and a SEEN of the number that it would get are both refused, or neither is" {
  with_server(() => {
    requests = [("ann", "ISSUE r1 1.00 Acme"), ("bob", "SEEN 1001"), ("cyd", "CANCEL 7")]
    replies = simulate(only: [], () => send_at_once(requests))
    expect (replies[0], replies[1]) is ("OK 1001 One dollar and zero cents", "OK")
      | ("ERR register_behind", "ERR register_behind")
  })
}

test "an order that arrives while a SEEN waits for the disk doesn't get ahead of it" {
  with_server(() => {
    (seen, verdict, order_reply) = each(
      (1001, "OK", "OK 1002 One dollar and zero cents"),
      (1002, "ERR register_behind", "ERR register_behind"),
    )
    set_disk_fault(:slow(1s))
    order = "ISSUE r1 1.00 Acme"
    replies = send_staggered([("ann", order), ("bob", "SEEN {seen}"), ("cyd", order)], 100ms)

    expect replies[0].starts_with("OK 1001 ")
      and replies[1] == verdict
      and replies[2] == order_reply
  })
}

// ## While the register can't be read

// The register ends at 1002, and can't be read, since bob's report is waiting for the disk.
fn fail_syncs_after_two_orders() {
  send_all("bob", ["ISSUE a 1.00 A", "ISSUE b 1.00 B"])
  set_disk_fault(:error)
  expect send("bob", "PRINTED 1001") == "ERR unavailable"
}

fn mend_disk() {
  set_disk_fault(:ok)
  wait(1m)
  reconnect_all()
}

// Sends one request on a new connection, and hangs up.
fn call_once(clerk: Clerk, request: Str) -> Text {
  expect send("visit", "TERMINAL {token(clerk.name)}") == "OK"
  reply = send("visit", request)
  close("visit")
  reply
}

test "a SEEN that can't be answered still halts the register, until it's restarted" {
  with_server(() => {
    since = checkpoint()
    fail_syncs_after_two_orders()
    expect send("ann", "SEEN 1003") == "ERR unavailable"

    mend_disk()
    expect send("bob", "ISSUE c 9.00 Zed") == "ERR register_behind"
    expect since.was_logged("terminal ann has seen 1003, and the next number is 1003")
    expect audit().size == 2

    restart()
    expect send("bob", "ISSUE c 9.00 Zed") == "OK 1003 Nine dollars and zero cents"
  })
}

test "a SEEN that's repeated while it can't be answered is logged once" {
  with_server(() => {
    since = checkpoint()
    fail_syncs_after_two_orders()
    for _ in 0..2 { expect call_once(:ann, "SEEN 1003") == "ERR unavailable" }
    expect call_once(:bob, "ISSUE c 9.00 Zed") == "ERR unavailable"

    mend_disk()
    expect send("bob", "ISSUE c 9.00 Zed") == "ERR register_behind"
    expect since.log_lines().count(line => line.contains("terminal ann has seen 1003")) == 1
    expect audit().size == 2
  })
}

test "an unanswered SEEN that isn't above the last, or an auditor's SEEN, holds nothing up" {
  with_server(() => {
    (name, number, reply) = each(
      ("ann", 1002, "ERR unavailable"),
      ("ann", 1000, "ERR unavailable"),
      ("auditor", 1003, "ERR forbidden"),
    )
    fail_syncs_after_two_orders()
    expect send(name, "SEEN {number}") == reply

    mend_disk()
    expect send("bob", "ISSUE c 9.00 Zed") == "OK 1003 Nine dollars and zero cents"
  })
}

test "an order that's sent as soon as the disk is back gets its answer, whatever was seen" {
  with_server(() => {
    (number, reply) =
      each((1002, "OK 1003 Nine dollars and zero cents"), (1003, "ERR register_behind"))
    fail_syncs_after_two_orders()
    expect send("ann", "SEEN {number}") == "ERR unavailable"
    wait(200ms * each(0..5))
    set_disk_fault(:ok)
    expect send("cyd", "ISSUE c 9.00 Zed") == reply
  })
}

test "orders that are waiting behind a SEEN don't take its number, whenever the disk comes back" {
  with_server(() => {
    fail_syncs_after_two_orders()
    reconnect_all()
    mended_after = 100ms * each(0..6)
    requests = [("ann", "SEEN 1003"), ("bob", "ISSUE c 9.00 Zed"), ("cyd", "ISSUE c 9.00 Zed")]
    _ = tasks.all(
      () => send_staggered(requests, 150ms),
      () => {
        wait(mended_after)
        set_disk_fault(:ok)
      },
    )

    mend_disk()
    expect send("cyd", "ISSUE c 9.00 Zed") == "ERR register_behind" and audit().size == 2
  })
}

type DiskState = working | failing | full

type ChangeKind = order | report | note | close

// `seen` is of the number that's this far past any which the register could have.
type BadDay = disk(DiskState) | change(Clerk, ChangeKind) | seen(Clerk, Lead?) | crash

type Lead = Int where 0 <= it <= 2

type BadDays = List<BadDay> where it.size <= 8

test "whatever the disk does, a SEEN above the last stops all later changes, and no other does" (
  events: BadDays,
) {
  with_server(() => {
    send_all("ann", ["ISSUE a 1.00 Acme", "SPOILED 1001"])
    set_disk_fault(:error)
    expect send("bob", "CANCEL 1001") == "ERR unavailable"

    var since = checkpoint(), disk = DiskState.failing, unissued = 1002
    var warnings = List<Text>(), stopped_orders = List<Text>()
    for index, event in events + [:disk(:working), :change(:bob, :order)] {
      match event {
        :disk(state) => {
          disk = state
          match state {
            :working => set_disk_fault(:ok)
            :failing => set_disk_fault(:error, optional: true)
            :full => set_disk_fault(:full, optional: true)
          }

          wait(10s)
        }
        :seen(clerk, lead) => {
          number = lead.map(past => unissued + past) else 1001
          if lead is not none { warnings.push("terminal {clerk.name} has seen {number},") }
          reply = call_once(clerk, "SEEN {number}")
          if disk is not :working and reply == "ERR unavailable" { continue }
          expect reply == if warnings.is_empty() { "OK" } else { "ERR register_behind" }
        }
        :change(clerk, change) => {
          reply = call_once(clerk, match change {
            :order => "ISSUE r{index} 1.00 Acme"
            :report => "CANCEL 1001"
            :note => "NOTE 1001 Jam"
            :close => "CLOSE 2026-12"
          })

          if change is :order {
            if warnings.is_empty() { unissued += 1 } else { stopped_orders.push("r{index}") }
          }

          if disk is not :working and reply == "ERR unavailable" { continue }
          expect if warnings.is_empty() {
            reply.starts_with("OK ")
          } else {
            reply == "ERR register_behind" and warnings.all(line => since.was_logged(line))
          }
        }
        :crash => {
          kill()
          set_disk_fault(:ok)
          start([])
          (since, disk, warnings) = (checkpoint(), :working, [])
        }
      }
    }

    // An order that got ERR unavailable may have been saved, unless it should have been stopped.
    reconnect_all()
    expect not audit_rows().any(row => stopped_orders.has(row.reference))
  })
}
