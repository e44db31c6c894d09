// A register that has lost what it had saved, and README.md's steps to repair it.
import server/scenarios { kill, start }
import /src/rows { ChequeRow }
import ./helpers/books { audit, audit_rows, books, months, statement }
import ./helpers/disk { back_up, damage, put_back, restore }
import ./helpers/server {
  Clerk, Stop, in_january, reconnect_all, restart, send, send_all, stop_and_restart, token,
  with_server,
}

with scenarios

test "an older copy is stopped by a terminal that has seen more, until it's restarted" {
  with_server(() => {
    expect send("ann", "ISSUE a 10.00 Acme").starts_with("OK 1001 ")
    backup = back_up()
    expect send("ann", "ISSUE b 20.00 Bolt").starts_with("OK 1002 ")
    restore(backup)

    expect send("ann", "SEEN 1002") == "ERR register_behind"
    for request in ["ISSUE c 30.00 Cog", "CANCEL 1001", "SEEN 1001"] {
      expect send("bob", request) == "ERR register_behind"
    }

    expect send("ann-again", "TERMINAL {token("ann")}") == "OK"
    expect send("ann-again", "ISSUE a 10.00 Acme") == "ERR register_behind"
    expect audit() == ["1001 pending ann a"]

    stop_and_restart(each(Stop.shutdown, :kill))
    expect send("ann", "ISSUE b 20.00 Bolt") == "OK 1002 Twenty dollars and zero cents"
    expect send("ann", "SEEN 1002") == "OK"
    expect send("bob", "ISSUE c 30.00 Cog") == "OK 1003 Thirty dollars and zero cents"
  })
}

type Event = order(Clerk) | void_latest(Clerk) | back_up | restore | crash

type Events = List<Event> where it.size <= 10

test "whichever copy is put back, terminals that say what they've seen never get a number twice" (
  events: Events,
) {
  with_server(() => {
    var backup = back_up(), backup_size = 0, register_size = 0
    var highest = Map<Text, Int>(), given_count = 0

    // The last order shows whether the server carries on whenever it safely can.
    for index, event in events + [:order(:ann)] {
      is_behind = register_size < given_count
      match event {
        :order(clerk) => {
          reply = send(clerk.name, "ISSUE r{index} 1.00 Acme")
          if is_behind {
            expect reply == "ERR register_behind"
            continue
          }

          expect reply == "OK {1001 + given_count} One dollar and zero cents"
          highest[clerk.name] = 1001 + given_count
          given_count += 1
          register_size += 1
          continue
        }
        :void_latest(clerk) => {
          number = highest.get(clerk.name) else continue
          expect send(clerk.name, "SPOILED {number}")
            == if is_behind { "ERR register_behind" } else { "OK {number} voided" }
          continue
        }
        :back_up => (backup, backup_size) = (back_up(), register_size)
        :restore => {
          restore(backup)
          register_size = backup_size
        }
        :crash => stop_and_restart(:kill)
      }

      for name, number in highest { _ = send(name, "SEEN {number}") }
    }

    expect audit().size == register_size
  })
}

// ## The repair

test "README.md's steps after a restore bring back the lost numbers and voids" {
  with_server(() => {
    expect send("ann", "ISSUE r1 1.00 Acme").starts_with("OK 1001 ")
    backup = back_up()
    reply = send("ann", "ISSUE r2 2.00 Bolt")
    for request in ["ISSUE r1 3.00 Cork", "SPOILED 1003", "CANCEL 1001"] {
      expect send("bob", request).starts_with("OK ")
    }

    kill()
    if each("older copy", "log cut short") == "older copy" {
      put_back(backup)
    } else {
      damage("Bolt", (contents, at) => contents.truncate(at))
    }

    // The server can't tell either from a register that never had the later commands.
    start(["DATA_THERE=1"])
    reconnect_all()
    expect audit() == ["1001 pending ann r1"]
    expect send("bob", "SEEN 1003") == "ERR register_behind"
    restart()

    // Ann's terminal still has its request for 1002, and nothing is known of 1003.
    expect send("ann", "ISSUE r2 2.00 Bolt") == reply
    expect send("cyd", "ISSUE lost-1003 0.00 Lost in a restore").starts_with("OK 1003 ")
    for number in [1003, 1001] {
      expect send("cyd", "CANCEL {number}") == "OK {number} voided"
    }

    expect send("ann", "SEEN 1002") == "OK" and send("bob", "SEEN 1003") == "OK"
    expect send("ann", "ISSUE r2 2.00 Bolt") == reply
    expect send("ann", "ISSUE r1 1.00 Acme") == "ERR already_voided"
    expect send("bob", "PRINTED 1003") == "ERR already_voided"
    expect send("bob", "ISSUE r2 3.00 Cork").starts_with("OK 1004 ")
  })
}

test "SEEN misses a lost note, and README.md's steps put it back" {
  with_server(() => {
    send_all("ann", ["ISSUE a 5.00 Acme", "SPOILED 1001"])
    backup = back_up()
    send_all("bob", ["NOTE 1001 =Jam"])
    noted = audit_rows()[0]
    restore(backup)
    expect send("bob", "SEEN 1001") == "OK" and audit_rows()[0].note == ""

    // The trail has the time of the repair.
    send_all("bob", ["NOTE 1001 {noted.note.trim_prefix("'")}"])
    expect ChequeRow { ..audit_rows()[0], noted_at: noted.noted_at } == noted
    expect send("bob", "NOTE 1001 =Jam") == "OK 1001 noted"
  })
}

test "SEEN misses a lost close, and README.md's steps put each change back in its month" {
  in_january(() => {
    send_all("ann", ["ISSUE a 10.00 Acme"])
    backup = back_up()
    lost: [Str] = ["PRINTED 1001", "CLOSE 2026-11", "CANCEL 1001", "CLOSE 2026-12"]
    send_all("ann", lost)
    signed_off = books("2026-11")
    restore(backup)
    expect send("ann", "SEEN 1001") == "OK" and months().is_empty()

    // The statement has the time of the repair, so only the totals are as they were.
    send_all("ann", lost)
    expect books("2026-11")[0] != signed_off[0] and books("2026-11")[1] == signed_off[1]
    expect statement("2026-11") == ["1001 printed "]
    expect statement("2026-12") == ["1001 voided printed"]
  })
}
