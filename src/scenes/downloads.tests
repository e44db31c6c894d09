// What an auditor downloads.
import server/scenarios { set_disk_fault, wait, write_bytes, write_bytes_until }
import ./helpers/books { audit, audit_rows, statement_rows }
import ./helpers/server { Stop, in_january, send, send_all, stop_and_restart, with_server }

with scenarios

test "the auditor gets every number with its fate, and the same after a restart" {
  with_server(() => {
    expect audit().is_empty()
    for index in 0..4 { _ = send("ann", "ISSUE r{index} 1.00 Acme") }
    for report in ["PRINTED 1001", "SPOILED 1002", "PRINTED 1004", "CANCEL 1004"] {
      _ = send("bob", report)
    }

    expect audit()
      == ["1001 printed ann r0", "1002 voided ann r1", "1003 pending ann r2", "1004 voided ann r3"]
    download = send("auditor", "AUDIT")
    expect download.contains(",ann,2027-03-01T09:00:")

    stop_and_restart(each(Stop.shutdown, :power_loss))
    expect send(each("auditor", "cyd"), "AUDIT") == download
  })
}

test "a date in letters, a long amount and an accent are downloaded just as they were sent" {
  in_january(() => {
    send_all("ann", ["ISSUE MAR12 123456789.12 Müller", "ISSUE 0017 1.00 Acme", "SPOILED 1001"])
    send_all("ann", ["NOTE 1001 3 May", "CLOSE 2026-12"])
    request = each("AUDIT", "STATEMENT 2026-12")
    download = send("auditor", request)
    expect download.lines()[2].starts_with("1001,voided,123456789.12,Müller,MAR12,ann,")

    rows = if request == "AUDIT" { audit_rows() } else { statement_rows("2026-12") }
    expect rows[0].note == "3 May" and rows[1].reference == "'0017"
  })
}

// ## A download that's under way

// Their rows come to more than the 64 KB that a connection holds unread.
const long_download_size = 160

fn issue_long_download() {
  orders = List.filled_by(long_download_size, index => "ISSUE r{index} 1.00 A{"\"".repeat(199)}")
  _ = write_bytes("ann", "{orders.join("\n")}\n", 10s)
}

// The auditor asks for a download, and reads none of it until `meanwhile` has ended.
fn paused_download(request: Str, meanwhile: fn()) -> Text {
  expect write_bytes_until("auditor", "{request}\n", 0s, _ => true).bytes().is_empty()
  wait(1s)
  meanwhile()
  write_bytes("auditor", "", 1m).bytes().utf8_lossy().trim_end()
}

test "a download shows one moment, whatever is changed meanwhile and whatever the disk does" {
  in_january(() => {
    issue_long_download()
    send_all("ann", ["SPOILED 1158", "CLOSE 2026-10", "PRINTED 1159"])
    request = each("AUDIT", "STATEMENT open", "STATEMENT 2026-10")
    before = send("auditor", request)
    fault = each(scenarios.DiskFault.ok, :full, :error)
    download = paused_download(request, () => {
      send_all("ann", ["NOTE 1158 Jam", "CANCEL 1159", "CLOSE 2026-11", "PRINTED 1160"])
      send_all("ann", ["ISSUE a 1.00 Acme"])
      if fault is not :ok {
        set_disk_fault(fault)
        expect send("bob", "ISSUE b 1.00 Bolt") == "ERR unavailable"
      }
    })

    expect download == before
  })
}
