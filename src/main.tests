// These tests run the real main on a simulated network, disk and clock.
import codec
import tasks
import server/scenarios { send_sigterm, set_disk_fault, start, wait }
import ./rows { ChequeRow, audit_row, statement_row }
import ./scenes/helpers/books {
  audit_rows, books, check_books, download_rows, lost_note, month_rows, months, replace_lost_cheque,
  rows_in, statement, statement_rows, totals, work_november, work_october,
}
import ./scenes/helpers/disk { put_back, restore }
import ./scenes/helpers/server {
  Stop, connect_twenty_desks, in_january, restart, send, send_all, set_clock, stop_and_restart,
  with_server,
}

with scenarios

// Each setting is a flag, or a variable as "NAME=value".
pub fn run_main(settings: [Text], scene: fn()) {
  scenarios.run(main, settings: settings.map(setting => setting[..]), scene)
}

// ## Closing a month

test "months close in order up to the current one, and a close can be repeated after any stop" {
  in_january(() => {
    expect send("ann", "ISSUE a 10.00 Acme").starts_with("OK 1001 ")
    download = send("auditor", "AUDIT")
    expect send("ann", "MONTHS") == "OK 0\nmonth,first_number,last_number,closed_by,closed_at"
    expect send("ann", "CLOSE 2027-02") == "ERR wrong_month"
    expect send("bob", "CLOSE 2026-10") == "OK 2026-10 closed"
    expect send("auditor", "CLOSE 2026-12") == "ERR forbidden"
    expect send("ann", "CLOSE 2026-11") == "OK 2026-11 closed"
    expect send("ann", "CLOSE 2027-01") == "OK 2027-01 closed"

    stop_and_restart(each(Stop.all))
    for month in ["2026-10", "2026-11", "2027-01"] {
      expect send("ann", "CLOSE {month}") == "OK {month} closed"
      expect send("auditor", "CLOSE {month}") == "ERR forbidden"
    }

    for month in ["0000-01", "2026-09", "2026-12", "2027-02", "9999-12"] {
      expect send("ann", "CLOSE {month}") == "ERR wrong_month"
    }

    for caller in ["ann", "auditor"] { expect send(caller, "CLOSE 2026-13") == "ERR bad_month" }
    expect months() == ["2026-10,1001,1001,bob", "2026-11,,,ann", "2027-01,,,ann"]
    expect month_rows().all(row => row.closed_at.starts_with("2027-01-07T12:00:0"))
    expect send("auditor", "AUDIT") == download
  })
}

test "the current month is the one in UTC when the close was sent, and not when it's replayed" {
  with_server(() => {
    set_clock("2026-12-31T23:59:58Z")
    expect send("ann", "CLOSE 2027-01") == "ERR wrong_month"
    wait(2s)
    stop_and_restart(:kill)
    expect months().is_empty()
    expect send("ann", "CLOSE 2026-12") == "OK 2026-12 closed"
    expect send("ann", "CLOSE 2027-01") == "OK 2027-01 closed"

    set_clock("2026-06-01T00:00:00Z")
    stop_and_restart(each(Stop.kill, :shutdown))
    expect send("ann", "CLOSE 2027-01") == "OK 2027-01 closed"
    expect send("ann", "CLOSE 2026-06") == "ERR wrong_month"
  })
}

test "a month's books stay as they were closed, and a later change shows in its own month" {
  in_january(() => {
    work_october()
    expect statement_rows("2026-10") == audit_rows().map(row => ChequeRow { ..row, was: "" })
    expect statement("2026-10").size == 5
    october = books("2026-10")
    expect october[1] == """
      OK 6
      line,count,amount
      brought_forward,0,0.00
      issued,5,130.75
      printed,1,100.00
      voided,2,27.50
      carried_forward,2,3.25
      reversed,0,0.00
      """

    work_november()
    expect statement("open") == [
      "1001 voided printed",
      "1002 voided voided",
      "1003 printed pending",
      "1004 pending pending",
      "1006 printed ",
    ]
    expect statement_rows("open")[1].printed_by == "ann"
    expect totals("open") == [
      "brought_forward,2,3.25", "issued,1,50.00", "printed,2,53.00", "voided,0,0.00",
      "carried_forward,1,0.25", "reversed,1,100.00",
    ]
    november = books("open")
    expect send("ann", "CLOSE 2026-11") == "OK 2026-11 closed"
    expect books("2026-10") == october and books("2026-11") == november

    for how in Stop.all {
      stop_and_restart(how)
      expect books("2026-10") == october and books("2026-11") == november
    }
  })
}

test "a pending cheque is carried from month to month, and its order can still be retried" {
  in_january(() => {
    work_october()
    work_november()
    send_all("ann", ["CLOSE 2026-11", "CLOSE 2026-10"])
    for month in ["2026-09", "2027-02"] { expect send("ann", "CLOSE {month}") == "ERR wrong_month" }
    for request in ["CLOSE 2026-13", "CLOSE 2026-1", "CLOSE open", "STATEMENT x", "TOTALS x"] {
      expect send("ann", request) == "ERR bad_month"
    }

    expect send("auditor", "CLOSE 2026-12") == "ERR forbidden"
    expect send("auditor", "STATEMENT 2026-12") == "ERR unknown_month"
    expect send("ann", "CLOSE 2027-01") == "OK 2027-01 closed"
    expect send("ann", "TOTALS 2026-12") == "ERR unknown_month"
    expect statement("2027-01") == ["1004 pending pending"]
    expect send("cyd", "STATEMENT 2027-01") == send("auditor", "STATEMENT 2027-01")
    expect months() == ["2026-10,1001,1005,bob", "2026-11,1006,1006,ann", "2027-01,,,ann"]
    expect send("ann", "ISSUE d 0.25 Dyn") == "OK 1004 Zero dollars and twenty-five cents"
  })
}

test "an empty month can be closed, and totals may exceed a cheque's maximum" {
  in_january(() => {
    expect months().is_empty()
    expect send("auditor", "STATEMENT open") == "{send("auditor", "AUDIT")},was"
    expect send("ann", "CLOSE 2026-11") == "OK 2026-11 closed"
    expect totals("2026-11").count(line => line.ends_with(",0,0.00")) == 6

    for reference in ["a", "b", "c"] { send_all("ann", ["ISSUE {reference} 999999999.99 Acme"]) }
    expect send("ann", "CLOSE 2026-12") == "OK 2026-12 closed"
    expect totals("2026-12").has("issued,3,2999999999.97")
    expect totals("2026-12").has("carried_forward,3,2999999999.97")

    send_all("ann", ["PRINTED 1001", "CANCEL 1001", "SPOILED 1002"])
    expect totals("open") == [
      "brought_forward,3,2999999999.97", "issued,0,0.00", "printed,0,0.00",
      "voided,2,1999999999.98", "carried_forward,1,999999999.99", "reversed,0,0.00",
    ]
  })
}

fn from_hex(lines: Str) -> List<u8> {
  codec.from_hex(lines.replace("\n", "")) else panic("it's hex")
}

// The library writes to one of two files at a time, and leaves this in the other.
fn unused_log() -> List<u8> { concat(["\n", "-".repeat(62), "\n"]) }

// The log that the last build without closes left at a clean stop, after two orders and a printing.
const log_before_closes = """
  0a0a0a0a0a0a0a0a0a0a0a0a0a0a0a0a0a0a0a0a0a0a0a0a0a0a0a0a0a0a0a0a0a0a0a0a0a0a0a0a0a0a0a0a0a
  0a31333430303131303537202332203232330a0a3138303034363536353820302052c1b81a19e903c105c585de
  4abb63766bc38f51e282ad42bf981e1d73067478640643616e6e83cc391ba95ec219e80341614441636d6519e9
  0382ad42bf981eda66067478640643616e6ee0c105c585de4abb63766bc38f51e2e083cc391ba95ec219d00741
  6244426f6c7419ea0382ad42bf981e4b7d067478640643616e6ee00a0a323138343231333439362031200a
  """

test "a register from before there were closes opens with everything in its open period" {
  in_january(() => {
    restore([unused_log(), from_hex(log_before_closes), none])

    expect download_rows("AUDIT").map(cells => cells.join(",")) == [
      "1001,printed,10.00,Acme,a,ann,2027-01-07T10:39:25.693658Z,ann,2027-01-07T10:39:25.696797Z,,,,,,",
      "1002,pending,20.00,Bolt,b,ann,2027-01-07T10:39:25.699403Z,,,,,,,,",
    ]
    expect months().is_empty()
    expect send("ann", "CLOSE 2026-12") == "OK 2026-12 closed"
    expect totals("2026-12") == [
      "brought_forward,0,0.00", "issued,2,30.00", "printed,1,10.00", "voided,0,0.00",
      "carried_forward,1,20.00", "reversed,0,0.00",
    ]
  })
}

// Issues three cheques, and reports on each some time later or leaves it pending.
fn work_at_desk(name: Str, desk: Int) {
  for index in 0..3 {
    wait(50ms * desk)
    reply = send(name, "ISSUE r{index} {desk}.0{index} Acme")
    ["OK", number, ..] = reply.words().list() else panic("it was refused: {reply}")
    for verb in ["", "PRINTED", "SPOILED", "PRINTED CANCEL", "CANCEL"][(desk + index) % 5].words() {
      expect send(name, "{verb} {number}").starts_with("OK {number} ")
    }
  }
}

// Returns each month's statement, as it was right after its close.
fn close_2026(name: Str) -> List<Text> {
  List.filled_by(12, index => {
    month = "2026-{(index + 1).zero_pad(2)}"
    expect send(name, "CLOSE {month}") == "OK {month} closed"
    send(name, "STATEMENT {month}")
  })
}

test "two terminals close a year while twenty work, and each change falls in one month" {
  in_january(() => {
    desks = connect_twenty_desks()
    set_disk_fault(:slow(20ms))
    (_, seen_by_ann, seen_by_bob) = tasks.all(
      () => tasks.map_index(desks.size, desk => work_at_desk(desks[desk], desk)),
      () => close_2026("ann"),
      () => close_2026("bob"),
    )

    statements = month_rows().map(row => send("auditor", "STATEMENT {row.month}"))
    expect statements.size == 12 and statements == seen_by_ann and statements == seen_by_bob
    expect month_rows().count(row => row.first_number != "") >= 6  // The work spans the closes.
    check_books()
  })
}

// ## Notes on voids

test "a void takes one note, which any terminal can repeat after any stop" {
  with_server(() => {
    replace_lost_cheque()
    download = send("auditor", "AUDIT")
    stop_and_restart(each(Stop.all))
    wait(5m)
    for text in ["Torn", lost_note.lower_ascii(), "{lost_note}."] {
      expect send("ann", "NOTE 1001 {text}") == "ERR already_noted"
    }

    expect send("ann", "NOTE 1001   {lost_note}  ") == "OK 1001 noted"
    expect send("ann", "CANCEL 1001") == "OK 1001 voided"
    expect send("auditor", "AUDIT") == download
  })
}

test "a refused note changes nothing, uses no number and leaves the connection open" {
  with_server(() => {
    replace_lost_cheque()
    expect send("ann", "NOTE 1002 Torn") == "ERR not_voided"
    send_all("ann", ["PRINTED 1002"])
    download = send("auditor", "AUDIT")
    expect send("ann", "NOTE 1002 Torn") == "ERR not_voided"
    for rest in ["1003 Torn", "1000 Torn", "x Torn", "x"] {
      expect send("ann", "NOTE {rest}") == "ERR unknown_number"
    }

    for rest in ["1001", "1001 ...", "1001 {"a".repeat(201)}", "1003"] {
      for caller in ["ann", "auditor"] { expect send(caller, "NOTE {rest}") == "ERR bad_note" }
    }

    for text in ["Torn", lost_note] {
      expect send("auditor", "NOTE 1001 {text}") == "ERR forbidden"
    }

    expect send("auditor", "AUDIT") == download
    expect send("ann", "ISSUE c 1.00 Cog") == "OK 1003 One dollar and zero cents"
  })
}

test "the auditor finds a note at the end of its void's row, and the same after any stop" {
  with_server(() => {
    replace_lost_cheque()
    download = send("auditor", "AUDIT")
    ["OK 2", header, void, replacement] = download.lines() else panic("there are two rows")
    expect header.ends_with(",voided_at,note,noted_by,noted_at")
    expect replacement.starts_with("1002,pending,") and replacement.ends_with("Z,,,,,,,,")

    row = audit_row(rows_in(download)[0])
    expect row.fate == "voided" and row.void_reason == "cancelled" and row.voided_by == "ann"
    expect row.noted_at.starts_with("2027-03-01T09:05:")
    expect void.ends_with(",\"{lost_note}\",bob,{row.noted_at}")
    for how in Stop.all {
      stop_and_restart(how)
      expect send("auditor", "AUDIT") == download
    }
  })
}

test "a statement has a note that's safe for a spreadsheet, and a late printing keeps it" {
  with_server(() => {
    send_all("ann", ["ISSUE a 5.00 Acme", "SPOILED 1001"])
    expect send("ann", "NOTE 1001 =1+1") == "OK 1001 noted"
    expect send("bob", "PRINTED 1001") == "ERR already_voided"

    download = send("auditor", "STATEMENT open")
    expect download.lines()[1].ends_with(",voided_at,note,noted_by,noted_at,was")
    [row] = rows_in(download).map(statement_row) else panic("there's one row")
    expect row.fate == "voided" and row.void_reason == "spoiled" and row.printed_by == "bob"
    expect row.note == "'=1+1" and row.noted_by == "ann" and row.was == ""
    expect totals("open") == [
      "brought_forward,0,0.00", "issued,1,5.00", "printed,0,0.00", "voided,1,5.00",
      "carried_forward,0,0.00", "reversed,0,0.00",
    ]
  })
}

test "a note on a closed month's void shows in its own month, and a repeat in none" {
  in_january(() => {
    work_october()
    october = books("2026-10")
    open_totals = totals("open")
    send_all("bob", ["NOTE 1005 =Lost"])
    expect statement("open")
      == ["1003 pending pending", "1004 pending pending", "1005 voided voided"]
    expect statement_rows("open")[2].note == "'=Lost" and totals("open") == open_totals

    november = books("open")
    send_all("ann", ["CLOSE 2026-11", "NOTE 1005 =Lost"])
    stop_and_restart(each(Stop.kill, :shutdown))
    expect books("2026-10") == october and books("2026-11") == november
    expect statement("open") == ["1003 pending pending", "1004 pending pending"]
    check_books()
  })
}

// What the last build without notes left after `ISSUE a 10.00 Acme`, `SPOILED 1001` and
// `CLOSE 2026-10`: at a clean stop, and at a kill. Then the statement that it gave.
const snapshot_before_notes = """
  0a0a0a0a0a0a0a0a0a0a0a0a0a0a0a0a0a0a0a0a0a0a0a0a0a0a0a0a0a0a0a0a0a0a0a0a0a0a0a0a0a0a0a0a0a
  0a31353532383130343337202332203232300a0a38313131333237323520302052c1b81a19e903c1e81c82c60d
  7fd082ad42bf981e0dab92107a640643616e6e47323032362d3130c105c588ad03de4abb63766b4d82c38f51e2
  c9ef00e083cc391ba95ec219e80341614441636d6519e9030082ad42bf981eaba692107a640643616e6e82c60d
  baa682ad42bf981eafa992107a640643616e6ec0fb4aaf000a0a323138343231333439362031200a
  """

const commands_before_notes = """
  0a323138343231333439362031200a0a313535313937333339382031352052c1b81a19e9030a0a313433383732
  3435323020333820546275696c64c60264423bde8ae00a0a33373533303832393636203338204382c60d9bea82
  ad42bf981eaba692107a640643616e6ec10d9e83cc391ba95ec219e80341614441636d650a0a32373134353632
  33383720313237204382c60d9bea82ad42bf981eafa992107a640643616e6ec236e119e903c151e2c0fb4aaf0a
  0a3232333932373630303420313830204382c60d9bea82ad42bf981e0dab92107a640643616e6ec1e81c473230
  32362d31300a
  """

const statement_before_notes = """
  OK 1
  number,fate,amount,payee,reference,issued_by,issued_at,printed_by,printed_at,void_reason,voided_by,voided_at,was
  1001,voided,10.00,Acme,a,ann,2027-01-07T12:34:47.098027Z,,,spoiled,ann,2027-01-07T12:34:47.098799Z,
  """

test "a month that was closed before there were notes keeps its statement to the byte" {
  in_january(() => {
    send_sigterm()
    if each(false, true) {
      put_back([unused_log(), from_hex(snapshot_before_notes), none])
    } else {
      put_back([from_hex(commands_before_notes), unused_log(), none])
      start(["DATA_NEW_RULES=1"])
    }

    restart()
    expect send("auditor", "STATEMENT 2026-10") == statement_before_notes
    expect audit_rows()[0].has_no_note()

    // A close that's repeated gains no columns, and a new one has them even with no note in it.
    send_all("bob", ["CLOSE 2026-10", "CLOSE 2026-11", "NOTE 1001 =Jam", "CLOSE 2026-12"])
    for how in [Stop.kill, :shutdown] {
      stop_and_restart(how)
      expect send("auditor", "STATEMENT 2026-10") == statement_before_notes
      expect send("auditor", "STATEMENT 2026-11").ends_with(",note,noted_by,noted_at,was")
      expect statement_rows("2026-12") == [ChequeRow { ..audit_rows()[0], was: "voided" }]
    }
  })
}
