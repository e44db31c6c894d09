// Notes on voids.
import server/scenarios { wait }
import /src/rows { audit_row, statement_row }
import ./helpers/books {
  books, check_books, lost_note, replace_lost_cheque, rows_in, statement, statement_rows, totals,
  work_october,
}
import ./helpers/server { Stop, in_january, send, send_all, stop_and_restart, with_server }

with scenarios

test "a void takes one note, which any terminal can repeat after any stop" {
  with_server(() => {
    replace_lost_cheque()
    download = send("auditor", "AUDIT")
    stop_and_restart(each(Stop.all))
    wait(5m)
    for text in ["Torn", lost_note.lower_ascii(), "{lost_note}."] {
      expect send("ann", "NOTE 1001 {text}") == "ERR already_noted"
    }

    expect send("ann", "NOTE 1001   {lost_note}  ") == "OK 1001 noted"
    expect send("ann", "CANCEL 1001") == "OK 1001 voided"
    expect send("auditor", "AUDIT") == download
  })
}

test "a refused note changes nothing, uses no number and leaves the connection open" {
  with_server(() => {
    replace_lost_cheque()
    expect send("ann", "NOTE 1002 Torn") == "ERR not_voided"
    send_all("ann", ["PRINTED 1002"])
    download = send("auditor", "AUDIT")
    expect send("ann", "NOTE 1002 Torn") == "ERR not_voided"
    for rest in ["1003 Torn", "1000 Torn", "x Torn", "x"] {
      expect send("ann", "NOTE {rest}") == "ERR unknown_number"
    }

    for rest in ["1001", "1001 ...", "1001 {"a".repeat(201)}", "1003"] {
      for caller in ["ann", "auditor"] { expect send(caller, "NOTE {rest}") == "ERR bad_note" }
    }

    for text in ["Torn", lost_note] {
      expect send("auditor", "NOTE 1001 {text}") == "ERR forbidden"
    }

    expect send("auditor", "AUDIT") == download
    expect send("ann", "ISSUE c 1.00 Cog") == "OK 1003 One dollar and zero cents"
  })
}

test "the auditor finds a note at the end of its void's row, and the same after any stop" {
  with_server(() => {
    replace_lost_cheque()
    download = send("auditor", "AUDIT")
    ["OK 2", header, void, replacement] = download.lines() else panic("there are two rows")
    expect header.ends_with(",voided_at,note,noted_by,noted_at")
    expect replacement.starts_with("1002,pending,") and replacement.ends_with("Z,,,,,,,,")

    row = audit_row(rows_in(download)[0])
    expect row.fate == "voided" and row.void_reason == "cancelled" and row.voided_by == "ann"
    expect row.noted_at.starts_with("2027-03-01T09:05:")
    expect void.ends_with(",\"{lost_note}\",bob,{row.noted_at}")
    for how in Stop.all {
      stop_and_restart(how)
      expect send("auditor", "AUDIT") == download
    }
  })
}

test "a statement has a note that's safe for a spreadsheet, and a late printing keeps it" {
  with_server(() => {
    send_all("ann", ["ISSUE a 5.00 Acme", "SPOILED 1001"])
    expect send("ann", "NOTE 1001 =1+1") == "OK 1001 noted"
    expect send("bob", "PRINTED 1001") == "ERR already_voided"

    download = send("auditor", "STATEMENT open")
    expect download.lines()[1].ends_with(",voided_at,note,noted_by,noted_at,was")
    [row] = rows_in(download).map(statement_row) else panic("there's one row")
    expect row.fate == "voided" and row.void_reason == "spoiled" and row.printed_by == "bob"
    expect row.note == "'=1+1" and row.noted_by == "ann" and row.was == ""
    expect totals("open") == [
      "brought_forward,0,0.00", "issued,1,5.00", "printed,0,0.00", "voided,1,5.00",
      "carried_forward,0,0.00", "reversed,0,0.00",
    ]
  })
}

test "a note on a closed month's void shows in its own month, and a repeat in none" {
  in_january(() => {
    work_october()
    october = books("2026-10")
    open_totals = totals("open")
    send_all("bob", ["NOTE 1005 =Lost"])
    expect statement("open")
      == ["1003 pending pending", "1004 pending pending", "1005 voided voided"]
    expect statement_rows("open")[2].note == "'=Lost" and totals("open") == open_totals

    november = books("open")
    send_all("ann", ["CLOSE 2026-11", "NOTE 1005 =Lost"])
    stop_and_restart(each(Stop.kill, :shutdown))
    expect books("2026-10") == october and books("2026-11") == november
    expect statement("open") == ["1003 pending pending", "1004 pending pending"]
    check_books()
  })
}
