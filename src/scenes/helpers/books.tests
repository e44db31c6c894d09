// Reads the auditor's downloads in a scene, and fills a register with some work to show in them.
import server/scenarios { wait }
import /src/rows { ChequeRow, MonthRow, audit_row, cells_in, month_row, statement_row }
import ./server { send, send_all }

// Returns the cells of each row of a download, and checks the count that came before them.
pub fn rows_in(download: Str) -> List<List<Text>> {
  (status, rest) = download.cut('\n')
  lines = cells_in(rest else panic("there's a header"))
  expect status == "OK {lines.size - 1}"
  lines[1..]
}

pub fn download_rows(request: Str) -> List<List<Text>> { rows_in(send("auditor", request)) }

pub fn audit_rows() -> List<ChequeRow> { download_rows("AUDIT").map(audit_row) }

pub fn statement_rows(period: Str) -> List<ChequeRow> {
  download_rows("STATEMENT {period}").map(statement_row)
}

pub fn month_rows() -> List<MonthRow> { download_rows("MONTHS").map(month_row) }

// Returns each row's number, fate, terminal and reference.
pub fn audit() -> List<Text> {
  audit_rows().map(row => "{row.number} {row.fate} {row.issued_by} {row.reference}")
}

// Returns each close's month, numbers and terminal.
pub fn months() -> List<Text> {
  month_rows().map(row => "{row.month},{row.first_number},{row.last_number},{row.closed_by}")
}

// Returns each row's number, its fate and what that was.
pub fn statement(period: Str) -> List<Text> {
  statement_rows(period).map(row => "{row.number} {row.fate} {row.was}")
}

pub fn totals(period: Str) -> List<Text> {
  download_rows("TOTALS {period}").map(cells => cells.join(","))
}

// Returns all that the auditor is sent about a period.
pub fn books(period: Str) -> List<Text> {
  [send("auditor", "STATEMENT {period}"), send("auditor", "TOTALS {period}")]
}

// Returns a line's count and its amount in cents.
fn figures(line: Str) -> (Int, Int) {
  [_, count, amount] = line.split(',').list() else panic("a line has three cells")
  (
    count.to_int() else panic("it's a count"),
    amount.replace(".", "").to_int() else panic("it's an amount"),
  )
}

// Checks what must hold of the books as a whole, whatever order the requests were taken in.
pub fn check_books() {
  var latest = Map<Text, ChequeRow>(), carried = (0, 0), next_number = 1001
  closes = month_rows()
  for index, period in closes.map(row => row.month) + [Text("open")] {
    first_number = next_number
    for row in statement_rows(period) {
      expect (row.was == "") == not latest.has(row.number)
      if row.was == "" {
        expect row.number == "{next_number}"
        next_number += 1
      }

      latest[row.number] = ChequeRow { ..row, was: "" }
    }

    if closes.get(index) is some(row) {
      expect "{row.first_number}-{row.last_number}"
        == if next_number == first_number { "-" } else { "{first_number}-{next_number - 1}" }
    }

    [brought, issued, printed, voided, left, _] =
      totals(period).map(line => figures(line)) else panic("there are six lines")
    expect brought == carried
    expect brought.0 + issued.0 == printed.0 + voided.0 + left.0
    expect brought.1 + issued.1 == printed.1 + voided.1 + left.1
    carried = left
  }

  expect latest.values() == audit_rows()
}

// ## Some work

pub const lost_note = "Lost in the post, replaced by 1002"

// Cancels 1001 after it was printed, replaces it with 1002, and has bob say why.
pub fn replace_lost_cheque() {
  send_all("ann", ["ISSUE a 100.00 Acme", "PRINTED 1001", "CANCEL 1001", "ISSUE b 100.00 Acme"])
  wait(5m)
  expect send("bob", "NOTE 1001 {lost_note}") == "OK 1001 noted"
}

pub fn work_october() {
  send_all("ann", [
    "ISSUE a 100.00 Acme",
    "ISSUE b 20.50 Bolt",
    "ISSUE c 3.00 Cog",
    "ISSUE d 0.25 Dyn",
    "ISSUE e 7.00 Eve",
    "PRINTED 1001",
    "SPOILED 1002",
    "PRINTED 1005",
    "CANCEL 1005",
  ])
  expect send("bob", "CLOSE 2026-10") == "OK 2026-10 closed"
}

pub fn work_november() {
  send_all("ann", ["CANCEL 1001"])
  expect send("ann", "PRINTED 1002") == "ERR already_voided"
  send_all("ann", ["PRINTED 1003", "CANCEL 1005", "ISSUE f 50.00 Fay", "PRINTED 1006"])
}
