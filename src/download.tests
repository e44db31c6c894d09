import time { YearMonth }
import ./cheque { Amount, Dollars, Fate, NoteText, Order, Payee, Report, Stamp, VoidReason }
import ./closes { PeriodName }
import ./helpers { Change, history }
import ./listing { Title }
import ./register { FirstNumber, Register }
import ./rows { audit_row, cells_in, statement_row }

data Row {
  number: Int,
  fate: Fate,
  amount: Amount,
  payee: Text,
  reference: Text,
  issued_by: Text,
  issued_at: Moment,
  printed_by: Text?,
  printed_at: Moment?,
  void_reason: VoidReason?,
  voided_by: Text?,
  voided_at: Moment?,
  note: Text?,
  noted_by: Text?,
  noted_at: Moment?,
}

Row is csv.Csv

fn stamp(by: Str, minutes: Int) -> Stamp { Stamp { by, at: Moment.epoch() + 1m * minutes } }

fn download(register: Register, title: Title = :audit) -> Text {
  finish(Download(register, title), register)
}

fn finish(download: Download, now: Register) -> Text {
  var text = "", rest = download
  while rest.next_piece(now) is some(piece) {
    text.add(piece.text)
    rest = piece.rest
  }

  text
}

test "each number is listed with its fate, and with who did what when" {
  var register = Register(7)
  for index, payee in ["Acme", `Smith, "Bo"`, "=1+1", "Müller"] {
    order = Order { reference: "r{index}", payee, amount: 1_250.5 }
    _ = register.issue(order, stamp("ann", 1))
  }

  _ = register.settle(8, :printed, stamp("ann", 2))
  _ = register.settle(9, :voided(:spoiled), stamp("bob", 3))
  _ = register.settle(10, :printed, stamp("bob", 4))
  _ = register.settle(10, :voided(:cancelled), stamp("cyd", 5))

  // Repeats leave the first report on the record.
  _ = register.settle(8, :printed, stamp("cyd", 6))
  _ = register.settle(9, :voided(:cancelled), stamp("cyd", 7))

  _ = register.note(10, "Lost, see 11", stamp("ann", 8))
  _ = register.note(10, "Lost, see 11", stamp("bob", 9))

  expect download(register) == """
    number,fate,amount,payee,reference,issued_by,issued_at,printed_by,printed_at,void_reason,voided_by,voided_at,note,noted_by,noted_at
    7,pending,1250.50,Acme,r0,ann,1970-01-01T00:01:00.000Z,,,,,,,,
    8,printed,1250.50,"Smith, ""Bo""\",r1,ann,1970-01-01T00:01:00.000Z,ann,1970-01-01T00:02:00.000Z,,,,,,
    "9","voided","1250.50","'=1+1","r2","ann","1970-01-01T00:01:00.000Z","","","spoiled","bob","1970-01-01T00:03:00.000Z","","",""
    10,voided,1250.50,Müller,r3,ann,1970-01-01T00:01:00.000Z,bob,1970-01-01T00:04:00.000Z,cancelled,cyd,1970-01-01T00:05:00.000Z,"Lost, see 11",ann,1970-01-01T00:08:00.000Z

    """
}

test "no number is lost between two pieces" {
  count = each(0, rows_per_piece - 1, rows_per_piece, 2 * rows_per_piece + 1, 513)
  var register = Register(1)
  for index in 0..count {
    _ = register.issue(Order { reference: "r{index}", payee: "Acme", amount: 1 }, stamp("ann", 0))
  }

  numbers = csv.decode<Row>(download(register), ',').map(row => row.number)
  expect numbers == List.filled_by(count, index => index + 1)
}

test "any payee stays on its own line, and reads back" (payee: Payee, amount: Amount) {
  var register = Register(1)
  _ = register.issue(Order { reference: "r", payee, amount }, stamp("ann", 0))
  text = download(register)
  expect text.lines().size == 2

  row = copy csv.decode<Row>(text, ',', csv.RecordOptions { unescape_formulas: true })[0]
  expect row.payee == payee and row.amount == amount
}

// A plain version, in which the library takes each column's heading and format from Row.
fn plain_download(register: Register) -> Text {
  var writer = csv.Writer.for_people(',', line_ending: :lf)
  writer.write_header<Row>()
  for index in 0..register.cheques.size {
    cheque = register.cheques.at(index)
    writer.write_record(Row {
      number: cheque.number,
      fate: cheque.fate(),
      amount: cheque.order.amount,
      payee: cheque.order.payee,
      reference: cheque.order.reference,
      issued_by: cheque.issued.by,
      issued_at: cheque.issued.at,
      printed_by: cheque.printed?.by,
      printed_at: cheque.printed?.at,
      void_reason: cheque.voided?.reason,
      voided_by: cheque.voided?.stamp.by,
      voided_at: cheque.voided?.stamp.at,
      note: cheque.note?.text,
      noted_by: cheque.note?.stamp.by,
      noted_at: cheque.note?.stamp.at,
    })
  }

  writer.take_text()
}

test "any cheque is written as the plain version writes it" (
  first_number: FirstNumber,
  order: Order,
  issued: Stamp,
  reports: List<(Report, Stamp)>,
  notes: List<(NoteText, Stamp)>,
) {
  var register = Register(first_number)
  _ = register.issue(order, issued)
  for (report, reported) in reports {
    _ = register.settle(first_number, report, reported) catch _ { continue }
  }

  for (text, noted) in notes {
    _ = register.note(first_number, text, noted) catch _ { continue }
  }

  expect download(register) == plain_download(register)
}

test "a spreadsheet won't take a name, a reference or a note for a number" {
  name = each("007", "1E5", "3-4", "true")
  var register = Register(999_999_999_999)
  order = Order { reference: name, payee: name, amount: 999_999_999.99 }
  _ = register.issue(order, stamp(name, 1))
  _ = register.settle(999_999_999_999, :printed, stamp(name, 2))
  _ = register.settle(999_999_999_999, :voided(:cancelled), stamp(name, 3))
  _ = register.note(999_999_999_999, name, stamp(name, 4))
  expect download(register).count("'{name}") == 7
  expect download(register) == plain_download(register)
}

// Returns the cell that a download has for this payee.
fn cell_for(payee: Payee) -> Text {
  var register = Register(1)
  _ = register.issue(Order { reference: "r", payee, amount: 1 }, stamp("ann", 0))
  audit_row(cells_in(download(register))[1]).payee
}

// A plain version of the rules in NOTES.md, for a text with no sign where a formula could begin.
fn gets_mark(text: Str) -> Bool {
  rest = text.bytes[text.bytes.skip(0, "'")..]
  if ["true", "false"].any(word => rest.trim().equals_no_case_ascii(word)) { return true }
  if not rest.any(byte => byte.is_digit()) { return false }
  if rest.all(byte => byte.is_digit()) {
    return rest.size > 11 or (rest.size > 1 and rest[0] == '0')
  }

  text.starts_with("'") or rest.all(byte => byte.is_digit() or " Ee.,:/%$()+-".has(byte))
}

const scraps: [Str] = [
  "0", "1", "9876543210", " ", "E", "e", ".", ",", ":", "/", "%", "$", "(", ")", "1+", "1-", "'",
  "May", "x", "£", "TRUE", "false",
]

test "just the texts that NOTES.md lists get a mark" (picks: List<u8>) {
  text = picks.first_items(4).map(pick => Text(scraps[Int(pick) % scraps.size])).join("")
  payee = Payee.of(text.trim()) else return
  expect cell_for(payee) == if gets_mark(payee) { "'{payee}" } else { Text(payee) }
}

test "a sign that could begin a formula gets a mark, and a date in letters doesn't" {
  for cell in ["'=a", "'@a", "'+a", "'-a", "'＝a", "a,'=b", "a;'-b", `"'=a`, "'-5", "'+351 21"] {
    expect cell_for(cell.replace("'", "")) == cell
  }

  expect cell_for("' TRUE") == "'' TRUE" and cell_for("'0") == "'0"
  for cell in ["-£5", "a,-1", "a=b", "a, =b", "MAR12", "JAN-27", "12-Jan", "3 May", "10:30 AM"] {
    expect cell_for(cell) == cell
  }
}

fn month(text: Str) -> YearMonth { YearMonth.parse(text) else panic("it's a month") }

test "each close is listed with its period's numbers, and only its name is marked" {
  var register = Register(7)
  closes = [
    ("0000-01", 0, "ann"),
    ("2026-10", 3, "007"),
    ("2026-11", 0, "=bo"),
    ("2027-01", 1, "cyd"),
  ]
  for (name, count, by) in closes {
    for index in 0..count {
      _ = register.issue(Order { reference: "r{index}", payee: "Acme", amount: 1 }, stamp(by, 0))
    }

    register.close(month(name), stamp(by, 30_000_000), :with_notes)
  }

  _ = register.issue(Order { reference: "r", payee: "Acme", amount: 1 }, stamp("ann", 0))
  register.close(month("2026-10"), stamp("cyd", 30_000_001), :with_notes)
  expect download(register, :months) == """
    month,first_number,last_number,closed_by,closed_at
    0000-01,,,ann,2027-01-15T08:00:00.000Z
    "2026-10","7","9","'007","2027-01-15T08:00:00.000Z"
    "2026-11","","","'=bo","2027-01-15T08:00:00.000Z"
    2027-01,10,10,cyd,2027-01-15T08:00:00.000Z

    """
}

// The name that `history` closes a period under.
fn name_of(period: Int, register: Register) -> PeriodName {
  if period == register.closes.open_period() {
    :open
  } else {
    :month(YearMonth { year: period, month: 1 })
  }
}

// A plain version, which compares what AUDIT gave at a close with what it gave at the one before.
fn plain_statement(earlier: [List<Text>], now: [List<Text>]) -> List<List<Text>> {
  var rows = [now[0] + ["was"]].map(row => row)
  for index in 1..now.size {
    if earlier.get(index) != now[index] or audit_row(now[index]).fate == "pending" {
      rows.push(now[index] + [earlier.get(index).map(cells => audit_row(cells).fate) else ""])
    }
  }

  rows
}

test "a statement is what changed between two audits, and what the open one was at its close" (
  changes: List<Change>,
) {
  (register, at_closes) = history(changes)
  var earlier = List<List<Text>>()
  for period, at_close in at_closes {
    statement = download(register, :statement(name_of(period, register)))
    expect statement == download(at_close, :statement(:open))

    now = cells_in(download(at_close))
    expect cells_in(statement) == plain_statement(earlier, now)
    earlier = now
  }
}

test "no row is lost between two pieces of a statement, however far apart they are" {
  (gap, count) =
    (each(1, 2, 40), each(0, rows_per_piece - 1, rows_per_piece, 2 * rows_per_piece + 1))
  var register = Register(0)
  for number in 0..(count + 1) * gap {
    _ = register.issue(Order { reference: "r{number}", payee: "Acme", amount: 1 }, stamp("ann", 0))
    _ = register.settle(number, :printed, stamp("ann", 0))
  }

  register.close(month("1970-01"), stamp("ann", 0), :with_notes)
  numbers = List.filled_by(count, index => (index + 1) * gap - 1)
  for number in numbers {
    _ = register.settle(number, :voided(:cancelled), stamp("ann", 0))
  }

  rows = cells_in(download(register, :statement(:open)))
  expect rows[1..].map(cells => statement_row(cells).number) == numbers.map(number => "{number}")
}

test "a statement marks its cells as AUDIT does" {
  name = each("007", "=1+1", "2027-01", `a,"b"`)
  var register = Register(1)
  _ = register.issue(Order { reference: name, payee: name, amount: 1 }, stamp(name, 1))
  if each(false, true) {
    _ = register.settle(1, :voided(:spoiled), stamp(name, 2))
    _ = register.note(1, name, stamp(name, 3))
  }

  expect cells_in(download(register, :statement(:open)))
    == plain_statement([], cells_in(download(register)))
}

// A plain version, which adds up the rows of a statement.
fn plain_totals(statement: [List<Text>]) -> List<List<Text>> {
  any_was: List<Text> = ["", "pending", "printed", "voided"]
  any_fate: List<Text> = ["pending", "printed", "voided"]
  lines: List<(Text, List<Text>, List<Text>)> = [
    ("brought_forward", ["pending"], any_fate),
    ("issued", [""], any_fate),
    ("printed", ["", "pending"], ["printed"]),
    ("voided", ["", "pending"], ["voided"]),
    ("carried_forward", any_was, ["pending"]),
    ("reversed", ["printed"], ["voided"]),
  ]

  cheques = statement[1..].map(statement_row)
  var totals: List<List<Text>> = [["line", "count", "amount"]]
  for (name, earlier_fates, fates) in lines {
    rows = cheques.filter(row => earlier_fates.has(row.was) and fates.has(row.fate))
    amount = rows.sum(row => Dollars.read(row.amount) else panic("it's an amount"))
    totals.push([name, "{rows.size}", amount.text()])
  }

  totals
}

test "the totals add up their statement, and are what the open ones were at the close" (
  changes: List<Change>,
) {
  (register, at_closes) = history(changes)
  for period, at_close in at_closes {
    name = name_of(period, register)
    totals = download(register, :totals(name))
    expect totals == download(at_close, :totals(:open))
    expect cells_in(totals) == plain_totals(cells_in(download(register, :statement(name))))
  }
}

fn orders_and_fates(register: Register) -> List<Text> {
  cells_in(download(register))
    .map(audit_row)
    .map(row => "{row.number},{row.fate},{row.amount},{row.payee},{row.reference}")
}

test "notes change no fate and no total" (changes: List<Change>) {
  (register, at_closes) = history(changes)
  (unnoted, _) = history(changes.filter(change => change is not :note(_, _)))
  expect orders_and_fates(register) == orders_and_fates(unnoted)
  for period in 0..at_closes.size {
    title = Title.totals(name_of(period, register))
    expect download(register, title) == download(unnoted, title)
  }
}

test "a download shows the register as it was at the start, whatever has been taken since" (
  changes: List<Change>,
  later_changes: List<Change>,
) {
  (register, at_closes) = history(changes)
  (now, _) = history(changes + later_changes)
  var titles: List<Title> = [:audit, :months]
  for period in 0..at_closes.size {
    titles.extend([:statement(name_of(period, register)), :totals(name_of(period, register))])
  }

  for title in titles {
    expect finish(Download(register, title), now) == download(register, title)
  }
}
