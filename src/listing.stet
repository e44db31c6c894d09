// What each download says: its headings, and the cells of each row.
import csv
import ./cheque { Cheque, Progress, Stamp }
import ./closes { Layout, PeriodName }
import ./paged_list { PagedList }
import ./register { Register, follows, stood_alike }
import ./statement { is_listed }
import ./totals { Line, Total, sum_of, total }

// The download that a request asks for.
pub type Title = audit | months | statement(PeriodName) | totals(PeriodName)

// A listing goes through its entries in turn, and each has one row or none. A statement's entries
// are all the cheques, so that even a long one needs no list of its own.
//
// It shows the register at one moment, which claims see as `register`. It holds no cheque, since
// the library loads the register again to undo a command, and there may not be room for two. So
// each row is read from the register as it is `now`, less any steps that `progress` doesn't have.
pub type Listing {
  pub readonly register: ProofOnly<Register>,
  pub readonly title: Title,
  pub readonly period: Size,
  layout: Layout,
  close_count: Size,
  progress: PagedList<Progress>,
  totals: List<Total>,
}
  claim @register.closes.is_named(@period, @title.period_name())
  claim @layout == @register.closes.layout_of(@period)
    and @close_count == @register.closes.list.size
  claim @progress.items == @register.progress.items
  claim if @title is :totals(_) {
    @totals.size == Line.all.size and every index, sum in @totals {
      sum.count == sum_of(@register.cheques.items, @period, Line.all[index], :count)
        and sum.cents == sum_of(@register.cheques.items, @period, Line.all[index], :cents)
    }
  }

fn Title.period_name(self) -> PeriodName {
  match self {
    :audit | :months => :open
    :statement(name) | :totals(name) => name
  }
}

pub fn Listing.new(register: Register, title: Title) -> Listing {
  claim if succeeds {
    identical(result.register, register) and result.title == title
  }

  claim if succeeds and title is :statement(name) | :totals(name) {
    register.closes.is_named(result.period, name)
  }

  period = register.closes.find(title.period_name())
  totals: List<Total> = if title is :totals(_) {
    Line.all.map(line => total(register.cheques, period, line))
  } else {
    []
  }

  Listing {
    register: proof_only(register),
    title,
    period,
    layout: register.closes.layout_of(period),
    close_count: register.closes.list.size,
    progress: register.progress,
    totals,
  }
}

const header_before_notes: List<Text> = [
  "number", "fate", "amount", "payee", "reference", "issued_by", "issued_at", "printed_by",
  "printed_at", "void_reason", "voided_by", "voided_at",
]

const audit_header: List<Text> = header_before_notes + ["note", "noted_by", "noted_at"]

// How many of AUDIT's columns a statement has.
table width_of(layout: Layout) -> Size {
  :before_notes => header_before_notes.size
  :with_notes   => audit_header.size
}

pub fn Listing.header(self) -> List<Text> {
  match @title {
    :audit => audit_header
    :months => ["month", "first_number", "last_number", "closed_by", "closed_at"]
    :statement(_) => audit_header[..width_of(@layout)] + ["was"]
    :totals(_) => ["line", "count", "amount"]
  }
}

// A spreadsheet may take a number, an amount or a month as it likes, but nothing else.
pub fn Listing.formats(self) -> List<csv.ColumnFormat> {
  @header().map(heading => match heading {
    "number" | "count" | "amount" | "month" | "first_number" | "last_number" => :general
    else => :words
  })
}

pub fn Listing.entry_count(self) -> Size {
  match @title {
    :audit | :statement(_) => @progress.size
    :months => @close_count
    :totals(_) => Line.all.size
  }
}

// Returns the cheque as it stood at the listing's moment.
fn Listing.cheque(self, now: Register, index: Int) -> Frozen<Cheque> {
  require 0 <= index < @progress.size
  claim if follows(@register, now) { result.value == @register.cheques.items[index].value }

  cheque = now.cheques.at(index)
  progress = @progress.at(index)
  if cheque.progress() == progress { cheque } else { Frozen.of(cheque.rewound_to(progress)) }
}

pub fn Listing.has_row(self, now: Register, index: Int) -> Bool {
  claim if follows(@register, now) { result == @lists(index) }
  claim if result { 0 <= index < @entry_count() }

  0 <= index < @entry_count()
    and (@title is not :statement(_) or is_listed(@cheque(now, index).value, @period))
}

pub fn Listing.row_count(self, now: Register) -> Size {
  claim if follows(@register, now) { result == @rows_before(@entry_count()) }

  var count: Size = 0
  for index in 0..@entry_count() {
    invariant if follows(@register, now) { count == @rows_before(index) }

    if @has_row(now, index) { count += 1 }
  }

  count
}

pub fn Listing.cells(self, now: Register, index: Int) -> List<Text> {
  require 0 <= index < @entry_count()
  claim result.size == @header().size
  claim if follows(@register, now) { @is_row(result, index) }

  match @title {
    :audit => cells_of(@cheque(now, index).value)
    :months => @month_cells(now, index)
    :statement(_) => statement_cells(@cheque(now, index).value, @period, @layout)
    :totals(_) => total_cells(Line.all[index], @totals[index])
  }
}

fn cells_of(cheque: Cheque) -> List<Text> {
  claim is_row_of(result, cheque)

  [
    "{cheque.number}",
    cheque.fate().name,
    cheque.order.amount.text(),
    cheque.order.payee,
    cheque.order.reference,
    cheque.issued.by,
    "{cheque.issued.at}",
    cheque.printed?.by else "",
    cheque.printed.map(stamp => "{stamp.at}") else "",
    cheque.voided?.reason.name else "",
    cheque.voided?.stamp.by else "",
    cheque.voided.map(void => "{void.stamp.at}") else "",
    cheque.note?.text else "",
    cheque.note?.stamp.by else "",
    cheque.note.map(note => "{note.stamp.at}") else "",
  ]
}

fn statement_cells(cheque: Cheque, period: Size, layout: Layout) -> List<Text> {
  claim is_statement_row(result, cheque, period, layout)

  stood = cheque.as_of(period) else panic("a cheque that's listed had been issued")
  var cells = cells_of(stood)
  cells.truncate(width_of(layout))
  cells.push(cheque.fate_as_of(period - 1)?.name else "")
  cells
}

fn total_cells(line: Line, sum: Total) -> List<Text> {
  [line.name, "{sum.count}", "{sum.cents / 100}.{Int(sum.cents % 100).zero_pad(2)}"]
}

fn Listing.month_cells(self, now: Register, period: Size) -> List<Text> {
  require period < @close_count
  claim result.size == 5
  claim if follows(@register, now) { is_month_row(result, @register, period) }

  close = now.closes.list.at(period)
  first = now.first_number + now.issued_before(period, @progress.size)
  next = now.first_number + now.issued_before(period + 1, @progress.size)
  [
    "{close.month}",
    if first < next { "{first}" } else { "" },
    if first < next { "{next - 1}" } else { "" },
    close.stamp.by,
    "{close.stamp.at}",
  ]
}

// ## What an auditor reads

// True if the entry has a row.
pub spec fn Listing.lists(self, index: Int) -> Bool {
  match @title {
    :audit => 0 <= index < @register.cheques.size
    :months => 0 <= index < @register.closes.list.size
    :statement(_) =>
      @register.cheques.items.get(index) is some(cheque) and is_listed(cheque.value, @period)
    :totals(_) => 0 <= index < 6
  }
}

// How many rows the entries before `end` have. Only a statement leaves any out.
pub spec fn Listing.rows_before(self, end: Int) -> Int {
  decreases end
  claim 0 <= result <= max(end, 0)
  claim if @title is not :statement(_) and 0 <= end <= @entry_count() { result == end }

  if end <= 0 {
    0
  } else {
    @rows_before(end - 1) + if @lists(end - 1) { 1 } else { 0 }
  }
}

pub spec fn Listing.is_row(self, cells: [Text], index: Int) -> Bool {
  match @title {
    :audit => @register.cheques.items.get(index) is some(cheque) and is_row_of(cells, cheque.value)
    :months => is_month_row(cells, @register, index)
    :totals(_) =>
      Line.all.get(index) is some(line) and is_total_row(cells, @register, @period, line)
    :statement(_) => @register.cheques.items.get(index) is some(cheque)
      and is_statement_row(cells, cheque.value, @period, @register.closes.layout_of(@period))
  }
}

// The row is the cheque's as it stood at the period's end, and then its fate at the close before.
spec fn is_statement_row(cells: [Text], cheque: Cheque, period: Size, layout: Layout) -> Bool {
  stood = cheque.as_of(period) else return false
  was = cheque.as_of(period - 1)?.fate().name else ""
  match layout {
    :before_notes =>
      cells.size == 13 and is_row_before_notes(cells[..12], stood) and cells[12] == was
    :with_notes => cells.size == 16 and is_row_of(cells[..15], stood) and cells[15] == was
  }
}

spec fn is_total_row(cells: [Text], register: Register, period: Size, line: Line) -> Bool {
  cells.size == 3
    and cells[0] == line.name
    and parsed_int(cells[1]) == sum_of(register.cheques.items, period, line, :count)
    and cells[2] == fixed_point_text(sum_of(register.cheques.items, period, line, :cents), 2)
}

// The row names the close, and its range has just the numbers that were issued in its period.
spec fn is_month_row(cells: [Text], register: Register, period: Int) -> Bool {
  close = register.closes.list.items.get(period) else return false
  cheques = register.cheques.items
  cells.size == 5
    and cells[0] == "{close.month}"
    and shows_stamp(cells[3], cells[4], close.stamp)
    and if parsed_int(cells[1]) is some(first) and parsed_int(cells[2]) is some(last) {
      register.first_number <= first <= last < register.first_number + cheques.size
        and every cheque in cheques {
          (cheque.issued_in == period) == (first <= cheque.number <= last)
        }
    } else {
      cells[1] == "" and cells[2] == "" and every cheque in cheques { cheque.issued_in != period }
    }
}

spec fn is_row_of(cells: [Text], cheque: Cheque) -> Bool {
  cells.size == 15
    and is_row_before_notes(cells[..12], cheque)
    and cells[12] == (cheque.note?.text else "")
    and shows_stamp(cells[13], cells[14], cheque.note?.stamp)
}

spec fn is_row_before_notes(cells: [Text], cheque: Cheque) -> Bool {
  fate = match (cheque.printed, cheque.voided) {
    (_, some(_)) => "voided"
    (some(_), none) => "printed"
    (none, none) => "pending"
  }

  cells.size == 12
    and parsed_int(cells[0]) == cheque.number
    and cells[1] == fate
    and cells[2] == fixed_point_text(cheque.order.amount.units, 2)
    and cells[3] == cheque.order.payee
    and cells[4] == cheque.order.reference
    and shows_stamp(cells[5], cells[6], cheque.issued)
    and shows_stamp(cells[7], cells[8], cheque.printed)
    and cells[9] == (cheque.voided?.reason.name else "")
    and shows_stamp(cells[10], cells[11], cheque.voided?.stamp)
}

spec fn shows_stamp(by: Str, at: Str, step: Stamp?) -> Bool {
  if step is some(stamp) { by == stamp.by and at == "{stamp.at}" } else { by == "" and at == "" }
}

// ## A closed month never changes

// The register claims that every command leaves each closed period's cheques standing alike, and
// its close's layout as it was. Then its statement lists the same numbers with the same cells.
pub proof fn statement_stays_closed(
  earlier: [Frozen<Cheque>],
  later: [Frozen<Cheque>],
  period: Size,
  layout: Layout,
) {
  require stood_alike(earlier, later, period)

  claim every index, cheque in later {
    is_listed(cheque.value, period)
      == (index < earlier.size and is_listed(earlier[index].value, period))
  }

  claim every index, cheque in earlier {
    every cells: List<Text> {
      is_statement_row(cells, cheque.value, period, layout)
        == is_statement_row(cells, later[index].value, period, layout)
    }
  }
}
