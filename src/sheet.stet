// What each download says: its headings, and the cells of each row.
import csv
import ./cheque { Cheque, Stamp }
import ./register { Listing }

// The download that a request asks for.
pub type Title = audit | months

pub type Sheet { pub readonly listing: read Listing, pub readonly title: Title }

pub fn Sheet.new(listing: Listing, title: Title) -> Sheet {
  claim identical(result.listing, listing) and result.title == title

  Sheet { listing, title }
}

const cheque_header: List<Text> = [
  "number", "fate", "amount", "payee", "reference", "issued_by", "issued_at", "printed_by",
  "printed_at", "void_reason", "voided_by", "voided_at",
]

pub fn Sheet.header(self) -> List<Text> {
  match @title {
    :audit => cheque_header
    :months => ["month", "first_number", "last_number", "closed_by", "closed_at"]
  }
}

// A spreadsheet may take a number, an amount or a month as it likes, but nothing else.
pub fn Sheet.formats(self) -> List<csv.ColumnFormat> {
  @header().map(heading => match heading {
    "number" | "amount" | "month" | "first_number" | "last_number" => :general
    else => :words
  })
}

pub fn Sheet.row_count(self) -> Size {
  match @title {
    :audit => @listing.cheques.size
    :months => @listing.closes.list.size
  }
}

pub fn Sheet.cells(self, index: Int) -> List<Text> {
  require 0 <= index < @row_count()
  claim @is_row(result, index)

  match @title {
    :audit => cells_of(@listing.cheques.at(index).value)
    :months => month_cells(@listing, index)
  }
}

fn cells_of(cheque: Cheque) -> List<Text> {
  claim is_row_of(result, cheque)

  [
    "{cheque.number}",
    cheque.fate().name,
    cheque.order.amount.text(),
    cheque.order.payee,
    cheque.order.reference,
    cheque.issued.by,
    "{cheque.issued.at}",
    cheque.printed?.by else "",
    cheque.printed.map(stamp => "{stamp.at}") else "",
    cheque.voided?.reason.name else "",
    cheque.voided?.stamp.by else "",
    cheque.voided.map(void => "{void.stamp.at}") else "",
  ]
}

fn month_cells(listing: Listing, period: Size) -> List<Text> {
  require period < listing.closes.list.size
  claim is_month_row(result, listing, period)

  close = listing.closes.list.at(period)
  first = listing.first_number + listing.issued_before(period)
  next = listing.first_number + listing.issued_before(period + 1)
  [
    "{close.month}",
    if first < next { "{first}" } else { "" },
    if first < next { "{next - 1}" } else { "" },
    close.stamp.by,
    "{close.stamp.at}",
  ]
}

// ## What an auditor reads

pub spec fn Sheet.is_row(self, cells: [Text], index: Int) -> Bool {
  match @title {
    :audit => @listing.cheques.items.get(index) is some(cheque) and is_row_of(cells, cheque.value)
    :months => is_month_row(cells, @listing, index)
  }
}

// The row names the close, and its range has just the numbers that were issued in its period.
spec fn is_month_row(cells: [Text], listing: Listing, period: Int) -> Bool {
  close = listing.closes.list.items.get(period) else return false
  cheques = listing.cheques.items
  cells.size == 5
    and cells[0] == "{close.month}"
    and shows_stamp(cells[3], cells[4], close.stamp)
    and if parsed_int(cells[1]) is some(first) and parsed_int(cells[2]) is some(last) {
      listing.first_number <= first <= last < listing.first_number + cheques.size
        and every cheque in cheques {
          (cheque.issued_in == period) == (first <= cheque.number <= last)
        }
    } else {
      cells[1] == "" and cells[2] == "" and every cheque in cheques { cheque.issued_in != period }
    }
}

spec fn is_row_of(cells: [Text], cheque: Cheque) -> Bool {
  fate = match (cheque.printed, cheque.voided) {
    (_, some(_)) => "voided"
    (some(_), none) => "printed"
    (none, none) => "pending"
  }

  cells.size == 12
    and parsed_int(cells[0]) == cheque.number
    and cells[1] == fate
    and cells[2] == fixed_point_text(cheque.order.amount.units, 2)
    and cells[3] == cheque.order.payee
    and cells[4] == cheque.order.reference
    and shows_stamp(cells[5], cells[6], cheque.issued)
    and shows_stamp(cells[7], cells[8], cheque.printed)
    and cells[9] == (cheque.voided?.reason.name else "")
    and shows_stamp(cells[10], cells[11], cheque.voided?.stamp)
}

spec fn shows_stamp(by: Str, at: Str, step: Stamp?) -> Bool {
  if step is some(stamp) { by == stamp.by and at == "{stamp.at}" } else { by == "" and at == "" }
}
