// Writes the listing of any of the four downloads as CSV, a piece at a time.
import csv
import ./listing { Listing, Title }
import ./register { Register, follows }

// Even the longest rows then take about 20 KB, which is what the listener allows for a connection.
const rows_per_piece = 10

// Gives the text in pieces, so that it's never all in memory. `text` is all the pieces so far, and
// `rows` has the cells that they were written from. `is_one_register` is true if each was read from
// a register that follows the listing's.
pub type Download {
  pub readonly listing: Frozen<Listing>,
  pub readonly row_count: Size,
  formats: List<csv.ColumnFormat>,
  position: Size = 0,  // The header is at 0, and the listing's entries follow.
  pub readonly text: ProofOnly<List<u8>> = proof_only([]),
  pub readonly rows: ProofOnly<List<List<Text>>> = proof_only([]),
  pub readonly is_one_register: ProofOnly<Bool> = proof_only(true),
}
  claim @row_count == @listing.rows_before(@listing.entry_count())
  claim @position <= @listing.entry_count() + 1
  claim if @is_one_register { starts_listing(@rows, @listing.value, @position) }
  claim every row in @rows { row.size == @listing.header().size }
  claim csv.is_written_table(@text, @rows, ',', true)

pub fn Download.new(register: Register, title: Title) -> Download {
  claim if succeeds {
    identical(result.listing.register, register)
      and result.listing.title == title
      and result.text == []
      and result.is_one_register
  }

  listing = Listing(register, title)
  Download {
    row_count: listing.row_count(register),
    formats: listing.formats(),
    listing: Frozen.of(listing),
  }
}

// `rest` is the download once this text has been sent.
pub data Piece { text: Text, rest: Download }

pub fn Download.next_piece(self, now: Register) -> Piece? {
  spec is_one_register = @is_one_register and follows(@listing.register, now)
  claim if result is some(piece) {
    identical(piece.rest.listing, @listing)
      and piece.rest.text == @text + piece.text
      and piece.rest.is_one_register == is_one_register
  }

  // Each piece has a row or more, so the pieces come to an end.
  claim if result is some(piece) { piece.rest.rows.size > @rows.size }

  // By then a reader of CSV finds the header, and then each of the listing's rows once, in order.
  claim if result is none and is_one_register {
    @rows.size == @row_count + 1
      and starts_listing(@rows, @listing.value, @listing.entry_count() + 1)
      and reads_as(@text, @rows)
  }

  // An auditor will open this in a spreadsheet, which mustn't run a payee's name as a formula.
  var writer = csv.Writer.for_people(',', copy @formats, line_ending: :lf)
  var position = @position, row_count = 0
  spec var rows: [List<Text>] = @rows
  while position <= @listing.entry_count() and row_count < rows_per_piece {
    invariant position <= @listing.entry_count() + 1
      and if is_one_register { starts_listing(rows, @listing.value, position) }
    invariant row_count >= 0
      and rows.size == @rows.size + row_count
      and (row_count > 0 or rows == @rows)

    // The earlier pieces and this one so far are those rows, a line for each.
    invariant csv.is_written_table(@text + writer.pending_text(), rows, ',', true)

    if position == 0 or @listing.has_row(now, position - 1) {
      cells = if position == 0 { @listing.header() } else { @listing.cells(now, position - 1) }
      spec before = writer.pending_text()
      writer.write_row(cells)
      proof one_more_row(@text, before, writer, rows, cells)
      spec rows = rows + [cells]
      row_count += 1
    }

    position += 1
  }

  if row_count == 0 {
    proof csv.written_table_reads_back(@text, @rows, ',', true)
    return none
  }

  text = writer.take_text()
  rest = Download {
    ..self,
    position,
    text: proof_only(@text + text),
    rows: proof_only(rows),
    is_one_register: proof_only(is_one_register),
  }

  Piece { text, rest }
}

// ## What an auditor reads

// The text is CSV with just these cells, once the marks that stop formulas are taken off.
pub spec fn reads_as(text: [u8], rows: [List<Text>]) -> Bool {
  found = csv.table_of(text, ',')
  found.size == rows.size and every index, row in rows {
    found[index].size == row.size
      and every column, cell in row { csv.reads_back_as(found[index][column], cell, true) }
  }
}

// The rows are the header and then those of the entries before this position, with none left out.
pub spec fn starts_listing(rows: [List<Text>], listing: Listing, position: Int) -> Bool {
  if position == 0 { return rows.size == 0 }
  rows.size == 1 + listing.rows_before(position - 1)
    and rows[0] == listing.header()
    and every index in 0..position - 1 {
      if listing.lists(index) {
        rows.get(1 + listing.rows_before(index)) is some(row) and listing.is_row(row, index)
      }
    }
}

proof fn one_more_row(
  text: [u8],
  before: [u8],
  writer: csv.Writer,
  rows: [List<Text>],
  cells: List<Text>,
) {
  require writer.escapes_formulas() and writer.separator_byte() == ','
  require csv.is_written_table(text + before, rows, ',', true)
  require csv.appends_row(writer.pending_text(), before, cells, writer)

  claim csv.is_written_table(text + writer.pending_text(), rows + [cells], ',', true)

  csv.written_table_grows(
    text + writer.pending_text(),
    text + before,
    rows + [cells],
    rows.size,
    writer,
  )
}
