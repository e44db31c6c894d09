// Writes a sheet as CSV, for an auditor.
import csv
import ./sheet { Sheet }

// Even the longest rows then take about 20 KB, which is what the listener allows for a connection.
const rows_per_piece = 16

// Gives the text in pieces, so that it's never all in memory. `text` is all the pieces so far, and
// `rows` has the cells that they were written from.
pub type Download {
  pub readonly sheet: Sheet,
  row_count: Size = 0,
  pub readonly text: ProofOnly<List<u8>> = proof_only([]),
  pub readonly rows: ProofOnly<List<List<Text>>> = proof_only([]),
}
  claim @rows.size == @row_count and starts_sheet(@rows, @sheet)
  claim csv.is_written_table(@text, @rows, ',', true)

pub fn Download.new(sheet: Sheet) -> Download {
  claim identical(result.sheet, sheet) and result.text == []

  Download { sheet }
}

pub fn Download.next_piece(edit self) -> Text? {
  claim identical(@sheet, old @sheet)
  claim if result is some(piece) { @text == old @text + piece } else { @text == old @text }

  // Each piece has a row or more, so the pieces come to an end.
  claim if result is not none { @rows.size > old @rows.size }

  // By then a reader of CSV finds the header, and then each of the sheet's rows once, in order.
  claim if result is none {
    @rows.size == @sheet.row_count() + 1 and starts_sheet(@rows, @sheet) and reads_as(@text, @rows)
  }

  if @row_count > @sheet.row_count() {
    proof csv.written_table_reads_back(@text, @rows, ',', true)
    return none
  }

  // An auditor will open this in a spreadsheet, which mustn't run a payee's name as a formula.
  var writer = csv.Writer.for_people(',', @sheet.formats(), line_ending: :lf)
  end = min(@row_count + rows_per_piece, @sheet.row_count() + 1)
  spec var rows: [List<Text>] = @rows
  for index in @row_count..end {
    invariant rows.size == index and starts_sheet(rows, @sheet)

    // The earlier pieces and this one so far are those rows, a line for each.
    invariant csv.is_written_table(@text + writer.pending_text(), rows, ',', true)

    cells = if index == 0 { @sheet.header() } else { @sheet.cells(index - 1) }
    spec before = writer.pending_text()
    writer.write_row(cells)
    proof one_more_row(@text, before, writer, rows, cells)
    spec rows = rows + [cells]
  }

  piece = writer.take_text()
  (@row_count, @text, @rows) = (end, proof_only(@text + piece), proof_only(rows))
  piece
}

// ## What an auditor reads

// The text is CSV with just these cells, once the marks that stop formulas are taken off.
pub spec fn reads_as(text: [u8], rows: [List<Text>]) -> Bool {
  found = csv.table_of(text, ',')
  found.size == rows.size and every index, row in rows {
    found[index].size == row.size
      and every column, cell in row { csv.reads_back_as(found[index][column], cell, true) }
  }
}

// The rows are the header and then the sheet's first rows, with none left out.
pub spec fn starts_sheet(rows: [List<Text>], sheet: Sheet) -> Bool {
  rows.size <= sheet.row_count() + 1 and every index, row in rows {
    if index == 0 { row == sheet.header() } else { sheet.is_row(row, index - 1) }
  }
}

proof fn one_more_row(
  text: [u8],
  before: [u8],
  writer: csv.Writer,
  rows: [List<Text>],
  cells: List<Text>,
) {
  require writer.escapes_formulas() and writer.separator_byte() == ','
  require csv.is_written_table(text + before, rows, ',', true)
  require csv.appends_row(writer.pending_text(), before, cells, writer)

  claim csv.is_written_table(text + writer.pending_text(), rows + [cells], ',', true)

  csv.written_table_grows(
    text + writer.pending_text(),
    text + before,
    rows + [cells],
    rows.size,
    writer,
  )
}
