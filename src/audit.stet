// Writes the register as CSV, for an auditor.
import csv
import ./cheque { Cheque, Stamp }
import ./register { Cheques }

const header: List<Text> = [
  "number", "fate", "amount", "payee", "reference", "issued_by", "issued_at", "printed_by",
  "printed_at", "void_reason", "voided_by", "voided_at",
]

// A spreadsheet may take the number and the amount as numbers, but nothing else.
const formats: List<csv.ColumnFormat> =
  List.filled_by(header.size, column => if column is 0 | 2 { :general } else { :words })

// Even the longest rows then take about 20 KB, which is what the listener allows for a connection.
const rows_per_piece = 16

// Gives the text in pieces, so that it's never all in memory. `text` is all the pieces so far, and
// `rows` has the cells that they were written from.
pub type Download {
  pub readonly cheques: read Cheques,
  row_count: Size = 0,
  pub readonly text: ProofOnly<List<u8>> = proof_only([]),
  pub readonly rows: ProofOnly<List<List<Text>>> = proof_only([]),
}
  claim @rows.size == @row_count and starts_register(@rows, @cheques.items)
  claim csv.is_written_table(@text, @rows, ',', true)

pub fn Download.new(cheques: Cheques) -> Download {
  claim result.cheques.items == cheques.items and result.text == []

  Download { cheques }
}

pub fn Download.next_piece(edit self) -> Text? {
  claim @cheques.items == old @cheques.items
  claim if result is some(piece) { @text == old @text + piece } else { @text == old @text }

  // Each piece has a row or more, so the pieces come to an end.
  claim if result is not none { @rows.size > old @rows.size }

  // By then a reader of CSV finds the header, and then each cheque once, in order, with its record.
  claim if result is none {
    @rows.size == @cheques.size + 1
      and starts_register(@rows, @cheques.items)
      and reads_as(@text, @rows)
  }

  if @row_count > @cheques.size {
    proof csv.written_table_reads_back(@text, @rows, ',', true)
    return none
  }

  // An auditor will open this in a spreadsheet, which mustn't run a payee's name as a formula.
  var writer = csv.Writer.for_people(',', formats, line_ending: :lf)
  end = min(@row_count + rows_per_piece, @cheques.size + 1)
  spec var rows: [List<Text>] = @rows
  for index in @row_count..end {
    invariant rows.size == index and starts_register(rows, @cheques.items)

    // The earlier pieces and this one so far are those rows, a line for each.
    invariant csv.is_written_table(@text + writer.pending_text(), rows, ',', true)

    cells = if index == 0 { header } else { cells_of(@cheques.at(index - 1).value) }
    spec before = writer.pending_text()
    writer.write_row(cells)
    proof one_more_row(@text, before, writer, rows, cells)
    spec rows = rows + [cells]
  }

  piece = writer.take_text()
  (@row_count, @text, @rows) = (end, proof_only(@text + piece), proof_only(rows))
  piece
}

fn cells_of(cheque: Cheque) -> List<Text> {
  claim is_row_of(result, cheque)

  [
    "{cheque.number}",
    cheque.fate().name,
    cheque.order.amount.text(),
    cheque.order.payee,
    cheque.order.reference,
    cheque.issued.by,
    "{cheque.issued.at}",
    cheque.printed?.by else "",
    cheque.printed.map(stamp => "{stamp.at}") else "",
    cheque.voided?.reason.name else "",
    cheque.voided?.stamp.by else "",
    cheque.voided.map(void => "{void.stamp.at}") else "",
  ]
}

// ## What an auditor reads

// The text is CSV with just these cells, once the marks that stop formulas are taken off.
pub spec fn reads_as(text: [u8], rows: [List<Text>]) -> Bool {
  found = csv.table_of(text, ',')
  found.size == rows.size and every index, row in rows {
    found[index].size == row.size
      and every column, cell in row { csv.reads_back_as(found[index][column], cell, true) }
  }
}

// The rows are the header and then the first cheques, with none left out.
pub spec fn starts_register(rows: [List<Text>], cheques: [Frozen<Cheque>]) -> Bool {
  rows.size <= cheques.size + 1 and every index, row in rows {
    if index == 0 { row == header } else { is_row_of(row, cheques[index - 1].value) }
  }
}

spec fn is_row_of(cells: [Text], cheque: Cheque) -> Bool {
  fate = match (cheque.printed, cheque.voided) {
    (_, some(_)) => "voided"
    (some(_), none) => "printed"
    (none, none) => "pending"
  }

  cells.size == 12
    and parsed_int(cells[0]) == cheque.number
    and cells[1] == fate
    and cells[2] == fixed_point_text(cheque.order.amount.units, 2)
    and cells[3] == cheque.order.payee
    and cells[4] == cheque.order.reference
    and shows_stamp(cells[5], cells[6], cheque.issued)
    and shows_stamp(cells[7], cells[8], cheque.printed)
    and cells[9] == (cheque.voided?.reason.name else "")
    and shows_stamp(cells[10], cells[11], cheque.voided?.stamp)
}

spec fn shows_stamp(by: Str, at: Str, step: Stamp?) -> Bool {
  if step is some(stamp) { by == stamp.by and at == "{stamp.at}" } else { by == "" and at == "" }
}

proof fn one_more_row(
  text: [u8],
  before: [u8],
  writer: csv.Writer,
  rows: [List<Text>],
  cells: List<Text>,
) {
  require writer.escapes_formulas() and writer.separator_byte() == ','
  require csv.is_written_table(text + before, rows, ',', true)
  require csv.appends_row(writer.pending_text(), before, cells, writer)

  claim csv.is_written_table(text + writer.pending_text(), rows + [cells], ',', true)

  csv.written_table_grows(
    text + writer.pending_text(),
    text + before,
    rows + [cells],
    rows.size,
    writer,
  )
}
