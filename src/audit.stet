// Writes the register as CSV, for an auditor.
import csv
import ./cheque { Amount, Cheque, Fate, VoidReason }

data Row {
  number: Int,
  fate: Fate,
  amount: Amount,
  payee: Text,
  reference: Text,
  issued_by: Text,
  issued_at: Moment,
  printed_by: Text?,
  printed_at: Moment?,
  void_reason: VoidReason?,
  voided_by: Text?,
  voided_at: Moment?,
}

Row is csv.Csv

const rows_per_piece = 256

// Passes the header and then the rows to `send`, in pieces, so that they're never all in memory.
pub fn write<E>(cheques: [Frozen<Cheque>], send: fn(Str) fails E) {
  // An auditor will open this in a spreadsheet, which mustn't run a payee's name as a formula.
  var writer = csv.Writer.for_people(',', line_ending: :lf)
  writer.write_header<Row>()
  send(writer.take_text())
  for piece in cheques.chunks(rows_per_piece) {
    for cheque in piece {
      writer.write_record(row_of(cheque.value)) catch e {
        panic("a Row always fits its header: {e}")
      }
    }

    send(writer.take_text())
  }
}

fn row_of(cheque: Cheque) -> Row {
  Row {
    number: cheque.number,
    fate: cheque.fate(),
    amount: cheque.order.amount,
    payee: cheque.order.payee,
    reference: cheque.order.reference,
    issued_by: cheque.issued.by,
    issued_at: cheque.issued.at,
    printed_by: cheque.printed?.by,
    printed_at: cheque.printed?.at,
    void_reason: cheque.voided?.reason,
    voided_by: cheque.voided?.stamp.by,
    voided_at: cheque.voided?.stamp.at,
  }
}
