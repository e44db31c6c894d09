// Reads a download back into rows with named cells, for the tests of several modules.
import csv

// Returns the cells of each line, the header's included.
pub fn cells_in(text: Str) -> List<List<Text>> {
  csv.rows(text, ',') catch e { panic("it's CSV: {e}") }
}

// A row of AUDIT or of a statement. Only a statement has the column `was`.
pub data ChequeRow {
  number: Text,
  fate: Text,
  amount: Text,
  payee: Text,
  reference: Text,
  issued_by: Text,
  issued_at: Text,
  printed_by: Text,
  printed_at: Text,
  void_reason: Text,
  voided_by: Text,
  voided_at: Text,
  note: Text,
  noted_by: Text,
  noted_at: Text,
  was: Text = "",
}

pub fn audit_row(cells: [Text]) -> ChequeRow {
  [
    number,
    fate,
    amount,
    payee,
    reference,
    issued_by,
    issued_at,
    printed_by,
    printed_at,
    void_reason,
    voided_by,
    voided_at,
    note,
    noted_by,
    noted_at,
  ] = cells else panic("a row has each of AUDIT's cells, and no other")

  ChequeRow {
    number,
    fate,
    amount,
    payee,
    reference,
    issued_by,
    issued_at,
    printed_by,
    printed_at,
    void_reason,
    voided_by,
    voided_at,
    note,
    noted_by,
    noted_at,
  }
}

pub fn statement_row(cells: [Text]) -> ChequeRow {
  last = cells.size - 1
  ChequeRow { ..audit_row(cells[..last]), was: cells[last] }
}

pub fn ChequeRow.has_no_note(self) -> Bool { @note == "" and @noted_by == "" and @noted_at == "" }

pub data MonthRow {
  month: Text,
  first_number: Text,
  last_number: Text,
  closed_by: Text,
  closed_at: Text,
}

pub fn month_row(cells: [Text]) -> MonthRow {
  [month, first_number, last_number, closed_by, closed_at] =
    cells else panic("a row has each of MONTHS' cells, and no other")
  MonthRow { month, first_number, last_number, closed_by, closed_at }
}
