// How the register is saved in a snapshot, and loaded from one.
part of register

// A snapshot has the first number, then each close in order, and then each cheque.
pub type SavedRow = first_number(FirstNumber) | cheque(Cheque) | close(Close)

pub SavedRow is Bytes

pub Register is state_machine.InRows {
  Row = SavedRow

  fn each_row(self, save: fn(take SavedRow)) {
    save(:first_number(@first_number))
    for period in 0..@closes.list.size { save(:close(@closes.list.at(period).value)) }
    for index in 0..@cheques.size { save(:cheque(@cheques.at(index).value)) }
  }

  fn restore(edit self, row: SavedRow) {
    match row {
      :first_number(number) => self = Register(number)
      :close(close) => @closes.restore(close)
      :cheque(cheque) => {
        if cheque.number != @next_number() { panic("a snapshot's cheques are in sequence") }
        if @index_of.has(key_of(cheque)) { panic("a snapshot has one cheque for each request") }
        if not @fits_periods(cheque) { panic("a snapshot's cheques fit its periods") }
        @append(cheque)
      }
    }
  }
}
