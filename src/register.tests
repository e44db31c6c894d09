import ./helpers { Change, history }

fn listed(register: Register) -> List<Cheque> {
  List.filled_by(register.cheques.size, index => register.cheques.at(index).value)
}

test "the register shows how it stood at each close, and so does its snapshot" (
  changes: List<Change>,
) {
  (register, copies) = history(changes)
  for cheques in [listed(register), listed(through_snapshot(register, 7))] {
    for period, at_close in copies {
      stood = listed(at_close)
      expect cheques.filter_map(cheque => cheque.as_of(period)) == stood
      expect cheques.filter_map(cheque => cheque.fate_as_of(period)) == stood.map(was => was.fate())
    }
  }
}
