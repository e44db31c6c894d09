import ./cheque { Amount }

// There are few references and numbers, so that the steps often meet.
type Small = Int where 0 <= it <= 3

pub type Step = issue(Small, Amount) | settle(Small, Report) | close

// Returns the register after the steps, and a whole copy of its cheques from the end of each
// period, the open one included.
pub fn history(steps: [Step]) -> (Register, List<List<Cheque>>) {
  var register = Register(0), copies = List<List<Cheque>>()
  for index, step in steps {
    stamp = Stamp { by: "ann", at: Moment.epoch() + 1m * index }
    match step {
      :issue(reference, amount) => {
        order = Order { reference: "r{reference}", payee: "Acme", amount }
        _ = register.issue(order, stamp) catch _ { continue }
      }
      :settle(number, report) => _ = register.settle(number, report, stamp) catch _ { continue }
      :close => {
        register.close(YearMonth { year: copies.size, month: 1 }, stamp)
        copies.push(listed(register))
      }
    }
  }

  copies.push(listed(register))
  (register, copies)
}

fn listed(register: Register) -> List<Cheque> {
  List.filled_by(register.cheques.size, index => register.cheques.at(index).value)
}

test "the register shows how it stood at each close, and so does its snapshot" (steps: List<Step>) {
  (register, copies) = history(steps)
  for cheques in [listed(register), listed(through_snapshot(register, 7))] {
    for period, stood in copies {
      expect cheques.filter_map(cheque => cheque.as_of(period)) == stood
      expect cheques.filter_map(cheque => cheque.fate_as_of(period)) == stood.map(was => was.fate())
    }
  }
}
