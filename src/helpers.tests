// Builds registers for the tests of several modules.
import time { YearMonth }
import ./cheque { Amount, Order, Report, Stamp }
import ./register { Register }

// There are few references and numbers, so that the changes often meet.
pub type Small = Int where 0 <= it <= 3

pub type Change = issue(Small, Amount) | settle(Small, Report) | note(Small, Small) | close

// Returns the register after the changes, and a whole copy from the end of each period, the open
// one included. Each period is closed as January of the year with its number.
pub fn history(changes: [Change]) -> (Register, List<Register>) {
  var register = Register(0), copies = List<Register>()
  for index, change in changes {
    stamp = Stamp { by: "ann", at: Moment.epoch() + 1m * index }
    match change {
      :issue(reference, amount) => {
        order = Order { reference: "r{reference}", payee: "Acme", amount }
        _ = register.issue(order, stamp) catch _ { continue }
      }
      :settle(number, report) => _ = register.settle(number, report, stamp) catch _ { continue }
      :note(number, text) => _ = register.note(number, "Jam {text}", stamp) catch _ { continue }
      :close => {
        copies.push(register)
        register.close(YearMonth { year: copies.size - 1, month: 1 }, stamp, :with_notes)
      }
    }
  }

  copies.push(register)
  (register, copies)
}
