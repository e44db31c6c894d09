// The cheque register: every number that has been issued, in order.
import bytes { Bytes }
import server/state_machine
import ./cheque { Cheque, Order, Report, Stamp, accepts, keeps_trail, shows }
import ./refusal { Refusal }

// The number on the first sheet of the stock.
pub type FirstNumber = Int where 0 <= it <= 999_999_999_999

// Each cheque is Frozen, so that a copy of the whole list is cheap.
pub type Register {
  pub readonly first_number: FirstNumber,
  pub readonly cheques: List<Frozen<Cheque>> = [],
}
  // The numbers run on from the first, with no gap and no repeat.
  claim every index, cheque in @cheques { cheque.number == @first_number + index }

  // No command drops a cheque, rewrites its record or brings a void back.
  claim every method except [restore] {
    @first_number == old @first_number
      and @cheques.size >= old @cheques.size
      and every index, was in old @cheques { keeps_trail(was.value, @cheques[index].value) }
  }

pub fn Register.new(first_number: FirstNumber) -> Register { Register { first_number } }

fn Register.next_number(self) -> Int { @first_number + @cheques.size }

pub fn Register.issue(edit self, order: Order, stamp: Stamp) -> Cheque {
  claim result.number == old (@first_number + @cheques.size) and result.order == order

  cheque = Cheque(@next_number(), order, stamp)
  @cheques.push(Frozen.of(cheque))
  cheque
}

// Records what became of a cheque, and returns it.
pub fn Register.settle(edit self, number: Int, report: Report, stamp: Stamp) -> Cheque {
  spec place = number - (old @first_number)
  claim succeeds == ((old @cheques).get(place) is some(was) and accepts(was.value, report))
  claim if succeeds { result.number == number and shows(result, report) }

  // Only that cheque changes, and none does if the report is refused.
  claim if succeeds {
    @cheques.size == old @cheques.size
      and @cheques[place].value == result
      and every index, was in old @cheques { index == place or @cheques[index] == was }
  }

  claim if fails { identical(self, old self) }

  if not (@first_number <= number < @next_number()) { fail Refusal.unknown_number }
  index = number - @first_number
  cheque = @cheques[index].after(report, stamp)
  @cheques[index] = Frozen.of(cheque)
  cheque
}

// A snapshot has the first number, and then each cheque in order.
pub type SavedRow = first_number(FirstNumber) | cheque(Cheque)

pub SavedRow is Bytes

pub Register is state_machine.InRows {
  Row = SavedRow

  fn each_row(self, save: fn(take SavedRow)) {
    save(:first_number(@first_number))
    for cheque in @cheques { save(:cheque(cheque.value)) }
  }

  fn restore(edit self, row: SavedRow) {
    match row {
      :first_number(number) => self = Register(number)
      :cheque(cheque) => {
        if cheque.number != @next_number() { panic("a snapshot's cheques are in sequence") }
        @cheques.push(Frozen.of(cheque))
      }
    }
  }
}
