// Why a snapshot loses nothing. Only the prover and the tests use this.
part of register

// Loading a snapshot's rows gives the same register, whatever first number the server was given.
pub fn through_snapshot(register: Register, given: FirstNumber) -> Register {
  claim result.first_number == register.first_number
    and result.closes.list.items == register.closes.list.items
    and result.cheques.items == register.cheques.items

  claim never panics

  var loaded = Register(given)
  spec var row_count = 0
  spec close_count = register.closes.list.size
  register.each_row(row => {
    // The first row sets the first number, and each later one adds the next close or cheque.
    invariant row_count == 0
      or (loaded.first_number == register.first_number
        and loaded.closes.list.items
          == register.closes.list.items[..min(row_count - 1, close_count)]
        and loaded.cheques.items == register.cheques.items[..max(row_count - 1 - close_count, 0)])

    // A cheque's row comes after every close, and is the next one of the register's.
    prove if row is :cheque(cheque) {
      close_count < row_count <= close_count + register.cheques.size
        and cheque == register.cheques.items[row_count - 1 - close_count].value
    }

    prove if row is :cheque(_) {
      loaded.first_number == register.first_number
        and loaded.closes.list.size == close_count
        and loaded.cheques.size == row_count - 1 - close_count
        and loaded.cheques.items == register.cheques.items[..loaded.cheques.size]
    }

    prove if row is :cheque(cheque) { loaded.can_take(cheque) } by {
      next_can_be_taken(register, loaded)
    }

    loaded.restore(row)
    spec row_count += 1
  })

  loaded
}

proof fn next_can_be_taken(whole: Register, part: Register) {
  require part.first_number == whole.first_number
    and part.closes.list.size == whole.closes.list.size
    and part.cheques.size < whole.cheques.size
    and part.cheques.items == whole.cheques.items[..part.cheques.size]

  claim part.can_take(whole.cheques.items[part.cheques.size].value)
}
