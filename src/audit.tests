import ./cheque { Order, Payee, Stamp }
import ./register { Register }

fn stamp(by: Str, minutes: Int) -> Stamp { Stamp { by, at: Moment.epoch() + 1m * minutes } }

fn download(register: Register) -> Text {
  var text = ""
  write(register.cheques, piece => text.add(piece))
  text
}

test "each number is listed with its fate, and with who did what when" {
  var register = Register(7)
  for index, payee in ["Acme", `Smith, "Bo"`, "=1+1", "Müller"] {
    order = Order { reference: "r{index}", payee, amount: 1_250.5 }
    _ = register.issue(order, stamp("ann", 1))
  }

  _ = register.settle(8, :printed, stamp("ann", 2))
  _ = register.settle(9, :voided(:spoiled), stamp("bob", 3))
  _ = register.settle(10, :printed, stamp("bob", 4))
  _ = register.settle(10, :voided(:cancelled), stamp("cyd", 5))

  // Repeats leave the first report on the record.
  _ = register.settle(8, :printed, stamp("cyd", 6))
  _ = register.settle(9, :voided(:cancelled), stamp("cyd", 7))

  expect download(register) == """
    number,fate,amount,payee,reference,issued_by,issued_at,printed_by,printed_at,void_reason,voided_by,voided_at
    7,pending,1250.50,Acme,r0,ann,1970-01-01T00:01:00.000Z,,,,,
    8,printed,1250.50,"Smith, ""Bo""\",r1,ann,1970-01-01T00:01:00.000Z,ann,1970-01-01T00:02:00.000Z,,,
    "9","voided","1250.50","'=1+1","r2","ann","1970-01-01T00:01:00.000Z","","","spoiled","bob","1970-01-01T00:03:00.000Z"
    10,voided,1250.50,Müller,r3,ann,1970-01-01T00:01:00.000Z,bob,1970-01-01T00:04:00.000Z,cancelled,cyd,1970-01-01T00:05:00.000Z

    """
}

test "no number is lost between two pieces" {
  count = each(0, rows_per_piece, 2 * rows_per_piece + 1)
  var register = Register(1)
  for index in 0..count {
    _ = register.issue(Order { reference: "r{index}", payee: "Acme", amount: 1 }, stamp("ann", 0))
  }

  numbers = csv.decode<Row>(download(register), ',').map(row => row.number)
  expect numbers == List.filled_by(count, index => index + 1)
}

test "any payee stays on its own line, and reads back" (payee: Payee, amount: Amount) {
  var register = Register(1)
  _ = register.issue(Order { reference: "r", payee, amount }, stamp("ann", 0))
  text = download(register)
  expect text.lines().size == 2

  row = copy csv.decode<Row>(text, ',', csv.RecordOptions { unescape_formulas: true })[0]
  expect row.payee == payee and row.amount == amount
}
