// What's on a cheque.
import bytes { Bytes }

pub type Dollars = Decimal(2)

// An amount that can be printed.
pub type Amount = Dollars where 0 <= it <= 999_999_999.99

pub type Payee = Text where it.size <= 200 and not it.is_blank() and is_printable(it)

fn is_printable(text: Str) -> Bool { not text.char_list().any(c => c.is_unsafe_to_print()) }

// What a terminal asks a cheque for.
pub data Order { payee: Payee, amount: Amount }

// Which terminal took a step, and when.
pub data Stamp { by: Text, at: Moment }

pub type Cheque { pub readonly number: Int, pub readonly order: Order, pub readonly issued: Stamp }

pub Cheque is Bytes

pub fn Cheque.new(number: Int, order: Order, issued: Stamp) -> Cheque {
  Cheque { number, order, issued }
}
