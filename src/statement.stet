// A period's statement. It's worked out from the cheques whenever it's asked for, and never stored.
import ./cheque { Cheque }

// A statement lists each cheque that was issued or changed in its period, or was pending at its
// end.
pub fn is_listed(cheque: Cheque, period: Size) -> Bool {
  claim result
    == (cheque.as_of(period) is some(stood)
      and (cheque.as_of(period - 1) != stood or stood.fate() is :pending))

  fate = cheque.fate_as_of(period) else return false
  fate is :pending
    or period == cheque.issued_in
    or period == cheque.printed_in
    or period == cheque.voided_in
    or period == cheque.noted_in()
}

// No change is left off the statements: the last one to list a cheque has its whole record.
pub proof fn latest_row_is_current(cheque: Cheque, open_period: Size) {
  require cheque.last_changed_in() <= open_period

  spec latest = if cheque.fate() is :pending { open_period } else { cheque.last_changed_in() }
  claim is_listed(cheque, latest) and cheque.as_of(latest) == cheque
  claim every later in latest + 1..=open_period { not is_listed(cheque, later) }
}

// Just one statement lists a cheque with no earlier fate.
pub proof fn is_new_once(cheque: Cheque, period: Size) {
  claim (is_listed(cheque, period) and cheque.as_of(period - 1) is none)
    == (period == cheque.issued_in)
}
