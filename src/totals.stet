// Adds up a period's statement.
import ./cheque { Cheque, Fate }
import ./register { Cheques, fares_alike, stood_alike }
import ./statement { is_listed }

pub type Line = brought_forward | issued | printed | voided | carried_forward | reversed

// `was` is none for a cheque that was issued in the period.
table counts(line: Line, was: Fate?, fate: Fate) -> Bool {
  :brought_forward | some(:pending)         | _        => true
  :issued          | none                   | _        => true
  :printed         | none or some(:pending) | :printed => true
  :voided          | none or some(:pending) | :voided  => true
  :carried_forward | _                      | :pending => true
  :reversed        | some(:printed)         | :voided  => true
  _                | _                      | _        => false
}

fn is_counted(cheque: Cheque, period: Size, line: Line) -> Bool {
  is_listed(cheque, period)
    and cheque.fate_as_of(period) is some(fate)
    and counts(line, cheque.fate_as_of(period - 1), fate)
}

// Dollars would overflow at 92 million of the largest cheques.
pub data Total { count: Size, cents: i128 }

pub fn total(cheques: Cheques, period: Size, line: Line) -> Total {
  claim result.count == sum_of(cheques.items, period, line, :count)
  claim result.cents == sum_of(cheques.items, period, line, :cents)

  var count: Size = 0, cents: i128 = 0
  for index in 0..cheques.size {
    // Both figures cover the cheques so far.
    invariant count == sum_of(cheques.items[..index], period, line, :count)
      and cents == sum_of(cheques.items[..index], period, line, :cents)

    cheque = cheques.at(index).value
    if is_counted(cheque, period, line) {
      count += 1
      cents += cheque.order.amount.units
    }
  }

  Total { count, cents }
}

// ## The books balance

pub type Measure = count | cents

pub spec fn sum_of(cheques: [Frozen<Cheque>], period: Size, line: Line, measure: Measure) -> Int {
  claim result >= 0

  cheques.sum(cheque => share_of(cheque.value, period, line, measure))
}

spec fn share_of(cheque: Cheque, period: Size, line: Line, measure: Measure) -> Int {
  if not is_counted(cheque, period, line) { return 0 }
  if measure is :count { 1 } else { cheque.order.amount.units }
}

pub proof fn totals_balance(cheques: [Frozen<Cheque>], period: Size, measure: Measure) {
  claim sum_of(cheques, period, :brought_forward, measure)
      + sum_of(cheques, period, :issued, measure)
    == sum_of(cheques, period, :printed, measure)
      + sum_of(cheques, period, :voided, measure)
      + sum_of(cheques, period, :carried_forward, measure)
}

// The first period brings nothing forward, and each later one what the one before carried.
pub proof fn brings_forward(cheques: [Frozen<Cheque>], period: Size, measure: Measure) {
  claim sum_of(cheques, period, :brought_forward, measure)
    == if period == 0 { 0 } else { sum_of(cheques, period - 1, :carried_forward, measure) }
}

// The register claims that every command leaves each closed period's cheques standing alike.
pub proof fn totals_stay_closed(
  earlier: [Frozen<Cheque>],
  later: [Frozen<Cheque>],
  period: Size,
  line: Line,
  measure: Measure,
) {
  require stood_alike(earlier, later, period)
  decreases later.size

  claim sum_of(earlier, period, line, measure) == sum_of(later, period, line, measure)

  if later.size > 0 {
    last = later.size - 1
    totals_stay_closed(earlier[..min(earlier.size, last)], later[..last], period, line, measure)
  }
}

// The register claims that a note leaves the cheques faring alike. It may add a row to a statement,
// but no line counts that row.
pub proof fn notes_change_no_total(
  earlier: [Frozen<Cheque>],
  later: [Frozen<Cheque>],
  period: Size,
  line: Line,
  measure: Measure,
) {
  require fares_alike(earlier, later)
  decreases later.size

  claim sum_of(earlier, period, line, measure) == sum_of(later, period, line, measure)

  if later.size > 0 {
    last = later.size - 1
    notes_change_no_total(earlier[..last], later[..last], period, line, measure)
  }
}
