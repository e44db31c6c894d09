// The cheque register: every number that has been issued, in order, and each month that's closed.
part snapshot, proofs/snapshot

import bytes { Bytes }
import time { YearMonth }
import server/state_machine
import ./cheque {
  Cheque, Note, NoteText, Order, Progress, Reference, Report, Stamp, accepts, keeps_trail, records,
  records_note, shows,
}
import ./closes { Close, Closes, Layout }
import ./paged_list { PagedList }
import ./refusal { Refusal }

// The number on the first sheet of the stock.
pub type FirstNumber = Int where 0 <= it <= 999_999_999_999

// Each terminal chooses its references without knowing the others'. The index has a key for each
// cheque, and one text takes less memory than two.
fn request_key(terminal: Str, reference: Reference) -> Text {
  // A reference has no space, so no two requests share a key.
  claim result.find(' ') == reference.size
    and result.bytes[..reference.size] == reference.bytes
    and result.bytes[reference.size + 1..] == terminal.bytes

  "{reference} {terminal}"
}

fn key_of(cheque: Cheque) -> Text { request_key(cheque.issued.by, cheque.order.reference) }

pub type Cheques = PagedList<Frozen<Cheque>>

pub type Register {
  pub readonly first_number: FirstNumber,
  pub readonly cheques: Cheques = PagedList(),
  pub readonly closes: Closes = Closes(),

  // Each cheque's, in the same order. A download keeps a copy, from which it can tell how they
  // stood.
  pub readonly progress: PagedList<Progress> = PagedList(),
  index_of: Map<Text, Size> = Map(),
}
  claim @progress.size == @cheques.size
  claim every index, cheque in @cheques.items { @progress.items[index] == cheque.progress() }

  // The numbers run on from the first, with no gap and no repeat.
  claim every index, cheque in @cheques.items { cheque.number == @first_number + index }

  // No request has two cheques.
  claim every index, cheque in @cheques.items { @index_of.get(key_of(cheque.value)) == index }
  claim every key, index in @index_of {
    index < @cheques.size and key_of(@cheques.items[index].value) == key
  }

  // The numbers were issued period by period, and no step is in a period that's yet to begin.
  claim is_issued_in_order(@cheques.items)
  claim every cheque in @cheques.items { cheque.last_changed_in() <= @closes.open_period() }

  // No command drops a cheque, brings a void back, undoes a close or rewrites any record.
  claim every method except [restore] { follows(old self, self) }

  // Nor does one change how the register stood at any close. `append` is only a step of `issue` or
  // of `restore`.
  claim every method except [restore, append] {
    every period in 0..(old @closes.list.size) {
      stood_alike(old @cheques.items, @cheques.items, period)
    }
  }

pub spec fn is_issued_in_order(cheques: [Frozen<Cheque>]) -> Bool {
  every index, cheque in cheques {
    every earlier in 0..index { cheques[earlier].issued_in <= cheque.issued_in }
  }
}

// The later register has all that the earlier one had, with nothing rewritten.
pub spec fn follows(earlier: Register, later: Register) -> Bool {
  later.first_number == earlier.first_number
    and earlier.closes.list.items.is_prefix_of(later.closes.list.items)
    and later.cheques.size >= earlier.cheques.size
    and every index, was in earlier.cheques.items {
      keeps_trail(was.value, later.cheques.items[index].value)
    }
}

// Each command leaves a register that follows the one before, and so any number of them do.
pub proof fn follows_on(first: Register, second: Register, third: Register) {
  require follows(first, second) and follows(second, third)
  claim follows(first, third)
}

// At the end of the period, both lists had the same cheques with the same records.
pub spec fn stood_alike(earlier: [Frozen<Cheque>], later: [Frozen<Cheque>], period: Int) -> Bool {
  earlier.size <= later.size and every index, cheque in later {
    if index < earlier.size {
      cheque.as_of(period) == earlier[index].as_of(period)
    } else {
      cheque.as_of(period) is none
    }
  }
}

// Both lists have the same orders, each with the same fate at the end of every period.
pub spec fn fares_alike(earlier: [Frozen<Cheque>], later: [Frozen<Cheque>]) -> Bool {
  earlier.size == later.size and every index, was in earlier {
    later[index].order == was.order
      and later[index].fate() == was.fate()
      and every period: Int { later[index].fate_as_of(period) == was.fate_as_of(period) }
  }
}

pub fn Register.new(first_number: FirstNumber) -> Register { Register { first_number } }

pub fn Register.next_number(self) -> Int { @first_number + @cheques.size }

// Issues the next number. If the terminal has sent this order before, it must have lost the reply,
// so it gets the same cheque again, for as long as that's pending.
pub fn Register.issue(edit self, order: Order, stamp: Stamp) -> Cheque {
  spec is_new = every was in old @cheques.items {
    was.issued.by != stamp.by or was.order.reference != order.reference
  }

  // A new request always gets the next number, and no other request uses one.
  claim if is_new {
    succeeds
      and result.number == old (@first_number + @cheques.size)
      and result.issued == stamp
      and result.issued_in == @closes.open_period()
      and @cheques.items == old @cheques.items + [Frozen.of(result)]
  } else {
    identical(self, old self)
  }

  claim if succeeds {
    result.order == order and result.issued.by == stamp.by and result.fate() is :pending
  }

  // A retry of a pending order gets its cheque again. Any other repeat is told why it can't.
  claim every was in old @cheques.items {
    if was.issued.by == stamp.by and was.order.reference == order.reference {
      if was.order != order {
        fails Refusal.reference_reused
      } else if was.voided is not none {
        fails Refusal.already_voided
      } else if was.printed is not none {
        fails Refusal.already_printed
      } else {
        succeeds and result == was.value
      }
    }
  }

  // Nobody is handed a number that's void, printed or another terminal's.
  claim if succeeds {
    every was in old @cheques.items {
      if was.number == result.number {
        was.voided is none and was.printed is none and was.issued.by == stamp.by
      }
    }
  }

  if @index_of.get(request_key(stamp.by, order.reference)) is some(index) {
    return answer_retry(@cheques.at(index).value, order)
  }

  cheque = Cheque(@next_number(), order, stamp, @closes.open_period())
  @append(cheque)
  cheque
}

fn answer_retry(earlier: Cheque, order: Order) -> Cheque {
  if earlier.order != order { fail Refusal.reference_reused }
  match earlier.fate() {
    :pending => earlier
    :printed => fail Refusal.already_printed
    :voided => fail Refusal.already_voided
  }
}

fn Register.append(edit self, cheque: Cheque) {
  proved require @can_take(cheque)

  @index_of[key_of(cheque)] = @cheques.size
  @cheques.push(Frozen.of(cheque))
  @progress.push(cheque.progress())
}

// True if the cheque can come next.
spec fn Register.can_take(self, cheque: Cheque) -> Bool {
  cheque.number == @next_number() and not @index_of.has(key_of(cheque)) and @fits_periods(cheque)
}

// True if the cheque can come next, as far as its periods go.
fn Register.fits_periods(self, cheque: Cheque) -> Bool {
  cheque.last_changed_in() <= @closes.open_period()
    and (@cheques.size == 0 or @cheques.at(@cheques.size - 1).issued_in <= cheque.issued_in)
}

// Records what became of a cheque, and returns it.
pub fn Register.settle(edit self, number: Int, report: Report, stamp: Stamp) -> Cheque {
  spec place = number - (old @first_number)
  claim succeeds == ((old @cheques.items).get(place) is some(was) and accepts(was.value, report))
  claim if succeeds { result.number == number and shows(result, report) }
  claim if succeeds {
    records((old @cheques.items)[place].value, result, report, stamp)
  }

  // Whatever the answer, no printed sheet is left off the trail, and no void is disturbed by one.
  claim if report is :printed and (old @cheques.items).get(place) is some(was) {
    @cheques.items[place].printed == (was.printed else stamp)
      and @cheques.items[place].voided == was.voided
  }

  // Only that cheque changes, and none does if the report is refused.
  claim if succeeds {
    @cheques.size == old @cheques.size
      and @cheques.items[place].value == result
      and every index, was in old @cheques.items { index == place or @cheques.items[index] == was }
  }

  claim if fails { identical(self, old self) }

  index = @index_of_number(number)
  cheque = @cheques.at(index).after(report, stamp, @closes.open_period())
  @update(index, cheque)
  cheque
}

// Puts a note on a void, and returns it.
pub fn Register.note(edit self, number: Int, text: NoteText, stamp: Stamp) -> Cheque {
  spec place = number - (old @first_number)
  claim match (old @cheques.items).get(place) {
    none => fails Refusal.unknown_number
    some(was) if was.voided is none => fails Refusal.not_voided
    some(was) if was.note is some(first) and first.text != text => fails Refusal.already_noted
    some(was) => succeeds
      and records_note(was.value, result, Note { text, stamp, period: @closes.open_period() })
  }

  // A terminal is only told of a note that's on that number's record, with its own text.
  claim if succeeds {
    result.number == number and result.note?.text == text and @cheques.items[place].value == result
  }

  // Only that cheque changes, and none does if the note is refused.
  claim every index, was in old @cheques.items { index == place or @cheques.items[index] == was }
  claim if fails { identical(self, old self) }

  // A note uses no number, and changes no cheque's fate or amount in any period.
  claim fares_alike(old @cheques.items, @cheques.items)

  index = @index_of_number(number)
  cheque = @cheques.at(index).with_note(Note { text, stamp, period: @closes.open_period() })
  @update(index, cheque)
  cheque
}

// Puts a later record of a cheque in place of the one at this index.
fn Register.update(edit self, index: Size, cheque: Cheque) {
  proved require index < @cheques.size and keeps_trail(@cheques.items[index].value, cheque)

  // Whatever is new on it falls in the open period.
  proved require cheque.last_changed_in() <= @closes.open_period()
  proved require every period in 0..@closes.open_period() {
    cheque.as_of(period) == @cheques.items[index].as_of(period)
  }

  @cheques.set(index, Frozen.of(cheque))
  @progress.set(index, cheque.progress())
}

fn Register.index_of_number(self, number: Int) -> Size {
  if not (@first_number <= number < @next_number()) { fail Refusal.unknown_number }
  number - @first_number
}

// Ends the open period, unless that month is closed already.
pub fn Register.close(edit self, month: YearMonth, stamp: Stamp, layout: Layout) {
  // The closes are asked once, for just this, and their answer is passed on.
  claim Closes.close.calls.size == 1 and Closes.close(_, month, stamp, layout) called
  claim if succeeds { Closes.close returned _ } else { Closes.close failed }

  claim @cheques.items == old @cheques.items
  claim if succeeds {
    any close in @closes.list.items { close.month == month }
  }

  claim if fails { identical(self, old self) }

  @closes.close(month, stamp, layout)
}

// Returns how many of the first `count` cheques were issued before the period began.
pub fn Register.issued_before(self, period: Int, count: Size) -> Size {
  require count <= @cheques.size
  claim result <= count
  claim every index in 0..count {
    (index < result) == (@cheques.items[index].issued_in < period)
  }

  var low: Size = 0, high = count
  while low < high {
    // The answer is from `low` to `high`.
    invariant (every index in 0..low { @cheques.items[index].issued_in < period })
      and every index in high..count { @cheques.items[index].issued_in >= period }

    middle = (low + high) / 2
    if @cheques.at(middle).issued_in < period { low = middle + 1 } else { high = middle }
  }

  low
}
