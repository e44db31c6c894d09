// The months that have been closed. Each close ends a period of the register, and begins the next.
import time { YearMonth }
import ./cheque { Stamp }
import ./paged_list { PagedList }
import ./refusal { Refusal }

// Which columns a statement has. A month keeps the ones that it was closed with, since its
// statement mustn't change by a byte.
pub type Layout = before_notes | with_notes

pub data Close { month: YearMonth, stamp: Stamp, layout: Layout = :before_notes }

pub type PeriodName = open | month(YearMonth)

// Periods count from 0, so the close at each index ended the period with that number.
pub type Closes { pub readonly list: PagedList<Frozen<Close>> = PagedList() }
  // The months are in order, and none is closed twice.
  claim every index, close in @list.items {
    every earlier in 0..index { @list.items[earlier].month < close.month }
  }

pub fn Closes.new() -> Closes { Closes {} }

pub fn Closes.open_period(self) -> Size { @list.size }

pub fn Closes.layout_of(self, period: Size) -> Layout {
  claim result == (@list.items.get(period)?.layout else Layout.with_notes)

  if period < @list.size { @list.at(period).layout } else { :with_notes }
}

// Returns the period that was closed as this month, if one was.
pub fn Closes.period_of(self, month: YearMonth) -> Size? {
  claim if result is some(period) {
    period < @list.size and @list.items[period].month == month
  } else {
    every close in @list.items { close.month != month }
  }

  for period in reverse 0..@list.size {
    if @list.at(period).month == month { return period }
  }

  none
}

pub fn Closes.find(self, name: PeriodName) -> Size {
  claim if succeeds { @is_named(result, name) }
  claim if fails {
    fails Refusal.unknown_month
      and name is :month(month)
      and every close in @list.items { close.month != month }
  }

  match name {
    :open => @open_period()
    :month(month) => @period_of(month) else fail Refusal.unknown_month
  }
}

pub spec fn Closes.is_named(self, period: Int, name: PeriodName) -> Bool {
  match name {
    :open => period == @list.size
    :month(month) => @list.items.get(period) is some(close) and close.month == month
  }
}

// Closes the open period as this month. A month that's closed already is left as it is, so a
// terminal that lost the reply can send it again.
pub fn Closes.close(edit self, month: YearMonth, stamp: Stamp, layout: Layout) {
  spec is_repeat = any close in old @list.items { close.month == month }
  spec is_latest = every close in old @list.items { close.month < month }
  spec today = time.date(stamp.at)
  spec has_begun = (month.year, month.month) <= (today.year, today.month)

  claim if is_repeat {
    succeeds and identical(self, old self)
  } else if is_latest and has_begun {
    succeeds and @list.items == old @list.items + [Frozen.of(Close { month, stamp, layout })]
  } else {
    fails Refusal.wrong_month and identical(self, old self)
  }

  if @period_of(month) is not none { return }
  if not @ends_before(month) or month > time.date(stamp.at).year_month() {
    fail Refusal.wrong_month
  }

  @list.push(Frozen.of(Close { month, stamp, layout }))
}

// Adds a close from a snapshot.
pub fn Closes.restore(edit self, close: Close) {
  claim @list.items == old @list.items + [Frozen.of(close)]

  if not @ends_before(close.month) { panic("a snapshot's months are in order") }
  @list.push(Frozen.of(close))
}

fn Closes.ends_before(self, month: YearMonth) -> Bool {
  @list.size == 0 or @list.at(@list.size - 1).month < month
}
