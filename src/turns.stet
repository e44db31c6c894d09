// Lets many requests take their turns together, or one alone. They begin in the order that they
// asked.
import error
import semaphore { Semaphore }
import tasks

pub shared port Turns = Semaphore

pub shared port Running = OpenTurns { begin, end, is_empty }

pub type OpenTurns { ids: Set<Int> = Set(), next_id: Int = 0 }

pub fn OpenTurns.new() -> OpenTurns { OpenTurns {} }

unique type Turn { id: Int } cleanup Running.end(id)

const all_ended = tasks.Notify.new()

fn OpenTurns.begin(edit self) -> Turn {
  @next_id += 1
  @ids.add(@next_id)
  Turn { id: @next_id }
}

fn OpenTurns.end(edit self, id: Int) {
  @ids.swap_remove(id)
  if @ids.is_empty() { all_ended.wake_all() }
}

fn OpenTurns.is_empty(self) -> Bool { @ids.is_empty() }

pub fn together<R: Owned, E>(work: fn() -> R fails E | error.Error) -> R fails E | error.Error {
  _turn = semaphore.with_permit(Turns, () => Running.begin()) catch _ { fail stopped() }
  work()
}

// Waits for the turns that have begun, and holds up all later ones until this one has ended.
pub fn alone<E>(work: fn() fails E | error.Error) fails E | error.Error {
  semaphore.with_permit(Turns, () => {
    if not all_ended.wait_until(() => Running.is_empty()) { fail stopped() }
    work()
  }) catch tasks.CancelReason(_) {
    fail stopped()
  }
}

fn stopped() -> error.Error { error.new(503, "the request was stopped before its turn") }
