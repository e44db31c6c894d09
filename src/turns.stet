// Lets many steps run together, or one run alone. They begin in the order that they asked.
import error
import semaphore { Semaphore }
import tasks

pub shared port Turns = Semaphore

pub shared port Running = Steps { begin, end, is_empty }

pub type Steps { ids: Set<Int> = Set(), next_id: Int = 0 }

pub fn Steps.new() -> Steps { Steps {} }

unique type Step { id: Int } cleanup Running.end(id)

const all_ended = tasks.Notify.new()

fn Steps.begin(edit self) -> Step {
  @next_id += 1
  @ids.add(@next_id)
  Step { id: @next_id }
}

fn Steps.end(edit self, id: Int) {
  @ids.swap_remove(id)
  if @ids.is_empty() { all_ended.wake_all() }
}

fn Steps.is_empty(self) -> Bool { @ids.is_empty() }

pub fn together<R: Owned, E>(step: fn() -> R fails E | error.Error) -> R fails E | error.Error {
  _running = semaphore.with_permit(Turns, () => Running.begin()) catch _ { fail stopped() }
  step()
}

// Waits for the steps that have begun, and holds up all later ones until this one has ended.
pub fn alone<E>(step: fn() fails E | error.Error) fails E | error.Error {
  semaphore.with_permit(Turns, () => {
    if not all_ended.wait_until(() => Running.is_empty()) { fail stopped() }
    step()
  }) catch tasks.CancelReason(_) {
    fail stopped()
  }
}

fn stopped() -> error.Error { error.new(503, "the request was stopped before its turn") }
