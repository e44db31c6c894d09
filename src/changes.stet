// The one way to change the register. Commands run one at a time, and each is saved before it's
// answered.
import server/state_machine
import ./cheque { Stamp }
import ./command { Action, Answer, Command }
import ./engine { Engine }
import ./halt { Halt, unless_halted }
import ./query { Query }
import ./register { Register }
import ./sign_in { Caller }

// Returns the register's answer, once the action is on disk.
pub fn execute(caller: Caller, action: Action) -> Answer {
  // Only a terminal's action is run, as it was asked for and under that terminal's name.
  claim before state_machine.execute<Register, Command>(_, command) {
    command.action == action and caller.role is :terminal and command.stamp.by == caller.name
  }

  // No month is closed now without the columns for its notes.
  claim before state_machine.execute<Register, Command>(_, command) {
    command.layout is :with_notes
  }

  // Nothing is run once the register has been halted.
  claim before state_machine.execute(_, _) { last Halt.is_halted returned false }
  claim if Halt.is_halted returned true or Halt.numbers_at_halt returned some(_) { fails }

  // Nor until each SEEN that came before it has been checked.
  claim before state_machine.execute(_, _) {
    Halt.has_unchecked returned false or halt.check_sightings returned _
  }

  claim if succeeds {
    last state_machine.execute<Register, Command, Query, Answer> returned saved and result == saved
  }

  stamp = Stamp { by: caller.terminal_name(), at: Clock.now() }
  unless_halted(() => state_machine.execute(Engine, Command { action, stamp, layout: :with_notes }))
}
