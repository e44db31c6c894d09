// One cheque: what's on it, and what can become of it.
import bytes { Bytes }
import unicode
import ./refusal { Refusal }

pub type Dollars = Decimal(2)

// An amount that can be printed.
pub type Amount = Dollars where 0 <= it <= 999_999_999.99

// Registers on disk hold these, and wouldn't load if this were narrowed. So a stricter rule for new
// cheques belongs in protocol.stet.
pub type Payee = Text where it.size <= 200 and is_printable_name(it)

fn is_printable_name(text: Str) -> Bool {
  chars = text.char_list()
  chars.any(c => unicode.is_letter(c) or c.is_digit())
    and not chars.any(c => c.is_unsafe_to_print())
}

// A terminal's own name for one request, by which a retry is told from a second cheque.
pub type Reference = Text where 1 <= it.size <= 64 and it.bytes.all(byte => byte is '!'..='~')

// What a terminal asks a cheque for.
pub data Order { reference: Reference, payee: Payee, amount: Amount }

// Which terminal took a step, and when.
pub data Stamp { by: Text, at: Moment }

pub type VoidReason = spoiled | cancelled

pub data Void { reason: VoidReason, stamp: Stamp }

// A note has a payee's limits.
pub type NoteText = Payee

// What a clerk says about a void, and the period in which that was said.
pub data Note { text: NoteText, stamp: Stamp, period: Size }

pub type Fate = pending | printed | voided

// What a terminal says has become of a cheque.
pub type Report = printed | voided(VoidReason)

// A void that was printed, before or after it was voided, has both `printed` and `voided`.
pub type Cheque {
  pub readonly number: Int,
  pub readonly order: Order,
  pub readonly issued: Stamp,
  pub readonly printed: Stamp? = none,
  pub readonly voided: Void? = none,

  // The period in which each step was taken. Nothing on a record is rewritten, so these are enough
  // to show it as it stood at any close. A cheque that was saved without them is in the first.
  pub readonly issued_in: Size = 0,
  pub readonly printed_in: Size = 0,
  pub readonly voided_in: Size = 0,

  // Few cheques have one, so the rest keep only a pointer's room for it.
  pub readonly note: Frozen<Note>? = none,
}
  claim (@printed is not none or @printed_in == 0) and (@voided is not none or @voided_in == 0)

  // Only a void has a note, at any close.
  claim if @note is some(note) { @voided is not none and @voided_in <= note.period }

pub Cheque is Bytes

pub fn Cheque.new(number: Int, order: Order, issued: Stamp, period: Size) -> Cheque {
  Cheque { number, order, issued, issued_in: period }
}

pub fn Cheque.fate(self) -> Fate {
  // A void never passes for a good cheque, and only one with no report is pending.
  claim (result is :voided) == (@voided is not none)
  claim (result is :pending) == (@printed is none and @voided is none)

  if @voided is not none { :voided } else if @printed is not none { :printed } else { :pending }
}

// Which steps a cheque has had since it was issued.
pub data Progress { is_printed: Bool, is_voided: Bool, is_noted: Bool }

pub fn Cheque.progress(self) -> Progress {
  Progress {
    is_printed: @printed is not none,
    is_voided: @voided is not none,
    is_noted: @note is not none,
  }
}

// Returns the cheque as it stood when it had had just these steps.
pub fn Cheque.rewound_to(self, progress: Progress) -> Cheque {
  claim every was: Cheque {
    if keeps_trail(was, self) and was.progress() == progress { result == was }
  }

  var stood = self
  if not (progress.is_noted and progress.is_voided) { stood.note = none }
  if not progress.is_printed { (stood.printed, stood.printed_in) = (none, 0) }
  if not progress.is_voided { (stood.voided, stood.voided_in) = (none, 0) }
  stood
}

// Returns the cheque as it stood at the end of a period, or none if it hadn't been issued.
pub fn Cheque.as_of(self, period: Int) -> Cheque? {
  claim (result is none) == (period < @issued_in)
  claim if period >= @last_changed_in() { result == self }

  // A note shows from its own period on.
  claim if result is some(stood) {
    stood.note == if @note is some(note) and note.period <= period { @note } else { none }
  }

  if @issued_in > period { return none }
  @rewound_to(Progress {
    is_printed: @printed is not none and @printed_in <= period,
    is_voided: @voided is not none and @voided_in <= period,
    is_noted: @note is some(note) and note.period <= period,
  })
}

// This copies nothing, so it can be asked of the whole register at once.
pub fn Cheque.fate_as_of(self, period: Int) -> Fate? {
  claim result == @as_of(period)?.fate()

  if @issued_in > period { return none }
  if @voided is not none and @voided_in <= period { return :voided }
  if @printed is not none and @printed_in <= period { :printed } else { :pending }
}

// Like the other steps' periods, this is 0 if the step hasn't been taken.
pub fn Cheque.noted_in(self) -> Size { @note?.period else 0 }

pub fn Cheque.last_changed_in(self) -> Size {
  max(max(@issued_in, @printed_in), max(@voided_in, @noted_in()))
}

// Returns the cheque with the report on its record. A report that's repeated changes nothing, so a
// terminal that lost the reply can send it again.
pub fn Cheque.after(self, report: Report, stamp: Stamp, period: Size) -> Cheque {
  claim succeeds == accepts(self, report)
  claim if succeeds { shows(result, report) and keeps_trail(self, result) }
  claim if succeeds {
    records(self, result, report, stamp) and result.note == @note
  }

  claim if fails Refusal(reason) { reason == Refusal.already_printed }

  // The change falls in this period, and shows in no earlier one.
  claim if succeeds {
    every earlier in 0..period { result.as_of(earlier) == @as_of(earlier) }
  }

  claim if succeeds and result != self and @last_changed_in() <= period {
    result.last_changed_in() == period
  }

  match (report, @fate()) {
    (:printed, _) if @printed is not none => self
    (:printed, _) => Cheque { ..self, printed: stamp, printed_in: period }
    (:voided(_), :voided) => self
    (:voided(:spoiled), :printed) => fail Refusal.already_printed
    (:voided(reason), :pending | :printed) => Cheque {
      ..self,
      voided: Void { reason, stamp },
      voided_in: period,
    }
  }
}

// Returns the void with the note on its record. The same text again changes nothing, so a terminal
// that lost the reply can send it again.
pub fn Cheque.with_note(self, note: Note) -> Cheque {
  proved require @last_changed_in() <= note.period

  claim if @voided is none {
    fails Refusal.not_voided
  } else if @note is some(first) and first.text != note.text {
    fails Refusal.already_noted
  } else {
    succeeds and records_note(self, result, note)
  }

  // The change falls in the note's period, and shows in no earlier one.
  claim if succeeds {
    every period in 0..note.period { result.as_of(period) == @as_of(period) }
  }

  claim if succeeds and result != self { result.last_changed_in() == note.period }

  if @voided is none { fail Refusal.not_voided }
  earlier = @note else return Cheque { ..self, note: Frozen.of(note) }
  if earlier.text != note.text { fail Refusal.already_noted }
  self
}

// A printing always goes on the record. A cheque that printed well can be cancelled but not
// spoiled.
pub spec fn accepts(cheque: Cheque, report: Report) -> Bool {
  match report {
    :voided(:spoiled) => cheque.printed is none or cheque.voided is not none
    :printed | :voided(:cancelled) => true
  }
}

pub spec fn shows(cheque: Cheque, report: Report) -> Bool {
  cheque.fate()
    == if report is :printed and cheque.voided is none { Fate.printed } else { Fate.voided }
}

// The first report of each kind goes on the record with its own reason, terminal and time, and a
// report of one kind never passes for the other.
pub spec fn records(was: Cheque, now: Cheque, report: Report, stamp: Stamp) -> Bool {
  match report {
    :printed => now.printed == (was.printed else stamp) and now.voided == was.voided
    :voided(reason) =>
      now.voided == (was.voided else Void { reason, stamp }) and now.printed == was.printed
  }
}

// The first note goes on the record with its own terminal and time, and nothing else changes.
pub spec fn records_note(was: Cheque, now: Cheque, note: Note) -> Bool {
  now == Cheque { ..was, note: was.note else Frozen.of(note) }
}

// Nothing on a cheque's record is rewritten, and a void is final.
pub spec fn keeps_trail(was: Cheque, now: Cheque) -> Bool {
  now.number == was.number
    and now.order == was.order
    and (now.issued == was.issued and now.issued_in == was.issued_in)
    and (was.printed is none or (now.printed == was.printed and now.printed_in == was.printed_in))
    and (was.voided is none or (now.voided == was.voided and now.voided_in == was.voided_in))
    and (was.note is none or now.note == was.note)
}
