// Parses a line into a request. README.md lists the commands.
import time { YearMonth }
import unicode
import ./cheque { Amount, Dollars, Order, Payee, Reference, Report }
import ./closes { PeriodName }
import ./command { Action }
import ./halt { Digits }
import ./listing { Title }
import ./refusal { Refusal }
import ./sign_in { Role }

pub type Request = change(Action) | seen(Digits) | download(Title)

// Parses a connection's first line, and returns the role that it asks for and its token.
pub fn parse_sign_in(line: [u8]) -> (Role, Text) {
  (verb, token) = first_word(line.utf8() else fail Refusal.bad_request)
  match verb {
    "TERMINAL" => (:terminal, token)
    "AUDITOR" => (:auditor, token)
    else => fail Refusal.bad_request
  }
}

pub fn parse(line: [u8]) -> Request {
  claim if succeeds { says(line, result) }

  // A line that says a request is accepted, unless it has a payee or a note that can't be seen.
  claim every request: Request {
    if line.utf8() is not none and says(line, request) {
      succeeds
        or (request is :change(:issue(order)) and not is_visible(order.payee))
        or (request is :change(:note(_, text)) and not is_visible(text))
    }
  }

  // An amount is refused as too large only if it's above the maximum.
  claim if fails Refusal.amount_too_large {
    cents_typed(word_at(line, 2)) is some(cents) and is_above_maximum(cents)
  }

  // An order above the maximum is always refused.
  claim if word_at(line, 0) == "ISSUE" and cents_typed(word_at(line, 2)) is some(cents) {
    if is_above_maximum(cents) { fails } else { never fails Refusal.bad_amount }
  }

  (verb, rest) = first_word(line.utf8() else fail Refusal.bad_request)
  match verb {
    "ISSUE" => :change(:issue(parse_order(rest)))
    "PRINTED" => :change(:settle(parse_number(rest), :printed))
    "SPOILED" => :change(:settle(parse_number(rest), :voided(:spoiled)))
    "CANCEL" => :change(:settle(parse_number(rest), :voided(:cancelled)))
    "NOTE" => :change(parse_note(rest))
    "SEEN" => :seen(Digits.of(rest) else fail Refusal.unknown_number)
    "CLOSE" => :change(:close(parse_month(rest)))
    "AUDIT" if rest.is_empty() => :download(:audit)
    "MONTHS" if rest.is_empty() => :download(:months)
    "STATEMENT" => :download(:statement(parse_period(rest)))
    "TOTALS" => :download(:totals(parse_period(rest)))
    else => fail Refusal.bad_request
  }
}

// Returns the text before the first space, and the text after it.
fn first_word(text: Str) -> (Str, Str) {
  (word, rest) = text.cut(' ')
  (word, rest else "")
}

fn parse_number(text: Str) -> Int { text.parse_digits(10) else fail Refusal.unknown_number }

fn parse_month(text: Str) -> YearMonth {
  claim if succeeds { text == "{result}" }

  YearMonth.parse(text) else fail Refusal.bad_month
}

fn parse_period(text: Str) -> PeriodName {
  if text == "open" { :open } else { :month(parse_month(text)) }
}

fn parse_order(text: Str) -> Order {
  (reference, rest) = first_word(text)
  (amount, payee) = first_word(rest)
  Order {
    reference: Reference.of(reference) else fail Refusal.bad_reference,
    amount: parse_amount(amount),
    payee: parse_payee_or_note(payee) else fail Refusal.bad_payee,
  }
}

fn parse_note(text: Str) -> Action {
  (number, note) = first_word(text)
  :note(parse_number(number), parse_payee_or_note(note) else fail Refusal.bad_note)
}

// A payee that prints as nothing would leave its line on the cheque open for anyone to fill in. A
// note follows the same rules.
fn parse_payee_or_note(text: Str) -> Payee? {
  trimmed = unicode.trim(text)
  if is_visible(trimmed) { Payee.of(trimmed) } else { none }
}

fn is_visible(text: Str) -> Bool {
  text.char_list().any(c => is_visible_letter(c) or c.is_digit())
}

// Unicode counts the Hangul fillers, which are ignorable, and two blank hieroglyphs as letters.
fn is_visible_letter(c: Char) -> Bool {
  unicode.is_letter(c)
    and not unicode.is_default_ignorable(c)
    and c is not '\u{13441}' | '\u{13442}'
}

// The point and both places are required, so that a count of cents can't pass for dollars.
fn parse_amount(text: Str) -> Amount {
  claim match cents_typed(text) {
    none => fails Refusal.bad_amount
    some(cents) if is_above_maximum(cents) => fails Refusal.amount_too_large
    some(cents) => succeeds and result.units == cents
  }

  (dollars, after_point) = text.cut('.')
  cents = after_point else fail Refusal.bad_amount
  if not (is_digits(dollars) and is_digits(cents) and cents.size == 2) { fail Refusal.bad_amount }

  // It's well formed, so only its size can stop it from being read.
  units = "{dollars}{cents}".parse_digits(10) else fail Refusal.amount_too_large
  Amount.of(Dollars.units(units)) else fail Refusal.amount_too_large
}

fn is_digits(text: Str) -> Bool {
  not text.is_empty() and text.bytes.all(byte => byte.is_digit())
}

// ## What a line says

spec fn is_above_maximum(cents: Int) -> Bool { cents > 99_999_999_999 }

// The line asks for just this request.
pub spec fn says(line: [u8], request: Request) -> Bool {
  match request {
    :change(action) => says_action(line, action)
    :seen(digits) => word_at(line, 0) == "SEEN" and after_words(line, 1) == digits
    :download(:audit) => word_at(line, 0) == "AUDIT" and after_words(line, 1) == ""
    :download(:months) => word_at(line, 0) == "MONTHS" and after_words(line, 1) == ""
    :download(:statement(name)) =>
      word_at(line, 0) == "STATEMENT" and names(after_words(line, 1), name)
    :download(:totals(name)) => word_at(line, 0) == "TOTALS" and names(after_words(line, 1), name)
  }
}

spec fn says_action(line: [u8], action: Action) -> Bool {
  match action {
    :issue(order) => word_at(line, 0) == "ISSUE"
      and word_at(line, 1) == order.reference
      and cents_typed(word_at(line, 2)) == order.amount.units
      and after_words(line, 3).utf8() is some(payee)
      and unicode.trim(payee) == order.payee
    :settle(number, report) =>
      word_at(line, 0) == verb_for(report) and number_typed(after_words(line, 1)) == number
    :note(number, text) => word_at(line, 0) == "NOTE"
      and number_typed(word_at(line, 1)) == number
      and after_words(line, 2).utf8() is some(typed)
      and unicode.trim(typed) == text
    :close(month) => word_at(line, 0) == "CLOSE" and after_words(line, 1) == "{month}"
  }
}

spec fn names(text: [u8], period: PeriodName) -> Bool {
  match period {
    :open => text == "open"
    :month(month) => text == "{month}"
  }
}

spec fn verb_for(report: Report) -> [u8] {
  match report {
    :printed => "PRINTED"
    :voided(:spoiled) => "SPOILED"
    :voided(:cancelled) => "CANCEL"
  }
}

spec fn word_at(line: [u8], index: Int) -> [u8] { after_words(line, index).cut(' ').0 }

spec fn after_words(line: [u8], count: Int) -> [u8] {
  if count <= 0 { line } else { after_words(line, count - 1).cut(' ').1 else [] }
}

// Returns none unless the text is digits, a point and two more digits.
spec fn cents_typed(text: [u8]) -> Int? {
  point = text.size - 3
  if point < 0 or text[point] != '.' { return none }
  (try number_typed(text[..point])) * 100 + (try number_typed(text[point + 1..]))
}

spec fn number_typed(text: [u8]) -> Int? {
  is_number = text.size > 0 and every byte in text { '0' <= byte <= '9' }
  if is_number { value_of_digits(text, 10) } else { none }
}
