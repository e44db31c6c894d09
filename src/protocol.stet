// Parses a line into a request. README.md lists the commands.
import unicode
import ./cheque { Amount, Dollars, Order, Payee, Reference, Report }
import ./refusal { Refusal }
import ./sign_in { Role }

pub type Request = issue(Order) | settle(number: Int, report: Report) | audit

// Parses a connection's first line, and returns the role that it asks for and its token.
pub fn parse_sign_in(line: [u8]) -> (Role, Text) {
  (verb, token) = first_word(line.utf8() else fail Refusal.bad_request)
  match verb {
    "TERMINAL" => (:terminal, token)
    "AUDITOR" => (:auditor, token)
    else => fail Refusal.bad_request
  }
}

pub fn parse(line: [u8]) -> Request {
  (verb, rest) = first_word(line.utf8() else fail Refusal.bad_request)
  match verb {
    "ISSUE" => :issue(parse_order(rest))
    "PRINTED" => :settle(parse_number(rest), :printed)
    "SPOILED" => :settle(parse_number(rest), :voided(:spoiled))
    "CANCEL" => :settle(parse_number(rest), :voided(:cancelled))
    "AUDIT" if rest.is_empty() => :audit
    else => fail Refusal.bad_request
  }
}

// Returns the text before the first space, and the text after it.
fn first_word(text: Str) -> (Str, Str) {
  (word, rest) = text.cut(' ')
  (word, rest else "")
}

fn parse_number(text: Str) -> Int { text.parse_digits(10) else fail Refusal.unknown_number }

fn parse_order(text: Str) -> Order {
  (reference, rest) = first_word(text)
  (amount, payee) = first_word(rest)
  Order {
    reference: Reference.of(reference) else fail Refusal.bad_reference,
    amount: parse_amount(amount),
    payee: parse_payee(payee.trim()),
  }
}

// A name that prints as nothing would leave the payee's line open for anyone to fill in.
fn parse_payee(text: Str) -> Payee {
  if not text.char_list().any(c => is_visible_letter(c) or c.is_digit()) { fail Refusal.bad_payee }
  Payee.of(text) else fail Refusal.bad_payee
}

// Unicode counts the Hangul fillers, which are ignorable, and two blank hieroglyphs as letters.
fn is_visible_letter(c: Char) -> Bool {
  unicode.is_letter(c)
    and not unicode.is_default_ignorable(c)
    and c is not '\u{13441}' | '\u{13442}'
}

// The point and both places are required, so that a count of cents can't pass for dollars.
fn parse_amount(text: Str) -> Amount {
  (dollars, after_point) = text.cut('.')
  cents = after_point else fail Refusal.bad_amount
  if not (is_digits(dollars) and is_digits(cents) and cents.size == 2) { fail Refusal.bad_amount }

  // It's well formed, so only its size can stop it from being read.
  figure = Dollars.read(text) else fail Refusal.amount_too_large
  Amount.of(figure) else fail Refusal.amount_too_large
}

fn is_digits(text: Str) -> Bool {
  not text.is_empty() and text.bytes.all(byte => byte.is_digit())
}
