test "an amount is read exactly" (amount: Amount) {
  expect parse_amount("{amount.units / 100}.{(amount.units % 100).zero_pad(2)}") == amount
}

expect parse_amount("0.00") == 0
expect parse_amount("0000000000000000000000007.50") == 7.50
expect parse_amount("999999999.99") == 999_999_999.99

test "an amount above the maximum is refused, however large it is" {
  text =
    each("1000000000.00", "92233720368547758.07", "92233720368547758.08", "{"9".repeat(60)}.00")
  expect parse_amount(text) fails :amount_too_large
}

test "an amount needs digits, a point and two places" {
  text = each("", "5", "5.", ".50", "5.5", "5.505", "-5.00", "+5.00", "1,000.00", "1e3.00", "5.0.")
  expect parse_amount(text) fails :bad_amount
}

expect parse_order("r1 1.00  Café Müller & Co ").payee == "Café Müller & Co"
expect parse_order("r1 1.00 76").payee == "76"
expect parse_order("r1 1.00 東京").payee == "東京"
expect parse_order("r1 1.00 {"a".repeat(200)}").payee.size == 200

test "spaces around a payee are dropped, whatever their kind, and those inside it are kept" {
  space = each(" ", "\u{a0}", "\u{2003}", "\u{202f}", "\u{3000}", " \u{a0} ")
  name = each("Acme{space}Ltd", "a".repeat(200))
  expect parse("ISSUE r1 1.00 {space}{name}{space}") == parse("ISSUE r1 1.00 {name}")
  expect parse_order("r1 1.00 {space}{name}{space}").payee == name
}

test "a payee has to be printable" {
  payee = each("", "  ", "\u{a0}", "\u{200b}", "a\rb", "a\u{1b}[2J", "a\u{202e}b", "a".repeat(201))
  expect parse_order("r1 1.00 {payee}") fails :bad_payee
}

test "a letter that prints as nothing isn't a name, though a name may have one" {
  blank = each("\u{3164}", "\u{115f}", "\u{1160}", "\u{ffa0}", "\u{13441}", "\u{13442}")
  for payee in ["{blank}", "{blank} {blank}", "\u{a0}{blank}\u{200b}", "{blank}."] {
    expect parse_order("r1 1.00 {payee}") fails :bad_payee
  }

  expect parse_order("r1 1.00 한{blank}").payee == "한{blank}"

  // A register may hold one from before they were refused, and it still has to load.
  expect Payee.of(blank) is not none
}

test "a reference is a word of up to 64 printable ASCII characters" {
  expect parse_order("{"r".repeat(64)} 1.00 Acme").reference.size == 64
  expect parse_order("{each("", "é", "a\tb", "r".repeat(65))} 1.00 Acme") fails :bad_reference
}

test "a note's text is taken or refused just as a payee is" (any_text: Text) {
  text = each(
    any_text,
    "",
    "...",
    "\u{3164}",
    "a\tb",
    "a\u{202e}b",
    "\u{a0} Lost,  see 1002\u{3000}",
    " {"é".repeat(100)} ",
    "a".repeat(201),
  )
  order = parse_order("r1 1.00 {text}") catch _ {
    expect parse("NOTE 7 {text}") fails :bad_note
    return
  }

  expect parse("NOTE 7 {text}") == :change(:note(7, order.payee))
}

test "a note's number is read before its text" {
  number = each("", "x", "-7", "+7", "7x", " 7", "7\u{a0}", "9223372036854775808")
  expect parse("NOTE {number}{each("", " Torn", " ...")}") fails :unknown_number
}

expect parse("NOTE 007 1002") == :change(:note(7, "1002"))

test "any month is read as it's written" (month: YearMonth) {
  expect parse("CLOSE {month.year.zero_pad(4)}-{month.month.zero_pad(2)}") == :change(:close(month))
}

test "a month is four digits, a hyphen and two digits from 01 to 12" {
  text = each(
    "",
    "x",
    "open",
    "2026-00",
    "2026-13",
    "2026-1",
    "26-10",
    "02026-10",
    "+026-10",
    "2026-+1",
    "2026/10",
    "2026-10-01",
    " 2026-10",
    "2026-10 ",
    "２０２６-10",
  )
  expect parse("CLOSE {text}") fails :bad_month
  if text != "open" {
    expect parse("{each("STATEMENT", "TOTALS")} {text}") fails :bad_month
  }
}

expect parse("MONTHS 2026-10") fails :bad_request

test "any line is parsed or refused, without a panic" (line: List<u8>) {
  _ = parse(line) catch _ { return }
}
