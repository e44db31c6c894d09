import ./cheque { Dollars }

expect in_words(0) == "Zero dollars and zero cents"
expect in_words(0.01) == "Zero dollars and one cent"
expect in_words(1) == "One dollar and zero cents"
expect in_words(40.04) == "Forty dollars and four cents"
expect in_words(101.21) == "One hundred one dollars and twenty-one cents"
expect in_words(1_000) == "One thousand dollars and zero cents"
expect in_words(1_001) == "One thousand one dollars and zero cents"
expect in_words(20_000) == "Twenty thousand dollars and zero cents"
expect in_words(300_000) == "Three hundred thousand dollars and zero cents"
expect in_words(1_000_000) == "One million dollars and zero cents"
expect in_words(2_000_013.10) == "Two million thirteen dollars and ten cents"

expect in_words(999_999_999.99)
  == "Nine hundred ninety-nine million nine hundred ninety-nine thousand nine hundred ninety-nine"
    + " dollars and ninety-nine cents"

// A plain version, with spellings of its own.
fn plain_number(number: Int) -> Text {
  small = "zero one two three four five six seven eight nine ten eleven twelve thirteen fourteen"
    + " fifteen sixteen seventeen eighteen nineteen"
  tens = "- - twenty thirty forty fifty sixty seventy eighty ninety"
  for (size, name) in [(1_000_000, "million"), (1_000, "thousand"), (100, "hundred")] {
    if number < size { continue }
    head = "{plain_number(number / size)} {name}"
    return if number % size == 0 { head } else { "{head} {plain_number(number % size)}" }
  }

  if number < 20 { return small.words().list()[number] }
  ten = tens.words().list()[number / 10]
  if number % 10 == 0 { ten } else { "{ten}-{plain_number(number % 10)}" }
}

fn expect_plain_words(dollars: Int, cents: Int) {
  amount = Amount.of(Dollars.units(dollars * 100 + cents)) else panic("it can be printed")
  expect in_words(amount).lower_ascii()
    == "{plain_number(dollars)} {if dollars == 1 { "dollar" } else { "dollars" }} and "
      + "{plain_number(cents)} {if cents == 1 { "cent" } else { "cents" }}"
}

test "every three digits are spelled right in every place, and so is every number of cents" {
  for group in 0..1_000 {
    for places in [1, 1_000, 1_001, 1_000_000, 1_000_001, 1_001_000, 1_001_001] {
      expect_plain_words(group * places, group % 100)
    }
  }
}

test "any amount is written as the plain version writes it" (amount: Amount) {
  expect_plain_words(amount.units / 100, amount.units % 100)
}
