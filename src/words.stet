// Writes an amount in words, for the face of a cheque.
part proofs/words

import ./cheque { Amount }

// The first twenty are in order from zero, and the tens follow.
table Word  | value: Int {
  zero      | 0
  one       | 1
  two       | 2
  three     | 3
  four      | 4
  five      | 5
  six       | 6
  seven     | 7
  eight     | 8
  nine      | 9
  ten       | 10
  eleven    | 11
  twelve    | 12
  thirteen  | 13
  fourteen  | 14
  fifteen   | 15
  sixteen   | 16
  seventeen | 17
  eighteen  | 18
  nineteen  | 19
  twenty    | 20
  thirty    | 30
  forty     | 40
  fifty     | 50
  sixty     | 60
  seventy   | 70
  eighty    | 80
  ninety    | 90
  hundred   | 100
  thousand  | 1_000
  million   | 1_000_000
}

// As in "One thousand two hundred thirty-four dollars and zero cents".
pub fn in_words(amount: Amount) -> Text {
  // Whoever reads the cheque gets exactly the amount, and finds no word out of place.
  claim cents_read(result) == amount.units

  // Zero cents is written out.
  claim if amount.units % 100 == 0 { result.ends_with(" and zero cents") }

  // Nothing comes between an exact "thousand" or "million" and "dollars".
  claim if amount.units > 0 and amount.units % 100_000 == 0 {
    scale = if amount.units % 100_000_000 == 0 { "million" } else { "thousand" }
    result.ends_with(scale + " dollars and zero cents")
  }

  (dollars, cents) = wording(amount)
  text = "{phrase(dollars, "dollar")} and {phrase(cents, "cent")}"
  proof reads_back(dollars, cents, phrase(dollars, "dollar"), phrase(cents, "cent"))
  prove plain(text[..1].upper_ascii() + text[1..]) == plain(text)
  "{text[..1].upper_ascii()}{text[1..]}"
}

// Returns the words for the dollars, and those for the cents.
fn wording(amount: Amount) -> (List<Word>, List<Word>) {
  // Whoever reads the words gets exactly the amount, and finds no word out of place.
  claim number_said(result.0) is some(dollars)
    and number_said(result.1) is some(cents)
    and 0 <= cents < 100
    and dollars * 100 + cents == amount.units

  // Zero cents is written out.
  claim if amount.units % 100 == 0 { result.1 == [Word.zero] }

  (number_words(amount.units / 100), number_words(amount.units % 100))
}

fn number_words(number: Int) -> List<Word> {
  require 0 <= number < 1_000_000_000
  claim number_said(result) == number
  claim if number == 0 { result == [Word.zero] }
  claim if number == 1 { result == [Word.one] }

  // Nothing follows the "thousand" or the "million" of an exact one.
  claim if number > 0 and number % 1_000 == 0 {
    result.last() == if number % 1_000_000 == 0 { Word.million } else { Word.thousand }
  }

  if number == 0 { return [:zero] }

  var words = List<Word>()
  millions = number / 1_000_000
  if millions > 0 {
    add_group(edit words, millions)
    words.push(:million)
  }

  thousands = number / 1_000 % 1_000
  if thousands > 0 {
    add_group(edit words, thousands)
    words.push(:thousand)
  }

  add_group(edit words, number % 1_000)
  words
}

// Adds the words for three digits, of which there are none for 000.
fn add_group(edit words: List<Word>, group: Int) {
  require 0 <= group < 1_000
  claim if reading(old words).is_valid and reading(old words).group == 0 {
    reading(words) == Reading { ..reading(old words), group }
  }

  claim if group == 0 { words == old words } else { words.size > 0 }

  if group >= 100 {
    words.push(word_below_twenty(group / 100))
    words.push(:hundred)
  }

  var rest = group % 100
  if rest >= 20 {
    words.push(tens_word(rest / 10))
    rest %= 10
  }

  if rest > 0 { words.push(word_below_twenty(rest)) }
}

fn word_below_twenty(number: Int) -> Word {
  require 0 <= number < 20
  claim result.value == number

  Word.all[number]
}

fn tens_word(tens: Int) -> Word {
  require 2 <= tens <= 9
  claim result.value == tens * 10

  Word.all[Int(Word.twenty) + tens - 2]
}

// Spells the words out, with a hyphen as in "forty-two", and ends with the unit.
fn phrase(words: [Word], unit: Str) -> Text {
  claim plain(result) == spaced(words) + plain(unit) + if words == [Word.one] { "" } else { "s" }
  claim if words.last() is some(last) and last is not :one {
    result.ends_with(last.name + " " + unit + "s")
  }

  claim if words == [Word.zero] { result == "zero " + unit + "s" }
  claim words.size == 0 or result[0] < 128

  var text = ""
  for index, word in words {
    invariant plain(text) == spaced(words[..index])
    invariant index == 0 or text[0] < 128
    invariant if index == words.size and index > 0 { text.ends_with(words[index - 1].name + " ") }

    proof name_is_plain(word)
    is_hyphenated =
      20 <= word.value <= 90 and words.get(index + 1) is some(next) and next.value < 10
    text.add(word.name)
    text.add(if is_hyphenated { "-" } else { " " })
  }

  if words == [Word.one] { "{text}{unit}" } else { "{text}{unit}s" }
}

// ## How a reader takes the words

// Returns none unless the text is a number of dollars, "and", and a number of cents below 100.
pub spec fn cents_read(text: [u8]) -> Int? {
  tokens = plain(text).parts(' ')
  at = try tokens.find_where(token => token == "and")
  dollars = try count_read(tokens[..at], "dollar")
  cents = try count_read(tokens[at + 1..], "cent")
  if 0 <= cents < 100 { dollars * 100 + cents } else { none }
}

// A capital or a hyphen makes no difference to the reader.
spec fn plain(text: [u8]) -> [u8] {
  text.map(c => if c == '-' { ' ' } else { c.lower_ascii() })
}

// Reads a number and then its unit, which is singular for one alone.
spec fn count_read(tokens: [List<u8>], unit: [u8]) -> Int? {
  last = try tokens.last()
  count = try number_said(try words_named(tokens[..tokens.size - 1]))
  if last == unit + if count == 1 { "" } else { "s" } { count } else { none }
}

spec fn words_named(tokens: [List<u8>]) -> [Word]? {
  last = tokens.last() else return []
  (try words_named(tokens[..tokens.size - 1])) + [try word_named(last)]
}

spec fn word_named(token: [u8]) -> Word? { Word.all.first_where(word => word.name == token) }

// `total` has the millions and thousands that have been read, and `group` what has come since.
spec data Reading { is_valid: Bool, total: Int, group: Int }

// Returns none unless the words are a number in good English, with nothing to spare.
spec fn number_said(words: [Word]) -> Int? {
  if words == [Word.zero] { return 0 }
  end = reading(words)
  if end.is_valid and words.size > 0 { end.total + end.group } else { none }
}

spec fn reading(words: [Word]) -> Reading {
  word = words.last() else return Reading { is_valid: true, total: 0, group: 0 }
  so_far = reading(words[..words.size - 1])
  is_valid = so_far.is_valid and may_follow(so_far, word)
  if word.value >= 1_000 {
    Reading { is_valid, total: so_far.total + so_far.group * word.value, group: 0 }
  } else if word is :hundred {
    Reading { is_valid, total: so_far.total, group: so_far.group * 100 }
  } else {
    Reading { is_valid, total: so_far.total, group: so_far.group + word.value }
  }
}

spec fn may_follow(so_far: Reading, word: Word) -> Bool {
  is_after_tens = so_far.group % 100 >= 20 and so_far.group % 10 == 0
  match word {
    :zero => false
    :hundred => 1 <= so_far.group <= 9
    :thousand => so_far.group > 0 and so_far.total % 1_000_000 == 0
    :million => so_far.group > 0 and so_far.total == 0
    else => so_far.group % 100 == 0 or (word.value < 10 and is_after_tens)
  }
}
