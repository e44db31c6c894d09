// Why the text that `in_words` writes reads back as the words that were chosen.
part of words

// Each word's name, followed by a space.
spec fn spaced(words: [Word]) -> [u8] {
  last = words.last() else return []
  spaced(words[..words.size - 1]) + last.name + " "
}

spec fn names(words: [Word]) -> [List<u8>] {
  claim result.size == words.size

  last = words.last() else return []
  names(words[..words.size - 1]) + [last.name.bytes]
}

proof fn name_is_plain(word: Word) {
  claim plain(word.name) == word.name and not word.name.bytes.has(' ') and word.name != "and"
  claim word.name.size > 0 and word.name[0] < 128
}

proof fn name_is_its_own(word: Word) { claim word_named(word.name) == word }

proof fn names_read_back(words: [Word]) {
  claim words_named(names(words)) == words
  claim every name in names(words) { name != "and" }

  if words.last() is some(last) {
    name_is_its_own(last)
    names_read_back(words[..words.size - 1])
  }
}

proof fn splits_into_names(words: [Word], rest: [u8]) {
  claim (spaced(words) + rest).parts(' ') == names(words) + rest.parts(' ')

  if words.last() is some(last) {
    name_is_plain(last)
    splits_into_names(words[..words.size - 1], last.name + " " + rest)
  }
}

spec fn unit_after(words: [Word], unit: [u8]) -> [u8] {
  unit + if words == [Word.one] { "" } else { "s" }
}

proof fn count_reads_back(words: [Word], unit: [u8]) {
  require (number_said(words) == 1) == (words == [Word.one])

  claim count_read(names(words) + [unit_after(words, unit)], unit) == number_said(words)

  names_read_back(words)
}

proof fn reads_back(dollars: [Word], cents: [Word], first: [u8], second: [u8]) {
  require (number_said(dollars) == 1) == (dollars == [Word.one])
  require (number_said(cents) == 1) == (cents == [Word.one])
  require plain(first) == spaced(dollars) + unit_after(dollars, "dollar")
  require plain(second) == spaced(cents) + unit_after(cents, "cent")

  claim if number_said(dollars) is some(whole) and number_said(cents) is some(rest) {
    if 0 <= rest < 100 { cents_read(first + " and " + second) == whole * 100 + rest }
  }

  spec before = names(dollars) + [unit_after(dollars, "dollar")]
  spec after = names(cents) + [unit_after(cents, "cent")]
  prove plain(first).parts(' ') == before by {
    splits_into_names(dollars, unit_after(dollars, "dollar"))
  }

  prove plain(second).parts(' ') == after by { splits_into_names(cents, unit_after(cents, "cent")) }
  prove plain(first + " and " + second) == plain(first) + " " + "and" + " " + plain(second)
  spec tokens = plain(first + " and " + second).parts(' ')
  prove tokens == before + ["and".bytes] + after by {
    parts_join("and", ' ', plain(second))
    parts_join(plain(first), ' ', "and" + " " + plain(second))
  }

  prove tokens.find_where(token => token == "and") == before.size by { names_read_back(dollars) }
  prove tokens[..before.size] == before and tokens[before.size + 1..] == after
  count_reads_back(dollars, "dollar")
  count_reads_back(cents, "cent")
}
