// Tells whether names are in alphabetical order, in any of the ways that labels file them.
import unicode

// The last of these puts "1,2-Hexanediol" under H.
type Filing = letter_by_letter | word_by_word | without_numbers

fn Filing.counts(self, character: Char) -> Bool {
  // Thai tone marks only settle ties.
  if character is '\u{e47}'..='\u{e4c}' { return false }
  match self {
    :letter_by_letter => unicode.is_word_char(character)
    :word_by_word => unicode.is_word_char(character) or character is ' ' | '-' | '/'
    :without_numbers => unicode.is_word_char(character) and not unicode.is_digit(character)
  }
}

fn Filing.key(self, name: Str) -> List<Char> {
  var key = unicode.lower(name).char_list().filter(character => @counts(character))

  // A Thai vowel that's written before its consonant is filed after it.
  for at in reverse 1..key.size {
    if key[at - 1] is 'เ'..='ไ' { key.swap(at - 1, at) }
  }

  key
}

pub fn is_in_order(names: [Text]) -> Bool {
  Filing.all.any(filing => {
    keys = names.map(name => filing.key(name))
    keys == keys.sorted()
  })
}

expect is_in_order(["1,2-Hexanediol", "aloe", "BHT", "C12-15 Alkyl Benzoate", "Carbomer"])
expect is_in_order(["Glycerin", "1,2-Hexanediol", "Mica"])
expect is_in_order(["Tea Tree Oil", "Teak"]) and is_in_order(["Teak", "Tea Tree Oil"])
expect is_in_order(["กลีเซอรีน", "เกลือ", "น้ำ", "น้ำหอม", "ไมกา", "วิตามินอี"])
expect not is_in_order(["Aloe", "Mica", "Glycerin"]) and not is_in_order(["น้ำ", "เกลือ"])
