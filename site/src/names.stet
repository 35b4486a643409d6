// How two spellings of a name are compared.
import unicode
import ./glossary { Entry }
import ./spelling { depth, listed, matches_loosely, spelling, unbracketed }

// Case, spaces and punctuation don't count, so "PEG 40" and "peg-40" have the same key.
pub fn key(name: Str) -> Text {
  claim result.char_list() == spelling(name)

  text_of(unicode.name_key(name).char_list().filter(character => unicode.is_word_char(character)))
}

fn text_of(characters: [Char]) -> Text {
  claim result.char_list() == characters

  var text = ""
  for character in characters {
    proof utf8_push(text, Int(character))
    text.push_char(character)
  }

  text
}

pub fn without_brackets(name: Str) -> Text {
  claim result.char_list() == unbracketed(name.char_list())

  characters = name.char_list()
  var kept = List<Char>(), open = 0
  for at, character in characters {
    invariant kept == unbracketed(characters[..at]) and open == depth(characters[..at])

    match character {
      '(' | '[' => open += 1
      ')' | ']' => open = max(open - 1, 0)
      else => if open == 0 {
        kept.push(if character == '\\' { '/' } else { character })
      }
    }
  }

  text_of(kept)
}

// The key is that of one of this entry's names.
pub spec fn is_key_of(found: Text, entry: Entry) -> Bool {
  found.char_list() != [] and any name in listed(entry) { spelling(name) == found.char_list() }
}

// The ways to read a name on a label, from the most literal. Each is a list of keys, and an entry
// has to have all the keys of one. So "Aqua/Water" is water, but "Dimethicone/Vinyl Dimethicone
// Crosspolymer" isn't dimethicone. Brackets are only ever dropped, since "Moon Complex (Water)"
// isn't water either.
pub fn readings(written: Str) -> List<List<Text>> {
  claim result.size > 0 and result[0] == [key(written)]
  claim every keys in result {
    every entry: Entry {
      if every found in keys { is_key_of(found, entry) } { matches_loosely(written, entry) }
    }
  }

  bare = without_brackets(written)
  [[key(written)], [key(bare)], bare.split('/').list().map(part => key(part))]
}

// How many bytes have to be added, dropped or changed to turn one key into another.
pub fn distance(from: [u8], to: [u8]) -> Int {
  var previous = List.filled_by(to.size + 1, count => count)
  for row, wanted in from {
    var current: List<Int> = [row + 1]
    for column, byte in to {
      changed = previous[column] + if byte == wanted { 0 } else { 1 }
      current.push(min(changed, min(previous[column + 1], current[column]) + 1))
    }

    previous = current
  }

  previous[to.size]
}

expect distance("kitten", "sitting") == 3 and distance("", "oil") == 3
