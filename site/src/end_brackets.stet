// Brackets at the start or end of a name may hold half of it, as in "Alcohol (Benzyl)". So they're
// only ignored if their words say nothing new about which ingredient it is.
import unicode
import ./glossary { Entry }
import ./spelling {
  depth, folded, has_harmless_ends, is_harmless, is_in_harmless_word, is_kept, is_lost_at_an_end,
  is_one_part, is_word, is_word_at,
}

const qualities: List<Text> = [
  "organic", "certified", "natural", "vegetable", "pure", "virgin", "cold", "pressed", "nano",
]

pub fn can_be_ignored(written: Str, entry: Entry) -> Bool {
  claim if result { has_harmless_ends(folded(written), entry) }

  characters = unicode.name_key(written).char_list()
  letters = letters_at_ends(characters)
  if letters.is_empty() { return true }

  // Punctuation may stand between two words, as in "Cold-Pressed", or inside one, as in "C.I.".
  harmless = harmless_words(entry)
  for done, at in letters {
    invariant every place in letters[..done] { is_in_harmless_word(characters, place, entry) }

    if harmless.has(word_at(characters, at, :any_mark)) { continue }
    if not harmless.has(word_at(characters, at, :gap)) { return false }
  }

  true
}

// Where the letters are that are in brackets at an end of the name, or of a part between slashes.
fn letters_at_ends(characters: [Char]) -> List<Size> {
  claim every at in 0..characters.size {
    if is_lost_at_an_end(characters, at) { result.has(at) }
  }

  // Those that are `trailing` are at the end, unless more of the same part comes after them.
  var found = List<Size>(), trailing = List<Size>(), last_kept: Size? = none, open = 0
  for at, character in characters {
    invariant open == depth(characters[..at])
    invariant every place in 0..at {
      if is_lost_at_an_end(characters, place) { found.has(place) or trailing.has(place) }
    }

    invariant if last_kept is some(kept) {
      kept < at and is_kept(characters, kept) and is_one_part(characters, kept, at)
    }

    invariant every place in trailing { last_kept is some(kept) and kept < place < at }

    match character {
      '(' | '[' => open += 1
      ')' | ']' => open = max(open - 1, 0)
      '/' | '\\' if open == 0 => {
        found.extend(trailing)
        trailing.clear()
        last_kept = none
      }
      else => if open == 0 and unicode.is_word_char(character) {
        trailing.clear()
        last_kept = at
      } else if open > 0 and unicode.is_letter(character) {
        if last_kept is none { found.push(at) } else { trailing.push(at) }
      }
    }
  }

  found + trailing
}

// The qualities, and each word of the entry's own names.
fn harmless_words(entry: Entry) -> List<List<Char>> {
  claim every word in result { is_harmless(word, entry) }

  var words = qualities.map(quality => quality.char_list())
  for name in entry.all_names() {
    characters = unicode.name_key(name).char_list()
    for at, character in characters {
      if not unicode.is_word_char(character) { continue }
      if at > 0 and unicode.is_word_char(characters[at - 1]) { continue }
      words.push(word_at(characters, at, :any_mark))
      words.push(word_at(characters, at, :gap))
    }
  }

  words
}

// What a word runs up to.
type Edge = any_mark | gap

fn Edge.is_at(self, character: Char) -> Bool {
  not unicode.is_word_char(character)
    and (self == :any_mark
      or character.is_space()
      or character is '/' | '\\' | '(' | ')' | '[' | ']')
}

// The letters and digits of the word that's at this place.
fn word_at(characters: [Char], at: Size, edge: Edge) -> List<Char> {
  require at < characters.size, unicode.is_word_char(characters[at])
  claim is_word_at(result, characters, at)

  from = (characters[..at].find_last_where(character => edge.is_at(character)) else -1) + 1
  to = at
    + (characters[at..].find_where(character => edge.is_at(character)) else characters.size - at)
  word = characters[from..to].filter(character => unicode.is_word_char(character))
  prove is_word(word, characters, from, to)
  word
}
