// What it means for a name on a label to be one of an entry's names. The page never runs this. It
// shares no code with names.stet, so that a looser reading there can't go unnoticed.
import unicode
import ./glossary { Entry }

// A name's letters, accents and digits, in order and in one case.
pub spec fn spelling(name: Str) -> [Char] {
  unicode.name_key(name).char_list().filter(character => unicode.is_word_char(character))
}

pub spec fn listed(entry: Entry) -> [Text] { [entry.name] + entry.synonyms }

pub spec fn is_one_of(name: Str, entry: Entry) -> Bool {
  spelling(name) != [] and any other in listed(entry) { spelling(other) == spelling(name) }
}

// It's one of the entry's names as it stands, or else once it has lost brackets that it can spare.
pub spec fn stands_for(written: Str, entry: Entry) -> Bool {
  is_one_of(written, entry)
    or (matches_loosely(written, entry) and has_harmless_ends(folded(written), entry))
}

// It's one of the entry's names as it stands, or with all its brackets dropped, or else every part
// of it between slashes is. That's only enough for the page to ask.
pub spec fn matches_loosely(written: Str, entry: Entry) -> Bool {
  is_one_of(written, entry) or any bare: Text {
    bare.char_list() == unbracketed(written.char_list())
      and (is_one_of(bare, entry) or every part in bare.split('/') { is_one_of(part, entry) })
  }
}

// The characters that are outside () and [], with each backslash read as a slash.
pub spec fn unbracketed(characters: [Char]) -> [Char] {
  last = characters.last() else return []
  before = characters[..characters.size - 1]
  if last is '(' | ')' | '[' | ']' or depth(before) > 0 { return unbracketed(before) }
  unbracketed(before) + [if last == '\\' { '/' } else { last }]
}

pub spec fn depth(characters: [Char]) -> Int {
  claim 0 <= result <= characters.size

  last = characters.last() else return 0
  before = depth(characters[..characters.size - 1])
  match last {
    '(' | '[' => before + 1
    ')' | ']' => max(before - 1, 0)
    else => before
  }
}

// All of a name's characters, in one case.
pub spec fn folded(name: Str) -> [Char] { unicode.name_key(name).char_list() }

// Each letter that's in brackets is inside the name, or else in a word that's harmless.
pub spec fn has_harmless_ends(characters: [Char], entry: Entry) -> Bool {
  every at in 0..characters.size {
    if is_lost_at_an_end(characters, at) { is_in_harmless_word(characters, at, entry) }
  }
}

pub spec fn is_in_harmless_word(characters: [Char], at: Int, entry: Entry) -> Bool {
  any word: List<Char> {
    is_word_at(word, characters, at) and is_harmless(word, entry)
  }
}

pub spec fn is_lost_at_an_end(characters: [Char], at: Int) -> Bool {
  0 <= at < characters.size
    and unicode.is_letter(characters[at])
    and depth(characters[..at]) > 0
    and not is_inside(characters, at)
}

// Some of the name is kept on each side, with no slash that's kept in between.
pub spec fn is_inside(characters: [Char], at: Int) -> Bool {
  any before in 0..at {
    any after in at + 1..characters.size {
      is_kept(characters, before)
        and is_kept(characters, after)
        and is_one_part(characters, before, after)
    }
  }
}

pub spec fn is_kept(characters: [Char], at: Int) -> Bool {
  0 <= at < characters.size
    and unicode.is_word_char(characters[at])
    and depth(characters[..at]) == 0
}

pub spec fn is_one_part(characters: [Char], from: Int, to: Int) -> Bool {
  0 <= from and to <= characters.size and every at in from..to {
    characters[at] is not '/' | '\\' or depth(characters[..at]) > 0
  }
}

pub spec fn is_harmless(word: [Char], entry: Entry) -> Bool {
  qualities = [
    "organic", "certified", "natural", "vegetable", "pure", "virgin", "cold", "pressed", "nano",
  ]
  (any quality in qualities { quality.char_list() == word }) or any name in listed(entry) {
    any at in 0..folded(name).size { is_word_at(word, folded(name), at) }
  }
}

pub spec fn is_word_at(word: [Char], characters: [Char], at: Int) -> Bool {
  0 <= at < characters.size and any from in 0..=at {
    any to in at + 1..=characters.size { is_word(word, characters, from, to) }
  }
}

// The word is the letters and digits of this stretch, which has none just outside it. It may have
// punctuation in it, as "C.I." does, but no space.
pub spec fn is_word(word: [Char], characters: [Char], from: Int, to: Int) -> Bool {
  0 <= from < to <= characters.size
    and (from == 0 or not unicode.is_word_char(characters[from - 1]))
    and (to == characters.size or not unicode.is_word_char(characters[to]))
    and (every inner in characters[from..to] {
      unicode.is_word_char(inner) or not inner.is_space()
    })
    and word == characters[from..to].filter(character => unicode.is_word_char(character))
}

// A name with no brackets or slashes has just one reading. So it can't get a job by starting like a
// known name, by containing one, or by being a letter or a digit away from one.
pub proof fn a_plain_name_has_to_match(written: Str, entry: Entry) {
  require not written.has('/')
  require every character in written.char_list() { character is not '(' | ')' | '[' | ']' | '\\' }
  claim if stands_for(written, entry) {
    any other in listed(entry) { spelling(other) == spelling(written) }
  }

  nothing_is_dropped(written.char_list())
  prove every bare: Text {
    if bare.char_list() == written.char_list() { bare == written }
  } by {
    utf8_back(bare, written)
  }

  parts_join(written, '/', written)
}

proof fn nothing_is_dropped(characters: [Char]) {
  require every character in characters { character is not '(' | ')' | '[' | ']' | '\\' }
  claim unbracketed(characters) == characters and depth(characters) == 0

  if characters.size > 0 { nothing_is_dropped(characters[..characters.size - 1]) }
}
