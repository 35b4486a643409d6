// What it means for a name on a label to be one of an entry's names. The page never runs this. It
// shares no code with names.stet, so that a looser reading there can't go unnoticed.
import unicode
import ./glossary { Entry }

// A name's letters, accents and digits, in order and in one case.
pub spec fn spelling(name: Str) -> [Char] {
  unicode.name_key(name).char_list().filter(character => unicode.is_word_char(character))
}

pub spec fn listed(entry: Entry) -> [Text] { [entry.name] + entry.synonyms }

pub spec fn is_one_of(name: Str, entry: Entry) -> Bool {
  spelling(name) != [] and any other in listed(entry) { spelling(other) == spelling(name) }
}

// It's one of the entry's names as it stands, or with its brackets dropped, or else every part of
// it between slashes is.
pub spec fn stands_for(written: Str, entry: Entry) -> Bool {
  is_one_of(written, entry) or any bare: Text {
    bare.char_list() == unbracketed(written.char_list())
      and (is_one_of(bare, entry) or every part in bare.split('/') { is_one_of(part, entry) })
  }
}

// The characters that are outside () and [], with each backslash read as a slash.
pub spec fn unbracketed(characters: [Char]) -> [Char] {
  last = characters.last() else return []
  before = characters[..characters.size - 1]
  if last is '(' | ')' | '[' | ']' or depth(before) > 0 { return unbracketed(before) }
  unbracketed(before) + [if last == '\\' { '/' } else { last }]
}

pub spec fn depth(characters: [Char]) -> Int {
  claim 0 <= result <= characters.size

  last = characters.last() else return 0
  before = depth(characters[..characters.size - 1])
  match last {
    '(' | '[' => before + 1
    ')' | ']' => max(before - 1, 0)
    else => before
  }
}

// A name with no brackets or slashes has just one reading. So it can't get a job by starting like a
// known name, by containing one, or by being a letter or a digit away from one.
pub proof fn a_plain_name_has_to_match(written: Str, entry: Entry) {
  require not written.has('/')
  require every character in written.char_list() { character is not '(' | ')' | '[' | ']' | '\\' }
  claim if stands_for(written, entry) {
    any other in listed(entry) { spelling(other) == spelling(written) }
  }

  nothing_is_dropped(written.char_list())
  prove every bare: Text {
    if bare.char_list() == written.char_list() { bare == written }
  } by {
    utf8_back(bare, written)
  }

  parts_join(written, '/', written)
}

proof fn nothing_is_dropped(characters: [Char]) {
  require every character in characters { character is not '(' | ')' | '[' | ']' | '\\' }
  claim unbracketed(characters) == characters and depth(characters) == 0

  if characters.size > 0 { nothing_is_dropped(characters[..characters.size - 1]) }
}
