// Tidies pasted text, and loses none of its ink in doing so.
import unicode
import ./ink { ink, ink_of_both, ink_of_joined, ink_of_words, is_ink, narrow_ink, narrowed }

// Characters that labels use in place of plain ASCII.
table plain_form(character: Char) -> Str? {
  '，' or '、'                           => ", "
  '；' or '•' or '·' or '●' or '|'       => "; "
  '：'                                   => ":"
  '（'                                   => "("
  '）'                                   => ")"
  '［' or '【' or '〔'                   => "["
  '］' or '】' or '〕'                   => "]"
  '\u{ff5b}'                             => "\{"
  '\u{ff5d}'                             => "}"
  '’' or '′'                             => "'"
  '‐' or '‑' or '–'                      => "-"
  '％'                                   => "%"
  '＜'                                   => "<"
  '＞'                                   => ">"
  '≦'                                    => "≤"
  '≧'                                    => "≥"
  '\u{200b}' or '\u{ad}' or '\u{feff}' or '\r' => ""
  '\t' or '\u{a0}' or '\u{1680}' or '\u{2000}'..='\u{200a}' => " "
  '\u{202f}' or '\u{205f}' or '\u{3000}' => " "
  '\u{b}' or '\u{c}' or '\u{85}' or '\u{2028}' or '\u{2029}' => "\n"
  else                                   => none
}

fn add_plainly(edit plain: Text, character: Char) {
  claim ink(plain) == ink(old plain) + [Int(character)].filter(is_ink).map(narrowed)

  spec before = plain
  if plain_form(character) is some(form) {
    proof ink_of_both(before, form)
    prove ink(form) == [Int(character)].filter(is_ink).map(narrowed)
    plain.add(form)
  } else {
    proof utf8_push(before, Int(character))
    plain.push_char(character)
  }
}

pub fn in_plain_form(text: Str) -> Text {
  claim ink(result) == narrow_ink(text)

  var plain = ""
  characters = text.char_list()
  for at, character in characters {
    invariant ink(plain) == characters[..at].map(each => Int(each)).filter(is_ink).map(narrowed)

    add_plainly(edit plain, character)
  }

  plain
}

// The stars and stops that labels put around a name.
const marks: List<Text> = [" ", "*", ".", "†", "°", "-", ","]

fn without_a_mark(name: Str) -> Str? {
  claim if result is some(rest) { ink(rest) == ink(name) and rest.size < name.size }

  for mark in marks {
    prove ink(mark) == []
    if name.strip_prefix(mark) is some(rest) { return rest }
    if name.strip_suffix(mark) is some(rest) { return rest }
  }

  none
}

// Joins up a wrapped name, and trims the marks around it. A dash that stands alone joins nothing.
pub fn tidy(piece: Str) -> Text {
  claim ink(result) == ink(piece)

  dashed = piece.replace("\n-\n", " - ")
  spaced = dashed.replace(" -\n", " - ")
  unwrapped = spaced.replace("-\n", "-")
  words = unwrapped.words().list()
  joined = words.join(" ")
  proof utf8_chars_replaced(piece, "\n-\n", " - ", is_ink)
  proof utf8_chars_replaced(dashed, " -\n", " - ", is_ink)
  proof utf8_chars_replaced(spaced, "-\n", "-", is_ink)
  proof ink_of_words(unwrapped)
  proof ink_of_joined(words, " ")

  var name: Str = joined
  while without_a_mark(name) is some(shorter) { name = shorter }

  name
}

pub fn lower_words(text: Str) -> List<Text> {
  lower = unicode.lower(text)
  words = unicode.split_where(lower, character => not unicode.is_word_char(character))
  words.filter(word => not word.is_empty()).map(word => Text(word))
}
