// What it means for none of a pasted list to be lost. The page never runs this.
//
// A text's ink is its characters, in order, apart from the spaces and the punctuation that a label
// puts between and around its names. So it has every letter, digit and bracket, in any script.
import ./headings { Headings }

pub spec fn ink(text: [u8]) -> [Int] {
  claim every code in result { 0 <= code < 0x11_0000 } by { codes_are_small(text) }

  utf8_chars(text).filter(is_ink)
}

pub spec fn is_ink(code: Int) -> Bool { not is_blank(code) and not is_punctuation(code) }

spec fn is_blank(code: Int) -> Bool {
  code is 9..=13 | 0x20 | 0x85 | 0xa0 | 0xad | 0x1680 | 0x2000..=0x200b | 0x2028 | 0x2029 | 0x202f
    | 0x205f | 0x3000 | 0xfeff
}

spec fn is_punctuation(code: Int) -> Bool {
  code is ',' | ';' | ':' | '.' | '|' | '-' | '*' | '†' | '°' | '•' | '·' | '●' | '，' | '、' | '；'
    | '：' | '‐' | '‑' | '–'
}

// The same, with wide brackets, wide signs and curly marks read as the plain ones.
pub spec fn narrow_ink(text: [u8]) -> [Int] { ink(text).map(narrowed) }

pub spec fn narrowed(code: Int) -> Int {
  match code {
    '（' => '('
    '）' => ')'
    '［' | '【' | '〔' => '['
    '］' | '】' | '〕' => ']'
    '\u{ff5b}' => '{'
    '\u{ff5d}' => '}'
    '’' | '′' => '\''
    '％' => '%'
    '＜' => '<'
    '＞' => '>'
    '≦' => '≤'
    '≧' => '≥'
    else => code
  }
}

// Some stretch at the end opens more brackets of one kind than it closes.
pub spec fn leaves_open(marks: [Int]) -> Bool {
  opens_more(marks, '(', ')') or opens_more(marks, '[', ']') or opens_more(marks, '{', '}')
}

pub spec fn opens_more(marks: [Int], opener: Int, closer: Int) -> Bool {
  any start in 0..marks.size {
    marks[start..].count_of(opener) > marks[start..].count_of(closer)
  }
}

pub spec fn ink_of_all(names: [Text]) -> [Int] { names.flat_map(name => ink(name)) }

// No name starts inside a bracket that those before it have opened.
pub spec fn starts_outside_brackets(names: [Text]) -> Bool {
  every at in 0..names.size { not leaves_open(ink_of_all(names[..at])) }
}

// The list's heading, each part's heading and names, and the footnote have all of the pasted text's
// ink, once and in order. None of them starts inside a bracket, but for those around the colors.
pub spec fn makes_up(
  pasted: Str,
  heading: Str,
  headings: Headings,
  actives: [Text],
  names: [Text],
  colors: [Text],
  footnote: Str,
) -> Bool {
  listed = ink(heading)
    + ink_of_actives(headings, ink_of_all(actives))
    + ink_of_all(names)
    + ink_of_colors(headings, ink_of_all(colors))
  listed + ink(footnote) == narrow_ink(pasted)
    and not leaves_open(ink(heading))
    and actives_are_headed(headings, ink_of_all(actives))
    and colors_are_headed(headings, ink_of_all(names), ink_of_all(colors))
    and starts_outside_brackets(actives)
    and starts_outside_brackets(names)
    and starts_outside_brackets(colors)
    and (ink(footnote) == [] or not leaves_open(listed))
}

pub spec fn ink_of_actives(headings: Headings, actives: [Int]) -> [Int] {
  ink(headings.actives) + actives + ink(headings.main)
}

pub spec fn ink_of_colors(headings: Headings, colors: [Int]) -> [Int] {
  inner = headings.inner else return ink(headings.colors) + colors
  ink(headings.colors) + [Int('[')] + ink(inner) + colors + [Int(']')]
}

// There are only actives between their two headings, and only colors after theirs.
pub spec fn actives_are_headed(headings: Headings, actives: [Int]) -> Bool {
  (headings.start_actives() and not leaves_open(actives)) or ink_of_actives(headings, actives) == []
}

pub spec fn colors_are_headed(headings: Headings, names: [Int], colors: [Int]) -> Bool {
  (headings.start_colors()
      and not leaves_open(names)
      and (headings.inner is none or not leaves_open(colors)))
    or ink_of_colors(headings, colors) == []
}

// A name and its printed amount have all the ink of what was written, apart from any parentheses
// around the amount.
pub spec fn comes_apart(written: Str, name: Str, printed: Str) -> Bool {
  ink(written) == ink(name) + ink(printed)
    or ink(written) == ink(name) + [Int('(')] + ink(printed) + [Int(')')]
}

proof fn codes_are_small(text: [u8]) {
  claim every code in utf8_chars(text) { 0 <= code < 0x11_0000 }

  if text.size > 0 and utf8_whole(text, 0) { codes_are_small(text[utf8_width(text[0])..]) }
}

pub proof fn ink_of_both(first: [u8], second: [u8]) {
  require is_utf8(first)
  claim ink(first + second) == ink(first) + ink(second)
}

pub proof fn ink_of_three(text: Str, start: Int, end: Int) {
  require 0 <= start <= end <= text.size, text.is_boundary(start), text.is_boundary(end)
  claim ink(text.bytes[..end]) == ink(text.bytes[..start]) + ink(text.bytes[start..end])
  claim ink(text) == ink(text.bytes[..end]) + ink(text.bytes[end..])

  ink_of_both(text.bytes[..start], text.bytes[start..end])
  ink_of_both(text.bytes[..end], text.bytes[end..])
}

pub proof fn ink_of_enclosed(text: Str, open: Int, close: Int) {
  require 0 <= open < close < text.size, text[open] == '[', text[close] == ']'
  claim ink(text)
    == ink(text.bytes[..open])
      + [Int('[')]
      + ink(text.bytes[open + 1..close])
      + [Int(']')]
      + ink(text.bytes[close + 1..])

  ink_of_next(text, open, open + 1)
  ink_of_three(text, open + 1, close)
  ink_of_three(text, close, close + 1)
}

// What comes after closed brackets leaves one open just if the whole does.
pub proof fn ends_closed(first: [Int], second: [Int]) {
  claim leaves_open(first + second) or not leaves_open(second)
  claim leaves_open(first) or leaves_open(second) or not leaves_open(first + second)

  opens_more_after(first, second, '(', ')')
  opens_more_after(first, second, '[', ']')
  opens_more_after(first, second, '{', '}')
}

proof fn opens_more_after(first: [Int], second: [Int], opener: Int, closer: Int) {
  claim if opens_more(second, opener, closer) { opens_more(first + second, opener, closer) }
  claim if opens_more(first + second, opener, closer) {
    opens_more(first, opener, closer) or opens_more(second, opener, closer)
  }

  prove every start in 0..second.size { (first + second)[first.size + start..] == second[start..] }
}

// Taking one more character from the front of what's left.
pub proof fn ink_of_next(text: Str, at: Int, next: Int) {
  require 0 <= at < text.size, text.is_boundary(at), next == at + utf8_width(text[at])
  claim text.is_boundary(next)
  claim ink(text.bytes[..next]) == ink(text.bytes[..at]) + [utf8_point(text, at)].filter(is_ink)

  utf8_chars_cut(text, at)
  ink_of_both(text.bytes[..at], text.bytes[at..next])
}

// An ASCII byte that isn't ink can be cut at.
pub proof fn ink_around(text: [u8], at: Int) {
  require is_utf8(text), 0 <= at < text.size, text[at] < 128, not is_ink(text[at])
  claim is_utf8(text[..at]) and is_utf8(text[at + 1..])
  claim ink(text) == ink(text[..at]) + ink(text[at + 1..])

  utf8_chars_around(text, at, is_ink)
}

pub proof fn ink_of_words(text: [u8]) {
  require is_utf8(text)
  decreases text.size
  claim text.word_list().flat_map(word => ink(word)) == ink(text)

  if text.size == 0 { return }
  if text.word_start(0) > 0 {
    ink_around(text, 0)
    ink_of_words(text[1..])
    prove text[1..].word_start(0) == text.word_start(0) - 1
    start = text.word_start(0)
    if start < text.size {
      end = text.word_end(start + 1)
      prove text[1..].word_end(start) == end - 1
    }
  } else {
    end = text.word_end(1)
    utf8_chars_cut(text, end)
    ink_of_words(text[end..])
  }
}

pub proof fn ink_of_joined(parts: [[u8]], separator: Str) {
  require ink(separator) == [], every part in parts { is_utf8(part) }
  decreases parts.size
  claim is_utf8(parts.join(separator))
  claim ink(parts.join(separator)) == parts.flat_map(part => ink(part))

  if parts.size <= 1 { return }
  (most, last) = (parts[..parts.size - 1], parts[parts.size - 1])
  ink_of_joined(most, separator)
  ink_of_both(most.join(separator), separator)
}

pub proof fn one_more_name(names: [Text], name: Text) {
  require starts_outside_brackets(names), not leaves_open(ink_of_all(names))
  claim starts_outside_brackets(names + [name])
  claim ink_of_all(names + [name]) == ink_of_all(names) + ink(name)
}
