// Takes a pasted ingredient list apart.
import unicode
import ./brackets { is_left_open, is_outside }
import ./footnote { cut_footnote }
import ./headings { Headings, Opening, cut_actives, cut_colors, ends_with_colors_heading }
import ./ink { ends_closed, ink, ink_around, ink_of_both, is_ink, leaves_open, makes_up }
import ./mentions
import ./parts { Part }
import ./plain { in_plain_form, lower_words, tidy }
import ./separators { cuts, has_commas, names_between, read_part }

pub fn has_open_bracket(text: Str) -> Bool { is_left_open(in_plain_form(text)) }

// Whether a sentence ends inside this name, as it does where a comma was scanned as a full stop.
pub fn runs_on(name: Str) -> Bool {
  names_between(name, :full_stop)
      .count(part => part.size > 3 and unicode.is_letter(part.char_list()[0]))
    > 1
}

// Whether a name has text on both sides of a colon, as it does if a heading has run into it. One in
// brackets or between digits, as in "CI 15850:1", doesn't count.
pub fn may_hold_heading(name: Str) -> Bool {
  characters = name.char_list()
  first = characters.find_where(unicode.is_word_char) else return false
  last = characters.find_last_where(unicode.is_word_char) else return false
  outside = Set.of(brackets.outside(name))
  var offset = 0
  for at, character in characters {
    if character == ':' and first < at < last and outside.has(offset) {
      if not (unicode.is_digit(characters[at - 1]) and unicode.is_digit(characters[at + 1])) {
        return true
      }
    }

    offset += character.utf8_size()
  }

  false
}

const list_headings: List<Text> = [
  "ingredient", "ingrédient", "inci", "composition", "ส่วนประกอบ", "ส่วนผสม", "전성분", "成分",
]

// Whether this says "Ingredients", in one language or several, and nothing else.
pub fn is_bare_heading(text: Str) -> Bool {
  words = lower_words(text)
  not words.is_empty() and words.all(word => list_headings.has(word.strip_suffix("s") else word))
}

// Thai and Chinese have no spaces, so a heading may be part of a word. But "inci" is also part of
// "Zinci Oxidum".
fn mentions_heading(text: Str) -> Bool {
  lower_words(text).any(word => {
    list_headings.any(heading => word == heading or (heading != "inci" and word.contains(heading)))
  })
}

// Whether a colon between these two comes after the list has begun.
fn is_mid_list(before: Str, after: Str) -> Bool {
  claim result or not leaves_open(ink(before))

  is_left_open(before)
    or has_commas(before)
    or before.lines().size > 2
    or (cuts(before, :full_stop).size > 1 and not has_commas(after))
}

// The colon of the first line that begins with just "Ingredients" and a colon. A line that starts
// with a note's mark doesn't, nor does the second half of a wrapped "Inactive ingredients:".
fn list_colon(text: Str) -> Size? {
  claim if result is some(at) { at < text.size and text[at] == ':' and is_outside(text, at) }

  var start: Size? = 0
  for at in brackets.outside(text) {
    if at == text.size { break }
    if text[at] == '\n' { start = at + 1 }
    if text[at] != ':' { continue }
    line_start = start.take() else continue
    line = text[line_start..at]
    if is_bare_heading(line)
        and not ["*", "†", "°"].any(mark => line.trim().starts_with(mark))
        and not mentions.is_wrapped_at(text, line_start) {
      return at
    }
  }

  none
}

// Returns a heading such as "Ingredients", with whatever comes before it, and then the rest.
fn cut_heading(text: Str) -> (Str, Str) {
  claim ink(result.0) + ink(result.1) == ink(text) and not leaves_open(ink(result.0))
  claim text.ends_with(result.1)

  first = cut_first_heading(text)
  at = list_colon(text) else return first
  if at == first.0.size { return first }

  // That line starts nothing if it's in the footnote, or the label is in parts.
  end = text.size - cut_footnote(first.1).1.size
  if at >= end or cut_actives(text[..end]) is not none { return first }
  proof ink_around(text, at)
  (text[..at], text[at + 1..])
}

// A heading that ends at the first colon or is the first line, with any product name before it.
fn cut_first_heading(text: Str) -> (Str, Str) {
  claim ink(result.0) + ink(result.1) == ink(text) and not leaves_open(ink(result.0))
  claim text.ends_with(result.1)

  (before, after) = text.cut(':')
  is_heading = mentions_heading(before.trim().lines().last() else "")
  if is_heading and after is some(list) and not is_mid_list(before, list) {
    proof ink_around(text, before.size)
    return (before, list)
  }

  (first_line, below) = text.cut('\n')
  if not is_bare_heading(first_line) or is_left_open(first_line) { return ("", text) }
  prove ink(first_line) + ink(below else "") == ink(text) by {
    if below is not none { ink_around(text, first_line.size) }
  }

  (first_line, below else "")
}

// Returns all but the footnote, cut where its main list starts, and then the footnote.
fn cut_ends(whole: Str) -> (Opening, Str) {
  claim result.0.is_sound() and result.0.all_ink() + ink(result.1) == ink(whole)
  claim result.1.is_empty() or not leaves_open(result.0.all_ink())

  (heading, rest) = cut_heading(whole)
  (list, footnote) = cut_footnote(rest)
  text = whole[..whole.size - footnote.size]
  proof ink_of_both(text, footnote)
  prove text.bytes + footnote.bytes == whole.bytes
  prove ink(text) + ink(footnote) == ink(heading) + ink(list) + ink(footnote)
  proof ends_closed(ink(heading), ink(list))
  if cut_actives(text) is some(opening) { return (opening, footnote) }

  // The first colon may be the colors', as in "Ingredients Talc. May contain: Mica".
  if ends_with_colors_heading(heading) { return (Opening.unpaired("", text), footnote) }
  (Opening.unpaired(heading, list), footnote)
}

// The pieces of what's before the list in which a part's heading would be a stray. Over a list with
// no actives, ส่วนประกอบสำคัญ isn't one.
fn doubtful_start(opening: Opening) -> List<Str> {
  if opening.actives_heading != "" { return [opening.before] }
  opening.before.split_text(mentions.key_ingredients)
}

// The names are in the label's order, and `names` are the main list's. What's taken for a heading
// or a footnote is kept, so that the page can say what it has left out. `strays` are the words of a
// part's heading where they start nothing.
pub data Parts {
  heading: Text,
  headings: Headings = Headings {},
  actives: List<Text> = [],
  names: List<Text>,
  colors: List<Text> = [],
  footnote: Text,
  is_mixed: Bool = false,
  strays: List<(Part, Text)> = [],
}

pub fn take_apart(pasted: Str) -> Parts {
  claim makes_up(
    pasted, result.heading, result.headings, result.actives, result.names, result.colors,
    result.footnote,
  )

  whole = in_plain_form(pasted)
  proof utf8_chars_trimmed(whole, is_ink)
  (opening, footnote) = cut_ends(whole.trim())
  closing = cut_colors(opening.rest)
  (actives, are_actives_mixed) = read_part(opening.actives)
  (names, are_names_mixed) = read_part(closing.main)
  (colors, are_colors_mixed) = read_part(closing.colors)
  Parts {
    heading: tidy(opening.before),
    headings: Headings {
      actives: opening.actives_heading,
      main: opening.main_heading,
      colors: closing.heading,
      inner: closing.inner_heading.map(inner => Text(inner)),
    },
    actives,
    names,
    colors,
    footnote: tidy(footnote),
    is_mixed: are_actives_mixed or are_names_mixed or are_colors_mixed,
    strays: mentions.first_of_each(
      doubtful_start(opening) + [opening.actives, closing.main, closing.colors, footnote]
    ),
  }
}
