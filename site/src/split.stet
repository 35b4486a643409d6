// Takes a pasted ingredient list apart.
import unicode
import ./amount_breaks { is_in_amount, is_in_limit, is_inside_figure }
import ./brackets { ascends, is_left_open, is_outside }
import ./headings { Headings, Opening, cut_actives, cut_colors, ends_with_colors_heading }
import ./ink {
  ends_closed, ink, ink_around, ink_of_all, ink_of_both, is_ink, leaves_open, makes_up,
  starts_outside_brackets,
}
import ./locants
import ./mentions
import ./nearby { with_ascii_figures }
import ./parts { Part }
import ./plain { in_plain_form, tidy }

pub fn has_open_bracket(text: Str) -> Bool { is_left_open(in_plain_form(text)) }

// A list with commas may have some semicolons too.
type Separator = comma | semicolon | line_break | full_stop

fn separates(text: Str, at: Size, separator: Separator) -> Bool {
  require at < text.size
  claim if result { text[at] is ',' | ';' | '\n' | '.' }

  match (separator, text[at]) {
    (:comma, ',') => not is_inside_word(text, at) and not is_in_limit(text, at)
    (:comma | :semicolon, ';') => true
    (:line_break, '\n') => not is_in_amount(text, at)
    (:full_stop, '.') => text.bytes.get(at + 1) is some(' ' | '\n') and not is_in_amount(text, at)
    else => false
  }
}

// Whether the comma at this position is part of a figure or of a chemical name.
fn is_inside_word(text: Str, at: Size) -> Bool {
  before = with_ascii_figures(nearby.before(text, at))
  after = with_ascii_figures(nearby.after(text, at))
  is_inside_figure(before, after) or locants.is_inside_name(before, after)
}

// The positions of the separators, which are all those that are outside brackets.
fn cuts(text: Str, separator: Separator) -> List<Size> {
  claim every at in result { at < text.size and is_outside(text, at) }
  claim every at in result { separates(text, at, separator) }
  claim every at in 0..text.size {
    if is_outside(text, at) and separates(text, at, separator) { result.has(at) }
  }

  claim ascends(result)

  places = brackets.outside(text)
  var found = List<Size>()
  for done, at in places {
    invariant every place in places[..done] {
      if place < text.size and separates(text, place, separator) { found.has(place) }
    }

    if at < text.size and separates(text, at, separator) { found.push(at) }
  }

  found
}

fn names_between(text: Str, separator: Separator) -> List<Text> {
  claim ink_of_all(result) == ink(text) and starts_outside_brackets(result)

  ends = cuts(text, separator)
  var names = List<Text>(), start: Size = 0
  for end in ends {
    // The names have all that's been read, and leave no bracket open.
    invariant ink_of_all(names) == ink(text.bytes[..start])
    invariant starts_outside_brackets(names) and not leaves_open(ink_of_all(names))

    add_name(edit names, text[start..end])
    proof ink_up_to_cut(text, start, end)
    start = end + 1
  }

  add_name(edit names, text[start..])
  proof ink_of_both(text.bytes[..start], text.bytes[start..])
  names
}

fn add_name(edit names: List<Text>, piece: Str) {
  proved require starts_outside_brackets(names) and not leaves_open(ink_of_all(names))
  claim ink_of_all(names) == ink_of_all(old names) + ink(piece) and starts_outside_brackets(names)

  name = tidy(piece)
  if not name.is_empty() { names.push(name) }
}

proof fn ink_up_to_cut(text: Str, start: Int, end: Int) {
  require 0 <= start <= end < text.size,
    is_utf8(text.bytes[..start]),
    text[end] is ',' | ';' | '\n' | '.'
  claim ink(text.bytes[..end]) == ink(text.bytes[..start]) + ink(text.bytes[start..end])
  claim ink(text.bytes[..end + 1]) == ink(text.bytes[..end]) and is_utf8(text.bytes[..end + 1])

  ink_of_both(text.bytes[..start], text.bytes[start..end])
  ink_around(text, end)
  ink_of_both(text.bytes[..end], [text[end]])
}

// In a list that has commas, a line break is only where the label wrapped. Other lists use a line,
// a sentence or a semicolon for each ingredient, and have only the odd comma, as in "Alcohol,
// Denat.".
fn best_separator(text: Str) -> Separator {
  commas = names_between(text, :comma).size - 1
  semicolons = names_between(text, :semicolon).size - 1
  lines = names_between(text, :line_break).size - 1
  stops = names_between(text, :full_stop).size - 1
  if max(lines, stops) <= 2 * commas {
    if semicolons > 2 * (commas - semicolons) { :semicolon } else { :comma }
  } else if stops > lines {
    :full_stop
  } else {
    :line_break
  }
}

// Whether the separators that were passed over may well have stood between ingredients.
fn has_mixed_separators(text: Str, used: Separator) -> Bool {
  by_commas = names_between(text, :comma).size
  if used is :line_break | :full_stop { return by_commas > 1 }
  max(by_commas, names_between(text, :line_break).size) > names_between(text, used).size
}

// Whether a sentence ends inside this name, as it does where a comma was scanned as a full stop.
pub fn runs_on(name: Str) -> Bool {
  names_between(name, :full_stop)
      .count(part => part.size > 3 and unicode.is_letter(part.char_list()[0]))
    > 1
}

// Whether a name has text on both sides of a colon, as it does if a heading has run into it. One in
// brackets or between digits, as in "CI 15850:1", doesn't count.
pub fn may_hold_heading(name: Str) -> Bool {
  characters = name.char_list()
  first = characters.find_where(unicode.is_word_char) else return false
  last = characters.find_last_where(unicode.is_word_char) else return false
  outside = Set.of(brackets.outside(name))
  var offset = 0
  for at, character in characters {
    if character == ':' and first < at < last and outside.has(offset) {
      if not (unicode.is_digit(characters[at - 1]) and unicode.is_digit(characters[at + 1])) {
        return true
      }
    }

    offset += character.utf8_size()
  }

  false
}

fn has_commas(text: Str) -> Bool { not cuts(text, :comma).is_empty() }

const list_headings: List<Text> = [
  "ingredient", "ingrédient", "inci", "composition", "ส่วนประกอบ", "ส่วนผสม", "전성분", "成分",
]

fn lower_words(text: Str) -> List<Text> {
  lower = unicode.lower(text)
  words = unicode.split_where(lower, character => not unicode.is_word_char(character))
  words.filter(word => not word.is_empty()).map(word => Text(word))
}

// Whether this says "Ingredients", in one language or several, and nothing else.
pub fn is_bare_heading(text: Str) -> Bool {
  words = lower_words(text)
  not words.is_empty() and words.all(word => list_headings.has(word.strip_suffix("s") else word))
}

// Thai and Chinese have no spaces, so a heading may be part of a word. But "inci" is also part of
// "Zinci Oxidum".
fn mentions_heading(text: Str) -> Bool {
  lower_words(text).any(word => {
    list_headings.any(heading => word == heading or (heading != "inci" and word.contains(heading)))
  })
}

// Whether a colon between these two comes after the list has begun.
fn is_mid_list(before: Str, after: Str) -> Bool {
  claim result or not leaves_open(ink(before))

  is_left_open(before)
    or has_commas(before)
    or before.lines().size > 2
    or (cuts(before, :full_stop).size > 1 and not has_commas(after))
}

// The colon of the first line that begins with just "Ingredients" and a colon. A line that starts
// with a note's mark doesn't, nor does the second half of a wrapped "Inactive ingredients:".
fn list_colon(text: Str) -> Size? {
  claim if result is some(at) { at < text.size and text[at] == ':' and is_outside(text, at) }

  var start: Size? = 0
  for at in brackets.outside(text) {
    if at == text.size { break }
    if text[at] == '\n' { start = at + 1 }
    if text[at] != ':' { continue }
    line_start = start.take() else continue
    line = text[line_start..at]
    if is_bare_heading(line)
        and not ["*", "†", "°"].any(mark => line.trim().starts_with(mark))
        and not mentions.is_wrapped_at(text, line_start) {
      return at
    }
  }

  none
}

// Returns a heading such as "Ingredients", with whatever comes before it, and then the rest.
fn cut_heading(text: Str) -> (Str, Str) {
  claim ink(result.0) + ink(result.1) == ink(text) and not leaves_open(ink(result.0))
  claim text.ends_with(result.1)

  first = cut_first_heading(text)
  at = list_colon(text) else return first
  if at == first.0.size { return first }

  // That line starts nothing if it's in the footnote, or the label is in parts.
  end = text.size - cut_footnote(first.1).1.size
  if at >= end or cut_actives(text[..end]) is not none { return first }
  proof ink_around(text, at)
  (text[..at], text[at + 1..])
}

// A heading that ends at the first colon or is the first line, with any product name before it.
fn cut_first_heading(text: Str) -> (Str, Str) {
  claim ink(result.0) + ink(result.1) == ink(text) and not leaves_open(ink(result.0))
  claim text.ends_with(result.1)

  (before, after) = text.cut(':')
  is_heading = mentions_heading(before.trim().lines().last() else "")
  if is_heading and after is some(list) and not is_mid_list(before, list) {
    proof ink_around(text, before.size)
    return (before, list)
  }

  (first_line, below) = text.cut('\n')
  if not is_bare_heading(first_line) or is_left_open(first_line) { return ("", text) }
  prove ink(first_line) + ink(below else "") == ink(text) by {
    if below is not none { ink_around(text, first_line.size) }
  }

  (first_line, below else "")
}

fn starts_a_note(text: Str) -> Bool {
  [". *", ".\n*", "\n\n*"].any(start => text.starts_with(start))
}

fn has_star_after_name(list: Str) -> Bool {
  list.words().list().any(word => word.has('*') and not word.starts_with("*"))
}

// Whether a star that starts a sentence begins a note. Some labels put one in front of each organic
// ingredient instead, and it's safer to list a note than to lose an ingredient.
fn is_footnote(list: Str, note: Str) -> Bool {
  has_star_after_name(list) or (has_commas(list) and (list.has('*') or not has_commas(note)))
}

// A star that only starts a line may also be a bullet, or be where a list wrapped.
fn is_footnote_line(list: Str) -> Bool {
  has_star_after_name(list)
    and not list.trim().starts_with("*")
    and list.trim().bytes.last() is not some(',' | ';')
}

// No ingredient is named by these words alone.
const note_words: List<Text> = [
  "agriculture", "bio", "certified", "denotes", "derived", "fair", "farming", "from", "grown",
  "ingredient", "ingredients", "natural", "naturally", "of", "organic", "organically", "origin",
  "trade", "wild", "ออร์แกนิก", "ออร์แกนิค",
]

const longest_usual_note = 200

fn is_usual_note(rest: Str) -> Bool {
  if not rest.starts_with("*") or rest.size > longest_usual_note { return false }
  words = lower_words(rest)
  not words.is_empty() and words.all(word => note_words.has(word))
}

fn footnote_start(text: Str) -> Size? {
  claim if result is some(at) { is_outside(text, at) }

  places = brackets.outside(text)
  sentence = places.first_where(place => starts_a_note(text[place..]))
  line = places.first_where(place => text[place..].starts_with("\n*"))
  places.first_where(at => {
    (at == sentence and is_footnote(text[..at], text[at..]))
      or (at == line and is_footnote_line(text[..at]))
      or is_usual_note(text[at..])
  })
}

// Returns the list, and then a closing note such as "*From organic farming".
fn cut_footnote(text: Str) -> (Str, Str) {
  claim ink(result.0) + ink(result.1) == ink(text) and text.ends_with(result.1)
  claim result.1.is_empty() or not leaves_open(ink(result.0))

  at = footnote_start(text) else return (text, "")
  proof ink_of_both(text.bytes[..at], text.bytes[at..])
  (text[..at], text[at..])
}

// One part's names, by its own separator, and whether it may have others too.
fn read_part(text: Str) -> (List<Text>, Bool) {
  claim ink_of_all(result.0) == ink(text) and starts_outside_brackets(result.0)

  separator = best_separator(text)
  (names_between(text, separator), has_mixed_separators(text, separator))
}

// Returns all but the footnote, cut where its main list starts, and then the footnote.
fn cut_ends(whole: Str) -> (Opening, Str) {
  claim result.0.is_sound() and result.0.all_ink() + ink(result.1) == ink(whole)
  claim result.1.is_empty() or not leaves_open(result.0.all_ink())

  (heading, rest) = cut_heading(whole)
  (list, footnote) = cut_footnote(rest)
  text = whole[..whole.size - footnote.size]
  proof ink_of_both(text, footnote)
  prove text.bytes + footnote.bytes == whole.bytes
  prove ink(text) + ink(footnote) == ink(heading) + ink(list) + ink(footnote)
  proof ends_closed(ink(heading), ink(list))
  if cut_actives(text) is some(opening) { return (opening, footnote) }

  // The first colon may be the colors', as in "Ingredients Talc. May contain: Mica".
  if ends_with_colors_heading(heading) { return (Opening.unpaired("", text), footnote) }
  (Opening.unpaired(heading, list), footnote)
}

// The pieces of what's before the list in which a part's heading would be a stray. Over a list with
// no actives, ส่วนประกอบสำคัญ isn't one.
fn doubtful_start(opening: Opening) -> List<Str> {
  if opening.actives_heading != "" { return [opening.before] }
  opening.before.split_text(mentions.key_ingredients)
}

// The names are in the label's order, and `names` are the main list's. What's taken for a heading
// or a footnote is kept, so that the page can say what it has left out. `strays` are the words of a
// part's heading where they start nothing.
pub data Parts {
  heading: Text,
  headings: Headings = Headings {},
  actives: List<Text> = [],
  names: List<Text>,
  colors: List<Text> = [],
  footnote: Text,
  is_mixed: Bool = false,
  strays: List<(Part, Text)> = [],
}

pub fn take_apart(pasted: Str) -> Parts {
  claim makes_up(
    pasted, result.heading, result.headings, result.actives, result.names, result.colors,
    result.footnote,
  )

  whole = in_plain_form(pasted)
  proof utf8_chars_trimmed(whole, is_ink)
  (opening, footnote) = cut_ends(whole.trim())
  closing = cut_colors(opening.rest)
  (actives, are_actives_mixed) = read_part(opening.actives)
  (names, are_names_mixed) = read_part(closing.main)
  (colors, are_colors_mixed) = read_part(closing.colors)
  Parts {
    heading: tidy(opening.before),
    headings: Headings {
      actives: opening.actives_heading,
      main: opening.main_heading,
      colors: closing.heading,
      inner: closing.inner_heading.map(inner => Text(inner)),
    },
    actives,
    names,
    colors,
    footnote: tidy(footnote),
    is_mixed: are_actives_mixed or are_names_mixed or are_colors_mixed,
    strays: mentions.first_of_each(
      doubtful_start(opening) + [opening.actives, closing.main, closing.colors, footnote]
    ),
  }
}
