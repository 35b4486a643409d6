// Splits one part of a list into names, by whichever separator it uses.
import ./amount_breaks { is_in_amount, is_in_limit, is_inside_figure }
import ./brackets { is_outside }
import ./ink { ink, ink_around, ink_of_all, ink_of_both, leaves_open, starts_outside_brackets }
import ./locants
import ./nearby { with_ascii_figures }
import ./plain { tidy }
import ./positions { ascends }

// A list with commas may have some semicolons too.
pub type Separator = comma | semicolon | line_break | full_stop

fn separates(text: Str, at: Size, separator: Separator) -> Bool {
  require at < text.size
  claim if result { text[at] is ',' | ';' | '\n' | '.' }

  match (separator, text[at]) {
    (:comma, ',') => not is_inside_word(text, at) and not is_in_limit(text, at)
    (:comma | :semicolon, ';') => true
    (:line_break, '\n') => not is_in_amount(text, at)
    (:full_stop, '.') => text.bytes.get(at + 1) is some(' ' | '\n') and not is_in_amount(text, at)
    else => false
  }
}

// Whether the comma at this position is part of a figure or of a chemical name.
fn is_inside_word(text: Str, at: Size) -> Bool {
  before = with_ascii_figures(nearby.before(text, at))
  after = with_ascii_figures(nearby.after(text, at))
  is_inside_figure(before, after) or locants.is_inside_name(before, after)
}

// The positions of the separators, which are all those that are outside brackets.
pub fn cuts(text: Str, separator: Separator) -> List<Size> {
  claim every at in result { at < text.size and is_outside(text, at) }
  claim every at in result { separates(text, at, separator) }
  claim every at in 0..text.size {
    if is_outside(text, at) and separates(text, at, separator) { result.has(at) }
  }

  claim ascends(result)

  places = brackets.outside(text)
  var found = List<Size>()
  for done, at in places {
    invariant every place in places[..done] {
      if place < text.size and separates(text, place, separator) { found.has(place) }
    }

    if at < text.size and separates(text, at, separator) { found.push(at) }
  }

  found
}

pub fn names_between(text: Str, separator: Separator) -> List<Text> {
  claim ink_of_all(result) == ink(text) and starts_outside_brackets(result)

  ends = cuts(text, separator)
  var names = List<Text>(), start: Size = 0
  for end in ends {
    // The names have all that's been read, and leave no bracket open.
    invariant ink_of_all(names) == ink(text.bytes[..start])
    invariant starts_outside_brackets(names) and not leaves_open(ink_of_all(names))

    add_name(edit names, text[start..end])
    proof ink_up_to_cut(text, start, end)
    start = end + 1
  }

  add_name(edit names, text[start..])
  proof ink_of_both(text.bytes[..start], text.bytes[start..])
  names
}

fn add_name(edit names: List<Text>, piece: Str) {
  proved require starts_outside_brackets(names) and not leaves_open(ink_of_all(names))
  claim ink_of_all(names) == ink_of_all(old names) + ink(piece) and starts_outside_brackets(names)

  name = tidy(piece)
  if not name.is_empty() { names.push(name) }
}

proof fn ink_up_to_cut(text: Str, start: Int, end: Int) {
  require 0 <= start <= end < text.size,
    is_utf8(text.bytes[..start]),
    text[end] is ',' | ';' | '\n' | '.'
  claim ink(text.bytes[..end]) == ink(text.bytes[..start]) + ink(text.bytes[start..end])
  claim ink(text.bytes[..end + 1]) == ink(text.bytes[..end]) and is_utf8(text.bytes[..end + 1])

  ink_of_both(text.bytes[..start], text.bytes[start..end])
  ink_around(text, end)
  ink_of_both(text.bytes[..end], [text[end]])
}

// A part's names, by each separator that it might use.
data Splits {
  by_commas: List<Text>,
  by_semicolons: List<Text>,
  by_lines: List<Text>,
  by_stops: List<Text>,
}

// In a list that has commas, a line break is only where the label wrapped. Other lists use a line,
// a sentence or a semicolon for each ingredient, and have only the odd comma, as in "Alcohol,
// Denat.".
fn Splits.best_separator(self) -> Separator {
  (commas, semicolons) = (@by_commas.size - 1, @by_semicolons.size - 1)
  (lines, stops) = (@by_lines.size - 1, @by_stops.size - 1)
  if max(lines, stops) <= 2 * commas {
    if semicolons > 2 * (commas - semicolons) { :semicolon } else { :comma }
  } else if stops > lines {
    :full_stop
  } else {
    :line_break
  }
}

fn Splits.names(self, separator: Separator) -> [Text] {
  match separator {
    :comma => @by_commas
    :semicolon => @by_semicolons
    :line_break => @by_lines
    :full_stop => @by_stops
  }
}

// Whether the separators that were passed over may well have stood between ingredients.
fn Splits.are_mixed(self, used: Separator) -> Bool {
  if used is :line_break | :full_stop { return @by_commas.size > 1 }
  max(@by_commas.size, @by_lines.size) > @names(used).size
}

// One part's names, by its own separator, and whether it may have others too.
pub fn read_part(text: Str) -> (List<Text>, Bool) {
  claim ink_of_all(result.0) == ink(text) and starts_outside_brackets(result.0)

  splits = Splits {
    by_commas: names_between(text, :comma),
    by_semicolons: names_between(text, :semicolon),
    by_lines: names_between(text, :line_break),
    by_stops: names_between(text, :full_stop),
  }

  separator = splits.best_separator()
  (splits.names(separator), splits.are_mixed(separator))
}

pub fn has_commas(text: Str) -> Bool { not cuts(text, :comma).is_empty() }
