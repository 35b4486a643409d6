// The warnings that a list may not mean what the ranges take it to mean.
import unicode
import ./alphabet
import ./brackets
import ./ingredient { Ingredient }
import ./label { Label }
import ./parts { Part }
import ./separators { names_between }

pub type Caution =
  | open_bracket
  | stray_heading(part: Part, words: Text)
  | alphabetical
  | mixed_separators
  | runs_on(name: Text)
  | all_one_row(name: Text)
  | one_main_row(name: Text)
  | no_letters(name: Text)
  | repeated(name: Text)
  | may_hold_heading(name: Text)

// Each caution that applies is given, unless an earlier one has covered it.
pub fn find(label: Label) -> List<Caution> {
  var given = List<Caution>()
  for caution in about_layout(label) + about_joined_names(label) + about_rows(label.ingredients) {
    if not given.any(earlier => earlier.covers(caution)) { given.push(caution) }
  }

  given
}

// It's only said once that a row may be several ingredients. And a row that has been warned of
// isn't also said to hold a heading.
fn Caution.covers(self, later: Caution) -> Bool {
  if later is :may_hold_heading(name) { return @is_about(name) }
  @is_about_joined_names() and later.is_about_joined_names()
}

fn Caution.is_about_joined_names(self) -> Bool {
  self is :mixed_separators | :runs_on(_) | :all_one_row(_) | :one_main_row(_)
}

fn Caution.is_about(self, row_name: Str) -> Bool {
  match self {
    :open_bracket | :alphabetical | :mixed_separators => false
    :stray_heading(_, words) => row_name.contains(words)
    :runs_on(name) | :all_one_row(name) | :one_main_row(name) => name == row_name
    :no_letters(name) | :repeated(name) | :may_hold_heading(name) => name == row_name
  }
}

const ask_for_commas = "If it's more, put commas between them."

pub fn Caution.message(self) -> Text {
  match self {
    :open_bracket => "A bracket is never closed, so everything after it counts as one ingredient."
    :stray_heading(part, words) =>
      "“{words}” starts no part of the label here, so the ranges may be wrong. {rule_for(part)}"
    :alphabetical => "The main list is in alphabetical order, so its order may say nothing about amounts. The ranges assume that it does."
    :mixed_separators =>
      "This list has both commas and other breaks. Check that each row is one ingredient."
    :runs_on(name) => "“{name}” counts as one ingredient. {ask_for_commas}"
    :all_one_row(_) => "This all counts as one ingredient. {ask_for_commas}"
    :one_main_row(_) => "The main list counts as one ingredient. {ask_for_commas}"
    :no_letters(name) => "“{name}” counts as an ingredient. If it isn't one, the ranges are wrong."
    :repeated(name) => "{name} is listed more than once, and each counts as its own ingredient."
    :may_hold_heading(name) => "“{name}” may hold a heading, so the ranges may be wrong."
  }
}

table rule_for(part: Part) -> Str {
  :colors => "Colors have to come last, under one heading that isn't in a name's brackets."
  else    => "Actives have to come first, under one heading, and then the main list under “Inactive ingredients”."
}

// A shorter list could well be alphabetical by chance.
const fewest_alphabetical = 6

fn about_layout(label: Label) -> List<Caution> {
  var found = List<Caution>()
  if label.has_open_bracket { found.push(:open_bracket) }
  for (part, words) in label.strays { found.push(:stray_heading(part, words)) }

  has_actives = label.main.start > 0
  if has_actives
      and label.main.size() >= fewest_alphabetical
      and alphabet.is_in_order(label.main_rows().map(row => row.name)) {
    found.push(:alphabetical)
  }

  found
}

fn about_joined_names(label: Label) -> List<Caution> {
  var found = List<Caution>()
  if label.has_mixed_separators { found.push(:mixed_separators) }
  if label.ingredients.first_where(runs_on) is some(row) { found.push(:runs_on(row.name)) }
  if lone_long_name(label.ingredients) is some(name) { found.push(:all_one_row(name)) }
  if lone_long_name(label.main_rows()) is some(name) { found.push(:one_main_row(name)) }
  found
}

fn about_rows(rows: [Ingredient]) -> List<Caution> {
  var found = List<Caution>()
  if rows.first_where(has_no_letters) is some(row) { found.push(:no_letters(row.name)) }
  if rows.first_where(row => row.mention > 1) is some(row) { found.push(:repeated(row.name)) }
  for row in rows {
    if may_hold_heading(row) { found.push(:may_hold_heading(row.name)) }
  }

  found
}

// Whether a sentence ends inside an unknown name, as it does where a comma was scanned as a stop.
fn runs_on(row: Ingredient) -> Bool {
  if row.entry is not none or not row.name.has('.') { return false }
  sentences = names_between(row.name, :full_stop)
  sentences.count(words => words.size > 3 and unicode.is_letter(words.char_list()[0])) > 1
}

// The name of the only row, if that's unknown and has several words.
fn lone_long_name(rows: [Ingredient]) -> Text? {
  if rows is [only] and only.entry is none and only.name.has(' ') { only.name } else { none }
}

fn has_no_letters(row: Ingredient) -> Bool { not row.name.char_list().any(unicode.is_letter) }

// Whether an unknown name has text on both sides of a colon, as it does if a heading has run into
// it. One in brackets or between digits, as in "CI 15850:1", doesn't count. A name that leaves a
// bracket open isn't judged, since there's no telling where it was meant to end.
fn may_hold_heading(row: Ingredient) -> Bool {
  if row.entry is not none or not row.name.has(':') { return false }
  outside = Set.of(brackets.outside(row.name))
  if not outside.has(row.name.size) { return false }

  characters = row.name.char_list()
  first = characters.find_where(unicode.is_word_char) else return false
  last = characters.find_last_where(unicode.is_word_char) else return false
  var offset = 0
  for at, character in characters {
    if character == ':' and first < at < last and outside.has(offset) {
      if not (unicode.is_digit(characters[at - 1]) and unicode.is_digit(characters[at + 1])) {
        return true
      }
    }

    offset += character.utf8_size()
  }

  false
}
