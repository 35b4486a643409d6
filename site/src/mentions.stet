// Finds the words and signs of the parts' headings, wherever they are in a list in plain form.
import unicode
import ./parts { Part }

// This heads the actives, but many Thai labels put it over their whole list instead.
pub const key_ingredients = "ส่วนประกอบสำคัญ"

table Wording   | words: Str            | part: Part {
  active        | "active ingredient"   | :actives
  thai_active   | key_ingredients       | :actives
  thai_short    | "สารสำคัญ"             | :actives
  inactive      | "inactive ingredient" | :main
  other         | "other ingredient"    | :main
  thai_other    | "ส่วนประกอบอื่น"         | :main
  may_contain   | "may contain"         | :colors
  peut_contenir | "peut contenir"       | :colors
  typed_sign    | "+/-"                 | :colors
  sign          | "±"                   | :colors
}

// One that runs on into other letters, as "May contains" does, is only good for a warning.
pub data Mention { part: Part, start: Size, end: Size, stands_alone: Bool }

const spaces = ascii_set(" \n")
const before_figure = ascii_set(" \n)]}")

// What a heading may have around and between its words.
pub const marks = ascii_set(" \n/,;:.-()[]\{}")

// Where these words end, if they come next. A line may wrap between them.
fn end_of(words: Str, text: [u8], at: Size) -> Size? {
  var end = at
  for word in words.words() {
    end = text.skip(end, spaces)
    if not text[end..].starts_with_no_case_ascii(word) { return none }
    end += word.size
  }

  end
}

fn with_plural(text: [u8], end: Size) -> Size {
  if text.get(end) is some('s' | 'S') and has_latin_letter(text, end - 1) { return end + 1 }
  end_of("(s)", text, end) else end_of("(ๆ)", text, end) else end_of("ๆ", text, end) else end
}

fn has_latin_letter(text: [u8], at: Int) -> Bool { text.get(at) is some('a'..='z' | 'A'..='Z') }

// Whether a sign that ends here is part of a name or an amount, as in "(±)-Menthol" or "2% ± 0.1".
fn leads_on(text: [u8], end: Size) -> Bool {
  (next, _) = text.decode_char(text.skip(end, before_figure)) else return false
  next is '-' | '−' | '－' or unicode.digit_value(next) is not none
}

fn Wording.mention_at(self, text: [u8], start: Size) -> Mention? {
  if not text[start..].starts_with_no_case_ascii(@words.bytes[..1]) { return none }
  var end = try end_of(@words, text, start)
  if @part != :colors { end = with_plural(text, end) }
  if self is :typed_sign | :sign and leads_on(text, end) { return none }

  // "Bioactive ingredients" doesn't mention the actives, but "TalcMay contain" has only lost a
  // space.
  is_latin = has_latin_letter(@words, 0)
  if is_latin and @part != :colors and has_latin_letter(text, start - 1) { return none }
  runs_on = is_latin and has_latin_letter(text, end)
  Mention { part: @part, start, end, stands_alone: not runs_on }
}

pub fn find(text: Str) -> List<Mention> {
  var found = List<Mention>()
  for start in 0..text.size {
    for wording in Wording.all {
      if wording.mention_at(text, start) is some(mention) { found.push(mention) }
    }
  }

  found
}

// Whether the line that starts here has the end of a heading that began on an earlier one.
pub fn is_wrapped_at(text: Str, line_start: Size) -> Bool {
  var word_start = text[..line_start].trim_end().size
  while has_latin_letter(text, word_start - 1) { word_start -= 1 }

  Wording.all.any(
    wording => wording.mention_at(text, word_start) is some(mention) and mention.end > line_start
  )
}

// The first mention of each part in these texts, as it's written.
pub fn first_of_each(texts: [Str]) -> List<(Part, Text)> {
  var firsts = Map<Part, Text>()
  for text in texts {
    for mention in find(text) {
      words = text[mention.start..mention.end].words().list().join(" ")
      if not firsts.has(mention.part) { firsts[mention.part] = words }
    }
  }

  firsts.map((part, words) => (part, words))
}

const plurals: List<Text> = ["(s)", "s", "(ๆ)", "ๆ", ""]

// Whether this has the words of a part's heading, and no others. Only such a text is ever dropped
// as one, whatever `find` says.
pub fn says_only(text: Str, part: Part) -> Bool {
  claim if result { text != "" }

  written = text.lower_ascii().words().list().join("")
  var rest = copy written
  for wording in Wording.all {
    if wording.part != part { continue }
    for plural in plurals {
      rest = rest.replace(wording.words.replace(" ", "") + plural, "")
    }
  }

  rest != written and rest.trim_chars(marks).is_empty()
}
