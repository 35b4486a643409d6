// Takes a pasted ingredient list apart.
import unicode
import ./locants

// Characters that labels use in place of plain ASCII.
table plain_form(character: Char) -> Str? {
  '，' or '、'                     => ", "
  '；' or '•' or '·' or '●' or '|' => "; "
  '：'                             => ":"
  '（'                             => "("
  '）'                             => ")"
  '［' or '【'                     => "["
  '］' or '】'                     => "]"
  '’' or '′'                       => "'"
  '‐' or '‑' or '–'                => "-"
  '％'                             => "%"
  '\u{200b}' or '\u{ad}' or '\r'   => ""
  '\t' or '\u{a0}' or '\u{3000}'   => " "
  else                             => none
}

fn in_plain_form(text: Str) -> Text {
  var plain = ""
  for character in text.chars {
    if plain_form(character) is some(form) { plain.add(form) } else { plain.push_char(character) }
  }

  plain
}

fn is_opener(byte: u8) -> Bool { byte is '(' | '[' | '{' }

fn is_closer(byte: u8) -> Bool { byte is ')' | ']' | '}' }

// Some stretch of the text that ends here opens more brackets than it closes.
spec fn is_in_brackets(text: [u8], at: Int) -> Bool {
  any start in 0..at {
    text[start..at].count(is_opener) > text[start..at].count(is_closer)
  }
}

// A closing bracket that was never opened is ignored.
fn depth_after(depth: Size, byte: u8) -> Size {
  if is_opener(byte) {
    depth + 1
  } else if is_closer(byte) and depth > 0 {
    depth - 1
  } else {
    depth
  }
}

pub fn has_open_bracket(text: Str) -> Bool {
  var depth: Size = 0
  for byte in in_plain_form(text).bytes { depth = depth_after(depth, byte) }
  depth > 0
}

type Separator = comma | line_break | full_stop

fn separates(text: Str, at: Size, separator: Separator) -> Bool {
  require at < text.size

  match (separator, text[at]) {
    (:comma, ',') => not locants.is_inside_name(text[..at], text[at + 1..])
    (:comma, ';') | (:line_break, '\n') => true
    (:full_stop, '.') => text.bytes.get(at + 1) is some(' ' | '\n')
    else => false
  }
}

// The positions of the separators.
fn cuts(text: Str, separator: Separator) -> List<Size> {
  claim every at in result { at < text.size and not is_in_brackets(text, at) }
  claim every at in result { separates(text, at, separator) }

  var found = List<Size>(), depth: Size = 0
  for at, byte in text.bytes {
    invariant every start in 0..=at {
      text.bytes[start..at].count(is_opener) - text.bytes[start..at].count(is_closer) <= depth
    }

    if depth == 0 and separates(text, at, separator) { found.push(at) }
    depth = depth_after(depth, byte)
  }

  found
}

// In a list that has commas, a line break is only where the label wrapped. Some lists have none,
// and use a line or a sentence for each ingredient.
fn best_cuts(text: Str) -> List<Size> {
  claim every at in result { at < text.size and not is_in_brackets(text, at) }

  commas = cuts(text, :comma)
  if not commas.is_empty() { return commas }
  (lines, sentences) = (cuts(text, :line_break), cuts(text, :full_stop))
  if sentences.size > lines.size { sentences } else { lines }
}

const headings: List<Text> = [
  "ingredient", "ingrédient", "inci", "composition", "ส่วนประกอบ", "ส่วนผสม", "전성분", "成分",
]

// Drops a heading such as "Ingredients:", along with any product name before it.
fn without_heading(text: Str) -> Str {
  (before, after) = text.cut(':')
  opening = unicode.lower(before)
  is_mid_list = has_open_bracket(before) or cuts(before, :comma).size > 0 or before.lines().size > 2
  is_heading = headings.any(heading => opening.contains(heading))
  if is_heading and not is_mid_list and after is some(list) { return list }

  (first_line, rest) = text.cut('\n')
  line = unicode.lower(first_line.trim())
  if headings.has(line.strip_suffix("s") else line) { rest else "" } else { text }
}

// Drops a closing note such as "*From organic farming".
fn without_footnote(text: Str) -> Str {
  for start in [". *", ".\n*", "\n\n*"] {
    (list, note) = text.cut_text(start)
    if note is not none and not has_open_bracket(list) { return list }
  }

  text
}

// Joins up a wrapped name, and trims the stars and stops that labels put around one.
fn tidy(piece: Str) -> Text {
  joined = piece.replace("-\n", "-").words().list().join(" ")
  unicode.trim_where(joined, character => character is ' ' | '*' | '.' | '†' | '°' | '-' | ',')
}

// The ingredients' names, in the label's order.
pub fn ingredients(pasted: Str) -> List<Text> {
  plain = in_plain_form(unicode.trim(pasted))
  text = without_footnote(without_heading(plain))
  var names = List<Text>(), start = 0
  for end in best_cuts(text) + [text.size] {
    name = tidy(text[start..end])
    if not name.is_empty() { names.push(name) }
    start = end + 1
  }

  names
}
