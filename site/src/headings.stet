// Cuts a label at its headings: first the list's own, and then those that start its parts.
import ./brackets { is_left_open }
import ./ink { ends_closed, ink, ink_around, ink_of_enclosed, ink_of_three, leaves_open }
import ./mentions { Mention, key_ingredients, says_only }
import ./parts { Part }
import ./plain { lower_words, tidy }
import ./separators { cuts, has_commas }

const list_headings: List<Text> = [
  "ingredient", "ingrédient", "inci", "composition", "ส่วนประกอบ", "ส่วนผสม", "전성분", "成分",
]

// Whether this says "Ingredients", in one language or several, and nothing else.
pub fn is_bare_heading(text: Str) -> Bool {
  words = lower_words(text)
  not words.is_empty() and words.all(word => list_headings.has(word.strip_suffix("s") else word))
}

// Thai and Chinese have no spaces, so a heading may be part of a word. But "inci" is also part of
// "Zinci Oxidum".
fn mentions_heading(text: Str) -> Bool {
  lower_words(text).any(word => {
    list_headings.any(heading => word == heading or (heading != "inci" and word.contains(heading)))
  })
}

// Whether a colon between these two comes after the list has begun.
fn is_mid_list(before: Str, after: Str) -> Bool {
  claim result or not leaves_open(ink(before))

  is_left_open(before)
    or has_commas(before)
    or before.lines().size > 2
    or (cuts(before, :full_stop).size > 1 and not has_commas(after))
}

// One guess at where a list starts. The preamble is its own heading, such as "Ingredients", with
// whatever comes before that.
pub data Start { preamble: Str, rest: Str }

pub spec fn Start.is_cut_from(self, text: Str) -> Bool {
  ink(@preamble) + ink(@rest) == ink(text)
    and not leaves_open(ink(@preamble))
    and text.ends_with(@rest)
}

// After a heading that ends at the first colon or is the first line, or else at the very top.
pub fn start_at_top(text: Str) -> Start {
  claim result.is_cut_from(text)

  (before, after) = text.cut(':')
  has_heading = mentions_heading(before.trim().lines().last() else "")
  if has_heading and after is some(list) and not is_mid_list(before, list) {
    proof ink_around(text, before.size)
    return Start { preamble: before, rest: list }
  }

  (first_line, below) = text.cut('\n')
  if not is_bare_heading(first_line) or is_left_open(first_line) {
    return Start { preamble: "", rest: text }
  }

  prove ink(first_line) + ink(below else "") == ink(text) by {
    if below is not none { ink_around(text, first_line.size) }
  }

  Start { preamble: first_line, rest: below else "" }
}

// On the first line that begins with just "Ingredients" and a colon. A line that starts with a
// note's mark doesn't, nor does the second half of a wrapped "Inactive ingredients:".
pub fn start_at_line(text: Str) -> Start? {
  claim if result is some(start) { start.is_cut_from(text) }

  var fresh_line: Size? = 0
  for at in brackets.outside(text) {
    if at == text.size { break }
    if text[at] == '\n' { fresh_line = at + 1 }
    if text[at] != ':' { continue }
    line_start = fresh_line.take() else continue
    line = text[line_start..at]
    if is_bare_heading(line)
        and not ["*", "†", "°"].any(mark => line.trim().starts_with(mark))
        and not mentions.is_wrapped_at(text, line_start) {
      proof ink_around(text, at)
      return Start { preamble: text[..at], rest: text[at + 1..] }
    }
  }

  none
}

// The headings that start a label's parts, which are blank where it has none. If square brackets
// enclose the colors, `inner` is as much of their heading as is inside those.
pub data Headings { actives: Text = "", main: Text = "", colors: Text = "", inner: Text? = none }

// A part's heading is never shown, so it mustn't hold an ingredient or leave a bracket open.
pub spec fn is_heading(text: Str, part: Part) -> Bool {
  text != "" and says_only(text, part) and not leaves_open(ink(text))
}

pub spec fn Headings.start_actives(self) -> Bool {
  is_heading(@actives, :actives) and is_heading(@main, :main)
}

pub spec fn Headings.start_colors(self) -> Bool { heads_colors(@colors, @inner else "") }

spec fn heads_colors(outer: Str, inner: Str) -> Bool {
  (outer != "" or inner != "")
    and (outer == "" or is_heading(outer, :colors))
    and (inner == "" or is_heading(inner, :colors))
}

const openers = ascii_set(" \n([\{")
const closers = ascii_set(" \n:)]}")

// Whether this is only what a label puts between its names. A bullet's plain form is a semicolon.
fn is_gap(text: Str) -> Bool {
  claim if result { ink(text) == [] }

  tidy(text) is "" | ";"
}

// The last of these places that's no later than `at`.
fn place_up_to(places: [Size], at: Size) -> Size? {
  claim if result is some(place) { places.has(place) }

  places[..places.partition_point(place => place <= at)].last()
}

// Where the heading ends that starts with the first of these mentions of a part. It takes in as
// many as follow on. It has to close its own brackets, which can't hold names too.
fn heading_end(text: Str, run: [Mention], outside: [Size]) -> Size? {
  claim if result is some(end) { outside.has(end) }

  var found: Size? = none
  for at, mention in run {
    end = text.bytes.skip(mention.end, closers)
    if place_up_to(outside, end) == end { found = end }
    next = run.get(at + 1) else break
    if text.bytes.skip(end, mentions.marks) != next.start { break }
  }

  found
}

data Cut { before: Str, heading: Str, after: Str }

// Cuts at the first heading for this part.
fn cut_at(text: Str, part: Part) -> Cut? {
  claim if result is some(cut) {
    ink(cut.before) + ink(cut.heading) + ink(cut.after) == ink(text)
      and not leaves_open(ink(cut.before))
      and is_heading(cut.heading, part)
  }

  found = mentions.find(text).filter(mention => mention.part == part and mention.stands_alone)
  if found.is_empty() { return none }
  outside = brackets.outside(text)
  for at, mention in found {
    start = place_up_to(outside, mention.start) else continue
    if text.bytes.skip(start, openers) != mention.start { continue }
    end = heading_end(text, found[at..], outside) else continue
    cut = Cut { before: text[..start], heading: text[start..end], after: text[end..] }
    proof ink_of_three(text, start, end)
    proof ends_closed(ink(cut.before), ink(cut.heading))
    if says_only(cut.heading, part) { return cut }
  }

  none
}

// A list's text, up to the start of its main list, and then the rest.
pub data Opening {
  preamble: Text = "",
  actives_heading: Str = "",
  actives: Str = "",
  main_heading: Str = "",
  rest: Str,
}

pub spec fn Opening.all_ink(self) -> [Int] {
  ink(@preamble) + ink(@actives_heading) + ink(@actives) + ink(@main_heading) + ink(@rest)
}

// It's only cut outside brackets, and only has actives between their two headings.
pub spec fn Opening.is_sound(self) -> Bool {
  not leaves_open(ink(@preamble))
    and if @actives_heading == "" and @main_heading == "" {
      @actives == ""
    } else {
      is_heading(@actives_heading, :actives)
        and is_heading(@main_heading, :main)
        and not leaves_open(ink(@actives))
    }
}

// Returns none unless a heading for the actives is followed by one for the main list.
pub fn cut_actives(text: Str) -> Opening? {
  claim if result is some(opening) { opening.is_sound() and opening.all_ink() == ink(text) }

  first = try cut_at(text, :actives)
  second = try cut_at(first.after, :main)
  Opening {
    preamble: if is_gap(first.before) { "" } else { first.before },
    actives_heading: first.heading,
    actives: second.before,
    main_heading: second.heading,
    rest: second.after,
  }
}

// For a list with no actives. If ส่วนประกอบสำคัญ starts it, that's more of the list's own heading.
pub fn Opening.unpaired(heading: Str, list: Str) -> Opening {
  proved require not leaves_open(ink(heading))
  claim result.is_sound() and result.all_ink() == ink(heading) + ink(list)

  if list.contains(key_ingredients)
      and cut_leading_heading(list, :actives) is some((more, rest))
      and more.contains(key_ingredients) {
    preamble = "{heading} {more}"
    prove ink(preamble) == ink(heading) + ink(more)
    proof ends_closed(ink(heading), ink(more))
    return Opening { preamble, rest }
  }

  Opening { preamble: heading, rest: list }
}

// If the text ends with square brackets, returns what's before them and what's inside them.
fn cut_last_brackets(text: Str) -> (Str, Str)? {
  claim if result is some((before, inside)) {
    ink(before) + [Int('[')] + ink(inside) + [Int(']')] == ink(text)
      and not leaves_open(ink(before))
      and not leaves_open(ink(inside))
  }

  close = try text.bytes.find_last(']')
  if not is_gap(text[close + 1..]) { return none }
  open = try place_up_to(brackets.outside(text), close)
  if text[open] != '[' or is_left_open(text[open + 1..close]) { return none }
  proof ink_of_enclosed(text, open, close)
  (text[..open], text[open + 1..close])
}

// The main list's text and the colors'. The headings are as in `Headings`.
pub data Closing { main: Str, heading: Str = "", inner_heading: Str? = none, colors: Str = "" }

// It has all of the text's ink, once and in order.
pub spec fn Closing.is_cut_from(self, text: Str) -> Bool {
  if @inner_heading is some(inner) {
    ink(@main) + ink(@heading) + [Int('[')] + ink(inner) + ink(@colors) + [Int(']')] == ink(text)
      and heads_colors(@heading, inner)
      and not leaves_open(ink(@main))
      and not leaves_open(ink(@colors))
  } else {
    ink(@main) + ink(@heading) + ink(@colors) == ink(text)
      and if @heading == "" {
        @colors == ""
      } else {
        heads_colors(@heading, "") and not leaves_open(ink(@main))
      }
  }
}

pub fn cut_colors(text: Str) -> Closing {
  claim result.is_cut_from(text)

  if cut_at(text, :colors) is some(outer) {
    bare = Closing { main: outer.before, heading: outer.heading, colors: outer.after }
    (gap, inside) = cut_last_brackets(outer.after) else return bare
    if not is_gap(gap) { return bare }
    (inner_heading, colors) = cut_leading_heading(inside, :colors) else ("", inside)
    return Closing { ..bare, inner_heading, colors }
  }

  (main, inside) = cut_last_brackets(text) else return Closing { main: text }
  (inner_heading, colors) = cut_leading_heading(inside, :colors) else return Closing { main: text }
  Closing { main, inner_heading, colors }
}

fn cut_leading_heading(text: Str, part: Part) -> (Str, Str)? {
  claim if result is some((heading, rest)) {
    ink(heading) + ink(rest) == ink(text)
      and is_heading(heading, part)
      and (leaves_open(ink(text)) or not leaves_open(ink(rest)))
  }

  cut = try cut_at(text, part)
  proof ends_closed(ink(cut.before) + ink(cut.heading), ink(cut.after))
  if is_gap(cut.before) { (cut.heading, cut.after) } else { none }
}

pub fn ends_with_colors_heading(text: Str) -> Bool {
  cut_at(text, :colors) is some(cut) and cut.after.is_empty()
}
