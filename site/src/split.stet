// Takes a pasted ingredient list apart.
import ./brackets { is_left_open }
import ./footnote { cut_footnote }
import ./headings {
  Headings, Opening, Start, cut_actives, cut_colors, ends_with_colors_heading, start_at_line,
  start_at_top,
}
import ./ink { ends_closed, ink, ink_of_both, is_ink, leaves_open, makes_up }
import ./mentions
import ./parts { Part }
import ./plain { in_plain_form, tidy }
import ./separators { read_part }

// A label's pieces of text, in its order. The preamble and the footnote are kept, so that the page
// can say what it has left out.
pub data Pieces {
  preamble: Text = "",
  part_headings: Headings = Headings {},
  actives: List<Text> = [],
  main: List<Text> = [],
  colors: List<Text> = [],
  footnote: Text = "",
  has_open_bracket: Bool = false,
  has_mixed_separators: Bool = false,
  // The words of a part's heading, where they start nothing.
  strays: List<(Part, Text)> = [],
}

pub fn take_apart(pasted: Str) -> Pieces {
  claim makes_up(
    pasted, result.preamble, result.part_headings, result.actives, result.main, result.colors,
    result.footnote,
  )

  whole = in_plain_form(pasted)
  proof utf8_chars_trimmed(whole, is_ink)
  outline = best_outline(whole.trim())
  opening = outline.opening()
  closing = cut_colors(opening.rest)
  (actives, are_actives_mixed) = read_part(opening.actives)
  (main, is_main_mixed) = read_part(closing.main)
  (colors, are_colors_mixed) = read_part(closing.colors)
  Pieces {
    preamble: tidy(opening.preamble),
    part_headings: Headings {
      actives: opening.actives_heading,
      main: opening.main_heading,
      colors: closing.heading,
      inner: closing.inner_heading.map(inner => Text(inner)),
    },
    actives,
    main,
    colors,
    footnote: tidy(outline.footnote),
    has_open_bracket: is_left_open(whole),
    has_mixed_separators: are_actives_mixed or is_main_mixed or are_colors_mixed,
    strays: mentions.first_of_each(
      doubtful_start(opening) + [opening.actives, closing.main, closing.colors, outline.footnote]
    ),
  }
}

// What follows from one guess at where the list starts. The footnote depends on that, since a star
// in the preamble marks no ingredient. The body is the preamble and the list together.
data Outline { preamble: Str, list: Str, body: Str, footnote: Str, with_actives: Opening? }

spec fn Outline.is_sound(self) -> Bool {
  ink(@preamble) + ink(@list) == ink(@body)
    and not leaves_open(ink(@preamble))
    and (@footnote.is_empty() or not leaves_open(ink(@body)))
    and if @with_actives is some(opening) { opening.is_sound() and opening.all_ink() == ink(@body) }
}

fn Outline.of(whole: Str, start: Start) -> Outline {
  proved require start.is_cut_from(whole)
  claim result.is_sound() and ink(result.body) + ink(result.footnote) == ink(whole)

  (list, footnote) = cut_footnote(start.rest)
  body = whole[..whole.size - footnote.size]
  proof ink_of_both(body, footnote)
  proof ends_closed(ink(start.preamble), ink(list))
  Outline { preamble: start.preamble, list, body, footnote, with_actives: cut_actives(body) }
}

// A line that says "Ingredients:" starts the list, unless reading from the top puts that line in
// the footnote, or finds actives.
fn best_outline(whole: Str) -> Outline {
  claim result.is_sound() and ink(result.body) + ink(result.footnote) == ink(whole)

  from_top = Outline.of(whole, start_at_top(whole))
  line = start_at_line(whole) else return from_top
  is_the_same = line.preamble.size == from_top.preamble.size
  is_in_footnote = line.preamble.size >= from_top.body.size
  if is_the_same or is_in_footnote or from_top.with_actives is not none { return from_top }
  Outline.of(whole, line)
}

// The body, cut where its main list starts.
fn Outline.opening(self) -> Opening {
  proved require @is_sound()
  claim result.is_sound() and result.all_ink() == ink(@body)

  if @with_actives is some(opening) { return opening }

  // The first colon may be the colors', as in "Ingredients Talc. May contain: Mica".
  if ends_with_colors_heading(@preamble) { return Opening.unpaired("", @body) }
  Opening.unpaired(@preamble, @list)
}

// The stretches of the preamble in which a part's heading would be a stray. Over a list with no
// actives, ส่วนประกอบสำคัญ isn't one.
fn doubtful_start(opening: Opening) -> List<Str> {
  if opening.actives_heading != "" { return [opening.preamble] }
  opening.preamble.split_text(mentions.key_ingredients)
}
