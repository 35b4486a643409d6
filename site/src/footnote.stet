// Finds a list's closing note, such as "*From organic farming", which runs to the end of the text.
import ./brackets { is_outside }
import ./ink { ink, ink_of_both, leaves_open }
import ./plain { lower_words }
import ./separators { has_commas }

fn starts_a_note(text: Str) -> Bool {
  [". *", ".\n*", "\n\n*"].any(start => text.starts_with(start))
}

fn has_star_after_name(list: Str) -> Bool {
  list.words().list().any(word => word.has('*') and not word.starts_with("*"))
}

// Whether a star that starts a sentence begins a note. Some labels put one in front of each organic
// ingredient instead, and it's safer to list a note than to lose an ingredient.
fn is_footnote(list: Str, note: Str) -> Bool {
  has_star_after_name(list) or (has_commas(list) and (list.has('*') or not has_commas(note)))
}

// A star that only starts a line may also be a bullet, or be where a list wrapped.
fn is_footnote_line(list: Str) -> Bool {
  has_star_after_name(list)
    and not list.trim().starts_with("*")
    and list.trim().bytes.last() is not some(',' | ';')
}

// No ingredient is named by these words alone.
const note_words: List<Text> = [
  "agriculture", "bio", "certified", "denotes", "derived", "fair", "farming", "from", "grown",
  "ingredient", "ingredients", "natural", "naturally", "of", "organic", "organically", "origin",
  "trade", "wild", "ออร์แกนิก", "ออร์แกนิค",
]

const longest_usual_note = 200

fn is_usual_note(rest: Str) -> Bool {
  if not rest.starts_with("*") or rest.size > longest_usual_note { return false }
  words = lower_words(rest)
  not words.is_empty() and words.all(word => note_words.has(word))
}

fn footnote_start(text: Str) -> Size? {
  claim if result is some(at) { is_outside(text, at) }

  places = brackets.outside(text)
  sentence = places.first_where(place => starts_a_note(text[place..]))
  line = places.first_where(place => text[place..].starts_with("\n*"))
  places.first_where(at => {
    (at == sentence and is_footnote(text[..at], text[at..]))
      or (at == line and is_footnote_line(text[..at]))
      or is_usual_note(text[at..])
  })
}

// Returns the list, and then its footnote, which is blank if there's none.
pub fn cut_footnote(text: Str) -> (Str, Str) {
  claim ink(result.0) + ink(result.1) == ink(text) and text.ends_with(result.1)
  claim result.1.is_empty() or not leaves_open(ink(result.0))

  at = footnote_start(text) else return (text, "")
  proof ink_of_both(text.bytes[..at], text.bytes[at..])
  (text[..at], text[at..])
}
