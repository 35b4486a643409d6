// Lists for the tests to draw and write out. A list's separator, and where its preamble and its
// footnote end, are guessed. The proofs hold for any guess, so only tests show that one is right.
import ./label_helpers { label_of }

pub table Layout | separator: Str {
  commas         | ", "
  wrapped        | ",\n"
  semicolons     | "; "
  bullets        | " • "
  lines          | "\n"
  paragraphs     | "\n\n"
  sentences      | ". "
}

pub table Name   | text: Str {
  plain          | "Aqua"
  two_words      | "Argan Oil"
  thai           | "น้ำมันอาร์แกน"
  locants        | "1,2-Hexanediol"
  numbered       | "Polysorbate 20"
  bracketed      | "Parfum (Citral, Rose. *Iris [A; B])"
  like_a_heading | "Zinci Oxidum: Fine"
}

pub table Printed | text: Str | amount: Str {
  nothing         | ""        | ""
  bracketed       | " (2,5%)" | "2,5%"
  spaced          | " 0.5 %"  | "0.5 %"
  signed          | " < 1%"   | "< 1%"
}

pub type Stars = nowhere | in_front | behind
pub data Item { name: Name, printed: Printed, is_starred: Bool }
pub type Items = List<Item> where 1 <= it.size <= 12

pub table NoteBreak | text: Str {
  stop              | ". "
  stop_and_line     | ".\n"
  line              | "\n"
  paragraph         | "\n\n"
  space             | " "
}

pub fn written_out(items: [Item], layout: Layout, stars: Stars) -> Text {
  items
    .map(item => {
      text = "{item.name.text}{item.printed.text}"
      match (stars, item.is_starred) {
        (:in_front, true) => "*{text}"
        (:behind, true) => "{text}*"
        else => text
      }
    })
    .join(layout.separator)
}

pub fn expect_to_read(pasted: Str, items: [Item], left_out: [Text]) {
  label = label_of(pasted)
  expect label.ingredients.map(row => (row.name, row.printed))
    == items.map(item => (Text(item.name.text), Text(item.printed.amount)))
  expect label.left_out() == left_out
}
