// How the tests read a label, with no page.
import ./cautions
import ./glossary { Entry, Glossary }
import ./ingredient { Ingredient }
import ./label { Label }
import ./parts { Part }
import ./split
import ./starter_glossary

const starter = Glossary(starter_glossary.entries)

pub const no_entries = Glossary([])

// Its one name ends in a number, which could be taken for the start of an amount.
pub const only_blue = Glossary([Entry { name: "Blue 1", job: :colorant }])

pub fn label_of(text: Str, glossary: Glossary = starter) -> Label {
  found = label.read(text, glossary)
  expect not found.is_too_long
  found
}

// No name in it is known.
pub fn bare_label(text: Str) -> Label { label_of(text, glossary: no_entries) }

pub fn rows_of(text: Str, glossary: Glossary = starter) -> List<Ingredient> {
  label_of(text, glossary: glossary).ingredients
}

// Each part's names, with bars between them.
pub fn names_by_part(text: Str) -> List<Text> {
  rows = rows_of(text)
  Part.all.map(part => rows.filter(row => row.part == part).map(row => row.name).join("|"))
}

pub fn cautions_for(text: Str) -> List<Text> {
  cautions.find(label_of(text)).map(caution => caution.message())
}

// The main list as it's split, before the glossary joins any pieces.
pub fn main_pieces(pasted: Str) -> List<Text> { split.take_apart(pasted).main }
