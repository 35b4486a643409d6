// Turns a pasted list into its ingredients, each with its glossary entry if it has one.
import unicode
import ./advertised
import ./formula { max_ingredients }
import ./glossary { Entry, Glossary }
import ./jobs { Family }
import ./names
import ./split

// The id comes from the name, so it survives edits elsewhere in the list. `printed` is an amount
// that the label itself gives.
pub data Ingredient { key id: Text, name: Text, printed: Text, entry: Entry? }

pub fn Ingredient.short_name(self) -> Text { @entry?.name else @name }

// How many pieces, from the first, make up one name. It's more than one for a name such as
// "Alcohol, Denat.", whose comma only the glossary knows about.
fn pieces_in_name(pieces: [Text], glossary: Glossary) -> Size {
  for count in reverse 2..=min(4, pieces.size) {
    (name, _) = advertised.take_printed(pieces[..count].join(", "))
    if glossary.spells(name) { return count }
  }

  1
}

// The heading and the footnote are the parts of the text that aren't counted as ingredients.
pub data Label {
  heading: Text = "",
  ingredients: List<Ingredient> = [],
  footnote: Text = "",
  has_mixed_separators: Bool = false,
}

// Returns none if the list is too long.
pub fn read(text: Str, glossary: Glossary) -> Label? {
  parts = split.take_apart(text)
  pieces = parts.names
  var ingredients = List<Ingredient>(), seen = Map<Text, Int>(), next = 0
  while next < pieces.size {
    if ingredients.size == max_ingredients { return none }
    count = pieces_in_name(pieces[next..], glossary)
    (name, printed) = advertised.take_printed(pieces[next..next + count].join(", "))
    next += count

    key = names.key(name)
    edit times = seen.get_or_insert(key, 0)
    times += 1
    ingredients.push(Ingredient {
      id: "{key}-{times}",
      name,
      printed,
      entry: glossary.identify(name),
    })
  }

  Label {
    heading: parts.heading,
    ingredients,
    footnote: parts.footnote,
    has_mixed_separators: parts.is_mixed,
  }
}

// What the page warns that it hasn't counted, in case there's an ingredient in it.
pub fn Label.left_out(self) -> List<Text> {
  claim @heading.is_empty() or split.is_bare_heading(@heading) or result.has(@heading)
  claim @footnote.is_empty() or result.has(@footnote)

  var found = List<Text>()
  if not @heading.is_empty() and not split.is_bare_heading(@heading) { found.push(@heading) }
  if not @footnote.is_empty() { found.push(@footnote) }
  found
}

// The first ingredient that's rarely used above one percent. It's only ever offered as a hint.
pub fn first_clue(ingredients: [Ingredient]) -> Size? {
  ingredients.find_where(ingredient => ingredient.entry?.is_usually_low else false)
}

// The ingredient that the product is most likely sold on.
pub fn headliner(ingredients: [Ingredient]) -> Size {
  ingredients.find_where(ingredient => ingredient.entry?.job.family == :featured) else 0
}

// How much of a formula each family of jobs makes up, from the largest. Unknown names have no
// family.
pub fn totals_by_family(ingredients: [Ingredient], formula: [Int]) -> List<(Family?, Int)> {
  var totals = Map<Family?, Int>()
  for at, amount in formula {
    totals.get_or_insert(ingredients[at].entry?.job.family, 0) += amount
  }

  totals.map((family, total) => (family, total)).sorted_by(((_, total)) => -total)
}

// Reasons that a list may not mean what the ranges take it to mean.
pub fn Label.cautions(self, text: Str) -> List<Text> {
  lower = unicode.lower(text).words().list().join(" ")
  var found = List<Text>()
  if split.has_open_bracket(text) {
    found.push("A bracket is never closed, so everything after it counts as one ingredient.")
  }

  if ["may contain", "+/-", "±"].any(words => lower.contains(words)) {
    found.push(
      "Colors under “may contain” follow no order. Delete that part, or the ranges may be wrong."
    )
  }

  if lower.contains("inactive ingredient") {
    found.push(
      "Active ingredients that are listed apart follow no order, so the ranges may be wrong."
    )
  }

  if @has_mixed_separators {
    found.push("This list has both commas and other breaks. Check that each row is one ingredient.")
  } else if @ingredients.first_where(row => row.entry is none and split.runs_on(row.name))
      is some(long) {
    found.push("“{long.name}” counts as one ingredient. If it's more, put commas between them.")
  }

  if @ingredients.first_where(ingredient => ingredient.id.ends_with("-2")) is some(repeated) {
    found.push("{repeated.name} is listed more than once, and each counts as its own ingredient.")
  }

  found
}
