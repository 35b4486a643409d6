// Turns a pasted list into its ingredients, each with its glossary entry if it has one.
import ./formula { max_ingredients }
import ./glossary { Glossary }
import ./headings { Headings, is_bare_heading }
import ./ingredient { Ingredient, counts_mentions, have_own_ids, know_first_parts, mentions_differ }
import ./ink { ink, ink_of_all, ink_of_joined, makes_up, one_more_name, starts_outside_brackets }
import ./parts { MainList, Part }
import ./printed { take_printed }
import ./split

// How many pieces, from the first, make up one name. It's more than one for a name such as
// "Alcohol, Denat.", whose comma only the glossary knows about.
fn pieces_in_name(pieces: [Text], glossary: Glossary) -> Size {
  require pieces.size > 0
  claim 1 <= result <= pieces.size
  claim if result > 1 and take_printed(pieces[..result].join(", "), glossary) returns found {
    if glossary.spells(found.name) returns is_spelled { is_spelled }
  }

  for count in reverse 2..=min(4, pieces.size) {
    found = take_printed(pieces[..count].join(", "), glossary)
    if glossary.spells(found.name) { return count }
  }

  1
}

// The preamble and the footnote are text that isn't counted as ingredients, and nor are the parts'
// own headings. The ingredients are those of every part.
pub type Label {
  pub readonly preamble: Text = "",
  part_headings: Headings = Headings {},
  pub readonly ingredients: List<Ingredient> = [],
  pub readonly main: MainList = MainList.of_all(0),
  pub readonly footnote: Text = "",
  // One that's too long to be read has no rows.
  pub readonly is_too_long: Bool = false,
  pub readonly has_open_bracket: Bool = false,
  pub readonly has_mixed_separators: Bool = false,
  pub readonly strays: List<(Part, Text)> = [],
}
  claim @main.end <= @ingredients.size <= max_ingredients
  claim if @is_too_long { @ingredients.is_empty() }
  claim every at, row in @ingredients { row.part == @main.part_at(at) }
  claim counts_mentions(@ingredients)
    and have_own_ids(@ingredients)
    and know_first_parts(@ingredients)

pub fn Label.main_rows(self) -> [Ingredient] { @ingredients[@main.start..@main.end] }

pub fn Label.has_parts(self) -> Bool { @main.size() < @ingredients.size }

// No part lists a name twice.
pub spec fn has_no_repeats(label: Label) -> Bool {
  every row in label.ingredients { row.mention == 1 }
}

spec fn as_written(ingredients: [Ingredient]) -> [Text] {
  ingredients.map(ingredient => ingredient.written)
}

pub fn read(text: Str, glossary: Glossary) -> Label {
  claim if result.is_too_long and split.take_apart(text) returns found {
    found.actives.size + found.main.size + found.colors.size > max_ingredients
  }

  // Nothing that was pasted is lost, repeated or moved to another part, and no row ends inside a
  // bracket.
  claim if not result.is_too_long {
    makes_up(
      text,
      result.preamble,
      result.part_headings,
      as_written(result.ingredients[..result.main.start]),
      as_written(result.ingredients[result.main.start..result.main.end]),
      as_written(result.ingredients[result.main.end..]),
      result.footnote,
    )
  }

  claim every ingredient in result.ingredients { ingredient.follows(glossary) }

  pieces = split.take_apart(text)
  too_long = Label { is_too_long: true, has_open_bracket: pieces.has_open_bracket }
  var ingredients = List<Ingredient>()
  if not add_rows(edit ingredients, pieces.actives, :actives, glossary) { return too_long }
  start = ingredients.size
  if not add_rows(edit ingredients, pieces.main, :main, glossary) { return too_long }
  end = ingredients.size
  if not add_rows(edit ingredients, pieces.colors, :colors, glossary) { return too_long }

  proof mentions_differ(ingredients)
  Label {
    preamble: pieces.preamble,
    part_headings: pieces.part_headings,
    ingredients,
    main: MainList { start, end },
    footnote: pieces.footnote,
    has_open_bracket: pieces.has_open_bracket,
    has_mixed_separators: pieces.has_mixed_separators,
    strays: pieces.strays,
  }
}

// Reads one part's pieces. Returns false if they'd make the whole list too long.
fn add_rows(
  edit ingredients: List<Ingredient>,
  pieces: [Text],
  part: Part,
  glossary: Glossary,
) -> Bool {
  proved require ingredients.size <= max_ingredients and starts_outside_brackets(pieces)
  proved require counts_mentions(ingredients) and know_first_parts(ingredients)

  spec start = old ingredients.size
  claim result or start + pieces.size > max_ingredients
  claim start <= ingredients.size <= min(start + pieces.size, max_ingredients)
  claim ingredients[..start] == old ingredients
  claim counts_mentions(ingredients) and know_first_parts(ingredients)
  claim every row in ingredients[start..] { row.part == part and row.follows(glossary) }
  claim if result {
    ink_of_all(as_written(ingredients[start..])) == ink_of_all(pieces)
  }

  claim starts_outside_brackets(as_written(ingredients[start..]))

  var next = 0
  while next < pieces.size {
    invariant 0 <= ingredients.size - start <= next <= pieces.size
      and ingredients.size <= max_ingredients
    invariant ingredients[..start] == old ingredients
    invariant counts_mentions(ingredients) and know_first_parts(ingredients)
    invariant every row in ingredients[start..] { row.part == part and row.follows(glossary) }
    invariant ink_of_all(as_written(ingredients[start..])) == ink_of_all(pieces[..next])
    invariant starts_outside_brackets(as_written(ingredients[start..]))

    if ingredients.size == max_ingredients { return false }
    count = pieces_in_name(pieces[next..], glossary)
    written = pieces[next..next + count].join(", ")
    proof ink_of_joined(pieces[next..next + count], ", ")
    prove pieces[..next + count] == pieces[..next] + pieces[next..next + count]
    proof one_more_name(as_written(ingredients[start..]), written)
    spec listed = as_written(ingredients[start..]) + [written]
    next += count

    ingredients.push(Ingredient.read(written, ingredients, glossary, part: part))
    prove as_written(ingredients[start..]) == listed
  }

  true
}

// What the page warns that it hasn't counted, in case there's an ingredient in it.
pub fn Label.left_out(self) -> List<Text> {
  claim @preamble.is_empty() or is_bare_heading(@preamble) or result.has(@preamble)
  claim @footnote.is_empty() or result.has(@footnote)

  var found = List<Text>()
  if not @preamble.is_empty() and not is_bare_heading(@preamble) { found.push(@preamble) }
  if not @footnote.is_empty() { found.push(@footnote) }
  found
}
