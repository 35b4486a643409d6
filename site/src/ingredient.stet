// One row of a label.
import ./advertised
import ./glossary { Entry, Glossary }
import ./ink { comes_apart }
import ./names
import ./spelling { is_one_of, spelling, stands_for }

pub type Ingredient {
  // The id comes from the name, so it survives edits elsewhere in the list.
  pub readonly key id: Text,
  // This is what the label has for it, which is its name and any amount that's printed with that.
  pub readonly written: Text,
  pub readonly name: Text,
  pub readonly printed: Text,
  pub readonly entry: Entry?,
  name_key: Text,
  // It's 2 if this is the second time that the name is listed.
  pub readonly mention: Size,
}
  claim comes_apart(@written, @name, @printed)
  claim @name_key.char_list() == spelling(@name) and @id == "{@name_key}-{@mention}"

pub fn Ingredient.short_name(self) -> Text { @entry?.name else @name }

// Whether an amount is printed after the name, with no brackets to show where it starts.
pub fn Ingredient.has_bare_amount(self) -> Bool {
  not @printed.is_empty() and @written.ends_with(@printed) and not @printed.starts_with("(")
}

// Whether a row of one list is the same ingredient as a row of another, such as an edit of it.
pub spec fn Ingredient.is_same_as(self, other: Ingredient) -> Bool {
  @name_key == other.name_key and @mention == other.mention
}

// A row has a job only if the glossary gives its name one, and it has one if the name is listed.
pub spec fn Ingredient.follows(self, glossary: Glossary) -> Bool {
  if @entry is some(entry) {
    glossary.entries.has(entry) and stands_for(@name, entry)
  } else {
    every entry in glossary.entries { not is_one_of(@name, entry) }
  }
}

// Reads the ingredient that comes after those that are `earlier`.
pub fn Ingredient.read(written: Str, earlier: [Ingredient], glossary: Glossary) -> Ingredient {
  claim result.written == written and result.follows(glossary)
  claim result.mention == mentions(earlier, result.name_key) + 1

  (name, printed) = advertised.take_printed(written, glossary)
  name_key = names.key(name)
  mention = earlier.count(other => other.name_key == name_key) + 1
  entry = glossary.identify(name)
  Ingredient { id: "{name_key}-{mention}", written, name, printed, entry, name_key, mention }
}

spec fn mentions(ingredients: [Ingredient], name_key: Text) -> Int {
  ingredients.count(other => other.name_key == name_key)
}

pub spec fn counts_mentions(ingredients: [Ingredient]) -> Bool {
  every at, ingredient in ingredients {
    ingredient.mention == mentions(ingredients[..at], ingredient.name_key) + 1
  }
}

pub proof fn ids_go_by_name(one: Ingredient, other: Ingredient) {
  claim (one.id == other.id) == one.is_same_as(other)
  claim one.is_same_as(other)
    == (spelling(one.name) == spelling(other.name) and one.mention == other.mention)

  utf8_back(one.name_key, other.name_key)
}

pub proof fn mentions_differ(ingredients: [Ingredient]) {
  require counts_mentions(ingredients)
  claim every later in 0..ingredients.size {
    every earlier in 0..later { ingredients[earlier].id != ingredients[later].id }
  } by {
    prove ingredients[..later]
      == ingredients[..earlier] + [ingredients[earlier]] + ingredients[earlier + 1..later]
  }
}
