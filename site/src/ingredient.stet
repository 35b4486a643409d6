// One row of a label.
import ./glossary { Entry, Glossary }
import ./ink { comes_apart }
import ./names
import ./parts { Part }
import ./printed { NameAndAmount, take_printed }
import ./spelling { is_one_of, spelling, stands_for }

pub type Ingredient {
  // The id comes from the name, so it survives edits elsewhere in the list. A row in another part
  // may have the same one.
  pub readonly id: Text,
  pub readonly part: Part,
  // This is what the label has for it, which is its name and any amount that's printed with that.
  pub readonly written: Text,
  pub readonly name: Text,
  pub readonly printed: Text,
  pub readonly entry: Entry?,
  pub readonly name_key: Text,
  // It's 2 if this is the second time that the name is listed in this part.
  pub readonly mention: Size,
  // This is an earlier part than its own if the name is listed there too.
  pub readonly first_part: Part,
}
  claim comes_apart(@written, @name, @printed)
  claim @name_key.char_list() == spelling(@name) and @id == "{@name_key}-{@mention}"

pub fn Ingredient.short_name(self) -> Text { @entry?.name else @name }

// Whether an amount is printed after the name, with no brackets to show where it starts.
pub fn Ingredient.has_bare_amount(self) -> Bool {
  not @printed.is_empty() and @written.ends_with(@printed) and not @printed.starts_with("(")
}

// Whether a row of one list is the same ingredient as a row of another, such as an edit of it.
pub spec fn Ingredient.is_same_as(self, other: Ingredient) -> Bool {
  @name_key == other.name_key and @mention == other.mention
}

// A row has a job only if the glossary gives its name one, and it has one if the name is listed.
pub spec fn Ingredient.follows(self, glossary: Glossary) -> Bool {
  if @entry is some(entry) {
    glossary.entries.has(entry) and stands_for(@name, entry)
  } else {
    every entry in glossary.entries { not is_one_of(@name, entry) }
  }
}

// Reads the ingredient that comes after those that are `earlier`.
pub fn Ingredient.read(
  written: Str,
  earlier: [Ingredient],
  glossary: Glossary,
  part: Part = :main,
) -> Ingredient {
  claim result.written == written and result.part == part and result.follows(glossary)
  claim result.mention == mentions(earlier, result.name_key, part) + 1
  claim if know_first_parts(earlier) { know_first_parts(earlier + [result]) }

  NameAndAmount { name, amount: printed } = take_printed(written, glossary)
  name_key = names.key(name)
  mention = earlier.count(other => other.name_key == name_key and other.part == part) + 1
  first_part = earlier.first_where(other => other.name_key == name_key)?.first_part else part
  entry = glossary.identify(name)
  Ingredient {
    id: "{name_key}-{mention}",
    part,
    written,
    name,
    printed,
    entry,
    name_key,
    mention,
    first_part,
  }
}

spec fn mentions(ingredients: [Ingredient], name_key: Text, part: Part) -> Int {
  ingredients.count(other => other.name_key == name_key and other.part == part)
}

pub spec fn counts_mentions(ingredients: [Ingredient]) -> Bool {
  every at, ingredient in ingredients {
    ingredient.mention == mentions(ingredients[..at], ingredient.name_key, ingredient.part) + 1
  }
}

// The rows with one name agree on its first part, and one of them is in it.
pub spec fn know_first_parts(ingredients: [Ingredient]) -> Bool {
  every row in ingredients {
    (every other in ingredients {
      other.name_key != row.name_key or other.first_part == row.first_part
    })
      and any other in ingredients {
        other.name_key == row.name_key and other.part == row.first_part
      }
  }
}

// No two rows of one part have the same id.
pub spec fn have_own_ids(ingredients: [Ingredient]) -> Bool {
  every later in 0..ingredients.size {
    every earlier in 0..later {
      ingredients[earlier].id != ingredients[later].id
        or ingredients[earlier].part != ingredients[later].part
    }
  }
}

pub proof fn ids_go_by_name(one: Ingredient, other: Ingredient) {
  claim (one.id == other.id) == one.is_same_as(other)
  claim one.is_same_as(other)
    == (spelling(one.name) == spelling(other.name) and one.mention == other.mention)

  utf8_back(one.name_key, other.name_key)
}

pub proof fn mentions_differ(ingredients: [Ingredient]) {
  require counts_mentions(ingredients)
  claim have_own_ids(ingredients)

  prove every later in 0..ingredients.size {
    every earlier in 0..later {
      ingredients[earlier].id != ingredients[later].id
        or ingredients[earlier].part != ingredients[later].part
    }
  } by {
    prove ingredients[..later]
      == ingredients[..earlier] + [ingredients[earlier]] + ingredients[earlier + 1..later]
  }
}
