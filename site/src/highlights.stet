// What the rows' glossary entries say of a list as a whole.
import ./ingredient { Ingredient }
import ./jobs { Family }

// The first ingredient that's rarely used above one percent. It's only ever offered as a hint.
pub fn first_clue(ingredients: [Ingredient]) -> Size? {
  ingredients.find_where(ingredient => ingredient.entry?.is_usually_low else false)
}

// The ingredient that the product is most likely sold on.
pub fn headliner(ingredients: [Ingredient]) -> Size {
  ingredients.find_where(ingredient => ingredient.entry?.job.family == :featured) else 0
}

// How much of a formula each family of jobs makes up, from the largest. Unknown names have no
// family, and what's absent has no share.
pub fn totals_by_family(ingredients: [Ingredient], formula: [Int]) -> List<(Family?, Int)> {
  var totals = Map<Family?, Int>()
  for at, amount in formula {
    if amount == 0 { continue }
    totals.get_or_insert(ingredients[at].entry?.job.family, 0) += amount
  }

  totals.map((family, total) => (family, total)).sorted_by(((_, total)) => -total)
}
