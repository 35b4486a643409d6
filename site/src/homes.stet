// Keeps apart the claims of a name that's in two parts, whose rows have the same id.
import ./ingredient { Ingredient, ids_go_by_name, know_first_parts }
import ./parts { Part }

// For each name that has been in two parts, the one whose row goes by the name alone. It outlasts
// that row, so that the other doesn't inherit its claim.
pub type Homes = Map<Text, Part>

// A row's key is its id, which follows it from one part to another, unless its name has a home in
// another part.
pub fn key_for(homes: Homes, row: Ingredient) -> Text {
  if row.part == home_of(homes, row) { row.id } else { "{row.id} {row.part.name}" }
}

fn home_of(homes: Homes, row: Ingredient) -> Part { homes.get(row.name_key) else row.first_part }

// Two rows share a key only if they're the same ingredient, and are in one part or both at home.
pub proof fn keys_go_by_name(homes: Homes, one: Ingredient, other: Ingredient) {
  claim (key_for(homes, one) == key_for(homes, other))
    == (one.is_same_as(other)
      and if one.part == home_of(homes, one) {
        other.part == home_of(homes, other)
      } else {
        other.part != home_of(homes, other) and other.part == one.part
      })

  ids_go_by_name(one, other)
}

pub spec fn is_in_two_parts(name_key: Text, rows: [Ingredient]) -> Bool {
  any one in rows {
    any other in rows {
      one.name_key == name_key and other.name_key == name_key and one.part != other.part
    }
  }
}

// Gives a home to each name that's in two parts, on either side of an edit. That's where it was
// first listed before the edit, so a row that's added ahead of it doesn't take its claim.
pub fn settle(edit homes: Homes, before: [Ingredient], after: [Ingredient]) {
  proved require know_first_parts(before)
  claim every row in before + after { row.part == row.first_part or homes.has(row.name_key) }
  claim every was in before { home_of(homes, was) == home_of(old homes, was) }
  claim every name, _ in homes {
    (old homes).has(name)
      or any row in before + after { row.name_key == name and row.part != row.first_part }
  }

  claim every name, _ in old homes { homes.has(name) }

  rows = before + after
  for done, row in rows {
    invariant every other in rows[..done] {
      other.part == other.first_part or homes.has(other.name_key)
    }

    if row.part == row.first_part or homes.has(row.name_key) { continue }
    was = before.first_where(other => other.name_key == row.name_key) else row
    homes[row.name_key] = was.first_part
  }
}
