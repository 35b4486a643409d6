// Follows the rows of a name that's listed more than once in a part. Their ids go by their turn, so
// deleting the first of two micas changes the id of the second.
import ./ingredient { Ingredient }

// One row, before an edit and after it.
pub data Move { was: Ingredient, now: Ingredient }

// The rows whose ids an edit may have changed.
pub fn moves_between(before: [Ingredient], after: [Ingredient]) -> List<Move> {
  claim if (every row in before { row.mention == 1 })
      and (every row in after { row.mention == 1 }) {
    result.is_empty()
  }

  repeats = before.filter(row => row.mention > 1) + after.filter(row => row.mention > 1)
  shorter = min(before.size, after.size)
  var start = 0, moves = List<Move>()
  while start < shorter
      and before[start].written == after[start].written
      and before[start].part == after[start].part {
    start += 1
  }

  for back in 1..=shorter - start {
    (was, now) = (before[before.size - back], after[after.size - back])
    if was.written != now.written { break }
    if repeats.any(row => row.name_key == was.name_key) { moves.push(Move { was, now }) }
  }

  moves
}

// `changes` has each id as it was and as it is. A row that has gone may have had an id that another
// now takes. It gets the one that's left over, so putting it back brings back what was entered for
// it.
pub fn id_after(id: Text, changes: [(Text, Text)]) -> Text {
  if changes.first_where(change => change.0 == id) is some(change) { return change.1 }

  var spare = id
  while changes.first_where(change => change.1 == spare) is some(change) { spare = change.0 }

  spare
}
