// What's proved of the 1% line through an edit. The page never runs this. The rows are the main
// list's, and a line is how many of them are above it.
import ./ingredient { Ingredient }
import ./label { Label }
import ./line { Marker }

// The line goes by the rows that were beside it at this edit, whatever edits came before.
pub spec fn keeps_to_its_neighbors(
  was: Size,
  now: Size?,
  listed: [Ingredient],
  edited: [Ingredient],
) -> Bool {
  any by_neighbors: Size? {
    stays_between(by_neighbors, listed[was - 1], listed.get(was), edited)
      and is_at_or_past_new_names(now, by_neighbors, listed, edited)
  }
}

// Correcting a name never moves the line past another.
pub spec fn outlasts_a_correction(
  was: Size,
  now: Size?,
  listed: [Ingredient],
  edited: [Ingredient],
) -> Bool {
  every at in 0..listed.size {
    if differ_just_at(listed, edited, at) { leaves_the_others(now, was, at, listed.size) }
  }
}

// Where a marker that was dropped between two ingredients belongs, once the list has been edited.
// It's just under the upper one. If that has gone it's just over the lower one, and if that has
// gone too, or is now the first, it isn't placed. One that has left the main list has gone.
pub spec fn stays_between(
  line: Size?,
  upper: Ingredient,
  lower: Ingredient?,
  edited: [Ingredient],
) -> Bool {
  if any row in edited { row.is_same_as(upper) } {
    line is some(under) and 1 <= under <= edited.size and edited[under - 1].is_same_as(upper)
  } else if lower is some(next) and any at in 1..edited.size { edited[at].is_same_as(next) } {
    line is some(over) and over < edited.size and edited[over].is_same_as(next)
  } else {
    line is none
  }
}

// It's at `line`, or else just under a name that the edit brought in, having passed only such
// names.
pub spec fn is_at_or_past_new_names(
  place: Size?,
  line: Size?,
  before: [Ingredient],
  after: [Ingredient],
) -> Bool {
  place == line
    or (place is some(under)
      and 1 <= under <= after.size
      and every at in min(under - 1, line else under)..max(under, line else under) {
        at < after.size and every row in before { not row.is_same_as(after[at]) }
      })
}

spec fn differ_just_at(one: [Ingredient], other: [Ingredient], at: Int) -> Bool {
  one.size == other.size
    and every place in 0..one.size { (place == at) == not one[place].is_same_as(other[place]) }
}

// Each row but the one at `at` is on the side of the line that it was. The line has only gone if
// that row was its one neighbor.
spec fn leaves_the_others(now: Size?, was: Size, at: Int, count: Int) -> Bool {
  line = now else return at + 1 == was == count
  every other in 0..count { other == at or (other < line) == (other < was) }
}

pub proof fn finds_its_place(marker: Marker, upper: Ingredient, lower: Ingredient?, edited: Label) {
  require marker.above == upper.id and marker.below == lower?.id
  claim stays_between(marker.line(edited), upper, lower, edited.main_rows())

  rows = edited.main_rows()
  prove every row in rows { (row.id == upper.id) == row.is_same_as(upper) }

  if lower is some(next) {
    prove every row in rows { (row.id == next.id) == row.is_same_as(next) }
  }
}

proof fn a_correction_passes_nothing(
  before: Label,
  after: Label,
  at: Int,
  was: Size,
  found: Size?,
  now: Size?,
) {
  spec listed = before.main_rows()
  spec edited = after.main_rows()

  require 0 <= at < listed.size, 1 <= was <= listed.size, differ_just_at(listed, edited, at)
  require stays_between(found, listed[was - 1], listed.get(was), edited)
  require is_at_or_past_new_names(now, found, listed, edited)

  claim leaves_the_others(now, was, at, listed.size)

  prove every one in 0..listed.size {
    every other in 0..listed.size { one == other or not listed[one].is_same_as(listed[other]) }
  }

  prove every one in 0..edited.size {
    every other in 0..edited.size { one == other or not edited[one].is_same_as(edited[other]) }
  }

  // Its neighbors leave the line where it was, and the corrected name is the only new one.
  prove found == if at + 1 == was == listed.size { none } else { some(was) }
  prove now == found or now == at + 1
}

pub proof fn no_correction_passes_anything(
  before: Label,
  after: Label,
  was: Size,
  found: Size?,
  now: Size?,
) {
  spec listed = before.main_rows()
  spec edited = after.main_rows()

  require 1 <= was <= listed.size
  require stays_between(found, listed[was - 1], listed.get(was), edited)
  require is_at_or_past_new_names(now, found, listed, edited)

  claim outlasts_a_correction(was, now, listed, edited)

  prove every at in 0..listed.size {
    if differ_just_at(listed, edited, at) { leaves_the_others(now, was, at, listed.size) }
  } by {
    if differ_just_at(listed, edited, at) {
      a_correction_passes_nothing(before, after, at, was, found, now)
    }
  }
}
