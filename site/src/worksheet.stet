// What a person has entered about one product. It refers to ingredients by id, so her claims and
// her marker stay with them while she corrects the list.
import json { Json }
import unicode
import ./advertised
import ./amount { Span, smallest }
import ./homes { Homes, is_in_two_parts, keys_go_by_name }
import ./ingredient { Ingredient }
import ./label { Label, has_no_repeats }
import ./renumbering { Move, id_after }
import ./samples { Sample }
import ./slots { Slots }

// The ingredients on each side of the marker. One is enough to find it if the other is retyped.
pub data Marker { above: Text, below: Text?, slots: Slots = Slots {} }

pub data Worksheet {
  text: Text = "",
  typed_claims: Map<Text, Text> = Map(),
  marker: Marker? = none,
  chosen: Text? = none,
  homes: Homes = Map(),
}

pub Worksheet is Json

// What a row's claim is kept under, and the choice of that row.
pub fn Worksheet.key_for(self, row: Ingredient) -> Text { homes.key_for(@homes, row) }

// What's in an ingredient's field. Anything typed there, even a blank, overrules the label.
pub fn Worksheet.claim_text(self, ingredient: Ingredient) -> Text {
  claim if @typed_claims.get(@key_for(ingredient)) is some(typed) {
    result == typed
  } else {
    result == ingredient.printed
  }

  @typed_claims.get(@key_for(ingredient)) else ingredient.printed
}

// The claim goes to this ingredient and no other, in this list and in any edit of it.
pub fn Worksheet.set_claim(edit self, target: Ingredient, typed: Str) {
  claim every row: Ingredient {
    @claim_text(row)
      == if @key_for(row) == @key_for(target) { typed } else { (old self).claim_text(row) }
  }

  claim identical(self, Worksheet { ..old self, typed_claims: @typed_claims })

  key = @key_for(target)
  @typed_claims[key] = typed
}

// A claim that's blank, or can't be read, rules nothing out.
pub fn Worksheet.claim_for(self, ingredient: Ingredient) -> Span {
  claim ingredient.part == :colors or result.low >= smallest
  claim if advertised.read(@claim_text(ingredient), part: ingredient.part) returns span {
    result == span
  }

  claim if advertised.read(@claim_text(ingredient), part: ingredient.part) fails _ {
    result == ingredient.part.unclaimed
  }

  advertised.read(@claim_text(ingredient), part: ingredient.part) catch _ {
    ingredient.part.unclaimed
  }
}

pub fn Worksheet.problem_with(self, ingredient: Ingredient) -> advertised.Problem? {
  // A claim that isn't counted is never passed over in silence.
  claim (result is not none)
    == (not unicode.trim(@claim_text(ingredient)).is_empty()
      and advertised.read(@claim_text(ingredient), part: ingredient.part) fails _)

  text = @claim_text(ingredient)
  if unicode.trim(text).is_empty() { return none }
  _ = advertised.read(text, part: ingredient.part) catch problem { return problem }
  none
}

// An unknown name may end in words that belong to its amount, as "Argan Oil moins de 1%" does. And
// "Retinol ~ 1%" isn't as exact as it's taken to be.
pub fn Worksheet.needs_check(self, ingredient: Ingredient) -> Bool {
  ((ingredient.entry is none and ingredient.has_bare_amount())
      or advertised.is_rough(ingredient.written))
    and not @typed_claims.has(@key_for(ingredient))
}

fn position_of(ingredients: [Ingredient], id: Text?) -> Size? {
  claim if result is some(at) {
    at < ingredients.size and ingredients[at].id == id
  } else {
    every row in ingredients { row.id != id }
  }

  ingredients.find_where(ingredient => ingredient.id == id)
}

// How many of the main list's ingredients are above the marker, if it's placed.
pub fn Worksheet.line(self, label: Label) -> Size? {
  claim if result is some(line) { 1 <= line <= label.main_rows().size }
  claim if @marker is none { result is none }

  marker = try @marker
  if position_of(label.main_rows(), marker.above) is some(at) { return at + 1 }
  line = try position_of(label.main_rows(), marker.below)
  if line == 0 { none } else { line }
}

// Where a marker that was dropped between two ingredients belongs, once the list has been edited.
// It's just under the upper one. If that has gone it's just over the lower one, and if that has
// gone too, or is now the first, it isn't placed. One that has left the main list has gone.
spec fn stays_between(
  line: Size?,
  upper: Ingredient,
  lower: Ingredient?,
  edited: [Ingredient],
) -> Bool {
  if any row in edited { row.is_same_as(upper) } {
    line is some(under) and 1 <= under <= edited.size and edited[under - 1].is_same_as(upper)
  } else if lower is some(next) and any at in 1..edited.size { edited[at].is_same_as(next) } {
    line is some(over) and over < edited.size and edited[over].is_same_as(next)
  } else {
    line is none
  }
}

// Putting the marker above the whole main list takes it away.
pub fn Worksheet.place_marker(edit self, label: Label, line: Size) {
  require line <= label.main_rows().size
  claim @line(label) == if line == 0 { none } else { some(line) }
  claim every edited: Label {
    line == 0
      or stays_between(
        @line(edited),
        label.main_rows()[line - 1],
        label.main_rows().get(line),
        edited.main_rows(),
      )
  } by {
    if line > 0 {
      @finds_its_place(label.main_rows()[line - 1], label.main_rows().get(line), edited)
    }
  }

  claim if line == 0 { @marker is none }
  claim identical(self, Worksheet { ..old self, marker: @marker })

  @marker = if line == 0 {
    none
  } else {
    Marker { above: label.main_rows()[line - 1].id, below: label.main_rows().get(line)?.id }
  }
}

proof fn Worksheet.finds_its_place(self, upper: Ingredient, lower: Ingredient?, edited: Label) {
  require @marker is some(marker) and marker.above == upper.id and marker.below == lower?.id
  claim stays_between(@line(edited), upper, lower, edited.main_rows())

  rows = edited.main_rows()
  prove every row in rows { (row.id == upper.id) == row.is_same_as(upper) }

  if lower is some(next) {
    prove every row in rows { (row.id == next.id) == row.is_same_as(next) }
  }
}

// Ties the marker to the rows that are beside this line, and keeps what it remembers.
fn Worksheet.settle_marker(edit self, label: Label, line: Size) {
  require 1 <= line <= label.main_rows().size and @marker is not none
  claim identical(self, Worksheet { ..old self, marker: @marker })
  claim @marker is some(marker)
    and marker.above == label.main_rows()[line - 1].id
    and marker.below == label.main_rows().get(line)?.id
  claim @line(label) == line

  rows = label.main_rows()
  if edit @marker is some(marker) {
    (marker.above, marker.below) = (rows[line - 1].id, rows.get(line)?.id)
    marker.slots.note(rows, line)
  }
}

// Finds the line in an edited list. If it's nowhere, the marker keeps its last neighbors in case
// the edit is taken back.
fn Worksheet.follow_line(edit self, before: Label, after: Label, was_placed: Bool) {
  claim identical(self, Worksheet { ..old self, marker: @marker })
  claim (@marker is none) == (old @marker is none)
  claim if has_no_repeats(before) and has_no_repeats(after) {
    is_at_or_past_new_names(
      @line(after),
      (old self).line(after),
      before.main_rows(),
      after.main_rows(),
    )
  }

  (listed, edited) = (before.main_rows(), after.main_rows())
  by_neighbors = @line(after)
  edit marker = @marker else return

  // If this edit brings a neighbor back, what comes with it wasn't typed in.
  is_typed_in = slots.types_a_name(listed, edited) and (was_placed or by_neighbors is none)
  line =
    marker.slots.refilled(listed, edited, by_neighbors, is_typed_in) else by_neighbors else return
  if edited[line - 1].id != marker.above {
    if not slots.is_new(edited[line - 1], listed, edited) { marker.slots.note_gap(edited, line) }
  } else if was_placed
      and edited.get(line)?.id == marker.below
      and ids_of(listed) != ids_of(edited) {
    marker.slots.open.clear()
  }

  @settle_marker(after, line)
}

fn ids_of(rows: [Ingredient]) -> List<Text> { rows.map(row => row.id) }

// It's at `line`, or else just under a name that the edit brought in, having passed only such
// names.
spec fn is_at_or_past_new_names(
  place: Size?,
  line: Size?,
  before: [Ingredient],
  after: [Ingredient],
) -> Bool {
  place == line
    or (place is some(under)
      and 1 <= under <= after.size
      and every at in min(under - 1, line else under)..max(under, line else under) {
        at < after.size and every row in before { not row.is_same_as(after[at]) }
      })
}

spec fn differ_just_at(one: [Ingredient], other: [Ingredient], at: Int) -> Bool {
  one.size == other.size
    and every place in 0..one.size { (place == at) == not one[place].is_same_as(other[place]) }
}

// Each row but the one at `at` is on the side of the line that it was. The line has only gone if
// that row was its one neighbor.
spec fn leaves_the_others(now: Size?, was: Size, at: Int, count: Int) -> Bool {
  line = now else return at + 1 == was == count
  every other in 0..count { other == at or (other < line) == (other < was) }
}

proof fn a_correction_passes_nothing(
  before: Label,
  after: Label,
  at: Int,
  was: Size,
  found: Size?,
  now: Size?,
) {
  spec listed = before.main_rows()
  spec edited = after.main_rows()

  require 0 <= at < listed.size, 1 <= was <= listed.size, differ_just_at(listed, edited, at)
  require stays_between(found, listed[was - 1], listed.get(was), edited)
  require is_at_or_past_new_names(now, found, listed, edited)

  claim leaves_the_others(now, was, at, listed.size)

  prove every one in 0..listed.size {
    every other in 0..listed.size { one == other or not listed[one].is_same_as(listed[other]) }
  }

  prove every one in 0..edited.size {
    every other in 0..edited.size { one == other or not edited[one].is_same_as(edited[other]) }
  }

  // Its neighbors leave the line where it was, and the corrected name is the only new one.
  prove found == if at + 1 == was == listed.size { none } else { some(was) }
  prove now == found or now == at + 1
}

// Keeps the marker between its neighbors, and what's been entered with its own row where a name is
// listed more than once.
pub fn Worksheet.follow_edit(edit self, before: Label, after: Label) {
  spec is_simple = has_no_repeats(before) and has_no_repeats(after)
  claim @text == old @text
  claim if is_simple {
    identical(self, Worksheet { ..old self, homes: @homes, marker: @marker })
  }

  claim (@marker is none) == (old @marker is none)

  // A row gets the claim of the one that had its name in its own part. It gets that of one in
  // another part just if that name has never been in two parts at once.
  claim every was in before.ingredients {
    every now in after.ingredients {
      if is_simple {
        (@key_for(now) == (old self).key_for(was))
          == (now.is_same_as(was) and (now.part == was.part or not @homes.has(was.name_key)))
      }
    }
  } by {
    keys_go_by_name(@homes, now, was)
  }

  claim every row in before.ingredients + after.ingredients {
    @homes.has(row.name_key)
      == ((old @homes).has(row.name_key)
        or is_in_two_parts(row.name_key, before.ingredients)
        or is_in_two_parts(row.name_key, after.ingredients))
  }

  // The line goes by the rows that are beside it now, whatever edits came before.
  spec listed = before.main_rows()
  spec edited = after.main_rows()
  claim if is_simple and (old self).line(before) is some(line) {
    any by_neighbors: Size? {
      stays_between(by_neighbors, listed[line - 1], listed.get(line), edited)
        and is_at_or_past_new_names(@line(after), by_neighbors, listed, edited)
    }
  }

  // Correcting a name never moves the line past another.
  claim every at in 0..listed.size {
    if is_simple and differ_just_at(listed, edited, at) and (old self).line(before) is some(line) {
      leaves_the_others(@line(after), line, at, listed.size)
    }
  }

  was = @line(before)
  if was is some(line) {
    @settle_marker(before, line)
    proof @finds_its_place(listed[line - 1], listed.get(line), after)
  }

  spec found = @line(after)
  homes.settle(edit @homes, before.ingredients, after.ingredients)
  moves = renumbering.moves_between(before.ingredients, after.ingredients)
  if not moves.is_empty() { @renumber(moves) }
  @follow_line(before, after, was is not none)

  prove every at in 0..listed.size {
    if is_simple and differ_just_at(listed, edited, at) and was is some(line) {
      leaves_the_others(@line(after), line, at, listed.size)
    }
  } by {
    if is_simple and differ_just_at(listed, edited, at) and was is some(line) {
      a_correction_passes_nothing(before, after, at, line, found, @line(after))
    }
  }
}

fn Worksheet.renumber(edit self, moves: [Move]) {
  claim @text == old @text and identical(@homes, old @homes)

  keys = moves.map(move => (@key_for(move.was), @key_for(move.now)))
  @typed_claims =
    Map.of(@typed_claims.map((key, typed) => (id_after(key, keys), typed)), pair => pair)
  @chosen = @chosen.map(key => id_after(key, keys))
  if edit @marker is some(marker) {
    in_main = moves
      .filter(move => move.was.part == :main and move.now.part == :main)
      .map(move => (move.was.id, move.now.id))
    marker.above = id_after(marker.above, in_main)
    marker.below = marker.below.map(id => id_after(id, in_main))
  }
}

// Whether it has anything that a click on a sample wouldn't bring back.
pub fn Worksheet.has_work(self) -> Bool {
  is_own_list = not @text.is_blank() and not Sample.all.any(sample => sample.text() == @text)
  is_own_list or @marker is not none or @typed_claims.size > 0
}

// Whether one edit turns the text into another product's list, whose glycerin mustn't inherit the
// last one's claim. That's when it keeps less than half of the text, at the start and the end.
pub fn is_other_product(before: [u8], after: [u8]) -> Bool {
  shorter = min(before.size, after.size)
  var start = 0, end = 0
  while start < shorter and before[start] == after[start] { start += 1 }
  while start + end < shorter and before[before.size - 1 - end] == after[after.size - 1 - end] {
    end += 1
  }

  2 * (start + end) < before.size or after.is_empty()
}
