// The marker for the 1% line, and how it follows an edit of the main list. A line is how many of
// that list's rows are above it.
//
// The line goes by its neighbors, so a name that's added beside it goes below it. There are two
// exceptions, for which the marker has a memory: a name that's put back where it once was just
// above the line, and one that's typed in place of a name that has just been deleted from there.
import json { Json }
import ./ingredient { Ingredient }
import ./label { Label, has_no_repeats }
import ./line_proofs {
  finds_its_place, is_at_or_past_new_names, keeps_to_its_neighbors, no_correction_passes_anything,
  outlasts_a_correction,
}
import ./renumbering { Move, id_after }

// The rows on each side of the line. One is enough to find it if the other is retyped. They go by
// id, which tells apart two rows with one name, and is kept up to date at each edit.
pub data Marker { above: Text, below: Text?, memory: Memory = Memory {} }

pub Marker is Json { memory as "slots" }

// This goes by `name_key`. It's about lists as they once were, and an id also says which mention of
// a name a row is, which may have changed since.
data Memory {
  // Each name that has been just above the line, with the latest last.
  past_names: List<PastName> = [],
  // Any name that's typed into one of these goes above the line.
  open_slots: Set<Slot> = Set(),
}

Memory is Json {
  past_names as "tenants"
  open_slots as "open"
}

data PastName { name: Text, slot: Slot }

// A place in the list, by the names on each side of it.
data Slot { over: Text?, under: Text? }

pub fn Marker.at(label: Label, line: Size) -> Marker {
  require 1 <= line <= label.main_rows().size

  spec rows = label.main_rows()
  claim result.above == rows[line - 1].id and result.below == rows.get(line)?.id
  claim result.line(label) == line

  Marker { above: label.main_rows()[line - 1].id, below: label.main_rows().get(line)?.id }
}

// Where its neighbors put the line. That's just under the upper one, or else just over the lower.
pub fn Marker.line(self, label: Label) -> Size? {
  claim if result is some(line) { 1 <= line <= label.main_rows().size }

  if position_of(label.main_rows(), @above) is some(at) { return at + 1 }
  line = try position_of(label.main_rows(), @below)
  if line == 0 { none } else { line }
}

fn position_of(rows: [Ingredient], id: Text?) -> Size? {
  claim if result is some(at) {
    at < rows.size and rows[at].id == id
  } else {
    every row in rows { row.id != id }
  }

  rows.find_where(row => row.id == id)
}

// `moves` has the rows that the edit has renumbered.
pub fn Marker.follow_edit(edit self, before: Label, after: Label, moves: [Move]) {
  spec is_simple = has_no_repeats(before) and has_no_repeats(after) and moves.is_empty()
  claim if is_simple and (old self).line(before) is some(line) {
    keeps_to_its_neighbors(line, @line(after), before.main_rows(), after.main_rows())
      and outlasts_a_correction(line, @line(after), before.main_rows(), after.main_rows())
  }

  // It may only just have been placed, or the glossary may have changed its neighbors.
  was = @line(before)
  if was is some(line) {
    @settle(before, line)
    proof finds_its_place(self, before.main_rows()[line - 1], before.main_rows().get(line), after)
  }

  spec found = @line(after)
  if not moves.is_empty() { @renumber(moves) }
  @move_to_edited(before, after, was is not none)
  proof if is_simple and was is some(line) {
    no_correction_passes_anything(before, after, line, found, @line(after))
  }
}

// Takes the rows beside this line for its neighbors, and remembers the one above it.
fn Marker.settle(edit self, label: Label, line: Size) {
  require 1 <= line <= label.main_rows().size
  claim @above == label.main_rows()[line - 1].id and @below == label.main_rows().get(line)?.id
  claim @line(label) == line

  self = Marker { ..Marker.at(label, line), memory: replace(edit @memory, Memory {}) }
  @memory.remember_name_above(label.main_rows(), line)
}

fn Marker.renumber(edit self, moves: [Move]) {
  ids = moves
    .filter(move => move.was.part == :main and move.now.part == :main)
    .map(move => (move.was.id, move.now.id))
  @above = id_after(@above, ids)
  @below = @below.map(id => id_after(id, ids))
}

// If the line is nowhere in the edited list, the marker stays as it is, in case the edit is taken
// back.
fn Marker.move_to_edited(edit self, before: Label, after: Label, was_placed: Bool) {
  claim if has_no_repeats(before) and has_no_repeats(after) {
    is_at_or_past_new_names(
      @line(after),
      (old self).line(after),
      before.main_rows(),
      after.main_rows(),
    )
  }

  (listed, edited) = (before.main_rows(), after.main_rows())
  by_neighbors = @line(after)

  // An edit that brings a lost line back only takes back a slip. So it types no name in, and
  // doesn't show that she has gone on to another row.
  brings_line_back = not was_placed and by_neighbors is not none
  is_typed_in = types_a_name(listed, edited) and not brings_line_back
  line = @memory.line_under_new_name(listed, edited, by_neighbors, is_typed_in)
    else by_neighbors
    else return

  if @lost_rows_above(listed, edited, line) {
    // Any other slot may now hold only rows that are below the line.
    @memory.open_slots = Set.of([slot_of(edited, line, line)])
  } else if not brings_line_back and @is_edit_elsewhere(listed, edited, line) {
    @memory.open_slots.clear()
  }

  @settle(after, line)
}

// Whether the row above the line was deleted, with any others, and an older row is there instead.
fn Marker.lost_rows_above(self, before: [Ingredient], after: [Ingredient], line: Size) -> Bool {
  after[line - 1].id != @above and not is_new(after[line - 1], before, after)
}

// Whether an edit changes some row, but neither neighbor. One that changes no row, as a comma or a
// space may not, can be the start of the next name.
fn Marker.is_edit_elsewhere(self, before: [Ingredient], after: [Ingredient], line: Size) -> Bool {
  after[line - 1].id == @above
    and after.get(line)?.id == @below
    and before.map(row => row.id) != after.map(row => row.id)
}

fn Memory.remember_name_above(edit self, rows: [Ingredient], line: Size) {
  past = name_above(rows, line)
  @past_names.retain(other => other != past)
  @past_names.push(past)
  if line < rows.size { @open_slots.add(past.slot) }
}

// Where the line goes if an edit has brought in a name that belongs above it. `line` is where it
// would be otherwise, and it never passes a row that was there already.
fn Memory.line_under_new_name(
  self,
  before: [Ingredient],
  after: [Ingredient],
  line: Size?,
  is_typed_in: Bool,
) -> Size? {
  proved require (line else 0) <= after.size
  claim if result is some(place) {
    1 <= place <= after.size
      and every at in min(place - 1, line else place)..max(place, line else place) {
        is_new(after[at], before, after)
      }
  }

  are_new = after.map(row => is_new(row, before, after))
  places = List.filled_by(after.size, at => at + 1).filter(place => {
    are_new[min(place - 1, line else place)..max(place, line else place)].all(it => it)
  })

  // A name has been put back. If several have, the one that was last above the line counts.
  latest = places.filter_map(place => @past_names.find(name_above(after, place))).max()
  if latest is some(turn) {
    return places.first_where(place => name_above(after, place) == @past_names[turn])
  }

  // A name has been typed into an open slot, or several have been pasted into one.
  if not is_typed_in { return none }
  places.first_where(place => {
    start = (are_new[..place].find_last_where(it => not it) else -1) + 1
    @open_slots.has(slot_of(after, start, place))
  })
}

// The slot that these rows fill, which may be none at all.
fn slot_of(rows: [Ingredient], start: Size, end: Size) -> Slot {
  Slot { over: rows[..start].last()?.name_key, under: rows.get(end)?.name_key }
}

fn name_above(rows: [Ingredient], line: Size) -> PastName {
  PastName { name: rows[line - 1].name_key, slot: slot_of(rows, line - 1, line) }
}

// Whether an edit brought this row's name in, or another mention of it.
fn is_new(row: Ingredient, before: [Ingredient], after: [Ingredient]) -> Bool {
  mentions_of(row, after) > mentions_of(row, before)
}

fn mentions_of(row: Ingredient, rows: [Ingredient]) -> Size {
  rows.last_where(other => other.name_key == row.name_key)?.mention else 0
}

// Whether an edit adds a row and its comma, or makes one name of two as the end of "Alcohol,
// Denat." does. One that corrects a name, deletes the comma between two or lets some out of a
// bracket doesn't.
fn types_a_name(before: [Ingredient], after: [Ingredient]) -> Bool {
  (rows, pieces) = (after.size - before.size, piece_count(after) - piece_count(before))
  (rows > 0 and pieces > 0) or (rows < 0 and pieces == 0)
}

fn piece_count(rows: [Ingredient]) -> Int { rows.sum(row => row.written.count(",") + 1) }
