// Remembers the slot just above the 1% line, so that a name which is put back in it, or typed in
// place of one that's just been deleted from it, goes above the line. The rows are the main list's.
import json { Json }
import ./ingredient { Ingredient }

// A place in the list, by the names on each side of it.
data Slot { over: Text?, under: Text? }
data Tenant { name: Text, slot: Slot }

pub data Slots {
  // Each name that has been just above the line, with the latest last.
  tenants: List<Tenant> = [],
  // Those that any name may fill, until she goes on to another part of the list.
  open: Set<Slot> = Set(),
}

pub Slots is Json

fn slot_of(rows: [Ingredient], start: Size, end: Size) -> Slot {
  Slot { over: rows[..start].last()?.name_key, under: rows.get(end)?.name_key }
}

fn tenant_above(rows: [Ingredient], line: Size) -> Tenant {
  Tenant { name: rows[line - 1].name_key, slot: slot_of(rows, line - 1, line) }
}

pub fn Slots.note(edit self, rows: [Ingredient], line: Size) {
  tenant = tenant_above(rows, line)
  @tenants.retain(other => other != tenant)
  @tenants.push(tenant)
  if line < rows.size { @open.add(tenant.slot) }
}

// Notes where the rows just above the line were deleted, however many they were. An earlier slot
// may now hold only rows that are below the line, so those are closed.
pub fn Slots.note_gap(edit self, rows: [Ingredient], line: Size) {
  @open = Set.of([slot_of(rows, line, line)])
}

// Whether an edit brought this row's name in, or another mention of it.
pub fn is_new(row: Ingredient, before: [Ingredient], after: [Ingredient]) -> Bool {
  mentions_of(row, after) > mentions_of(row, before)
}

fn mentions_of(row: Ingredient, rows: [Ingredient]) -> Size {
  rows.last_where(other => other.name_key == row.name_key)?.mention else 0
}

// Whether an edit adds a row and its comma, or makes one name of two as the end of "Alcohol,
// Denat." does. One that corrects a name, deletes the comma between two or lets some out of a
// bracket doesn't.
pub fn types_a_name(before: [Ingredient], after: [Ingredient]) -> Bool {
  (rows, pieces) = (after.size - before.size, piece_count(after) - piece_count(before))
  (rows > 0 and pieces > 0) or (rows < 0 and pieces == 0)
}

fn piece_count(rows: [Ingredient]) -> Int { rows.sum(row => row.written.count(",") + 1) }

// Where the line goes if an edit has filled a slot. `line` is where it would be otherwise, and it
// never passes a row that was there already.
pub fn Slots.refilled(
  self,
  before: [Ingredient],
  after: [Ingredient],
  line: Size?,
  is_typed_in: Bool,
) -> Size? {
  proved require (line else 0) <= after.size
  claim if result is some(place) {
    1 <= place <= after.size
      and every at in min(place - 1, line else place)..max(place, line else place) {
        is_new(after[at], before, after)
      }
  }

  are_new = after.map(row => is_new(row, before, after))
  places = List.filled_by(after.size, at => at + 1).filter(place => {
    are_new[min(place - 1, line else place)..max(place, line else place)].all(it => it)
  })

  latest = places.filter_map(place => @tenants.find(tenant_above(after, place))).max()
  if latest is some(turn) {
    return places.first_where(place => tenant_above(after, place) == @tenants[turn])
  }

  if not is_typed_in { return none }

  // Several names may be pasted into one slot.
  places.first_where(place => {
    start = (are_new[..place].find_last_where(it => not it) else -1) + 1
    @open.has(slot_of(after, start, place))
  })
}
