// All the formulas that a label allows. Until the marker is placed, the one percent line could be
// anywhere, so a range has to cover each place where it could fall.
import ./amount { Span }
import ./formula { fits, is_never_less, is_possible, is_range, max_ingredients }
import ./parts { MainList }
import ./positions { ascends }
import ./room { Room, has_room }

// It has a room for each place where the line can fall.
pub type Possible {
  pub readonly claims: List<Span>,
  pub readonly main: MainList,
  pub readonly marker: Size?,
  rooms: List<Room>,
}
  claim @rooms.size > 0
  claim every room in @rooms {
    room.claims == @claims and room.main == @main and (@marker is none or @marker == room.line)
  }
  claim every formula: List<Int> {
    if is_possible(formula, @claims, @main, @marker) {
      any room in @rooms { fits(formula, @claims, @main, room.line) }
    }
  }

// Returns none only if no formula fits. Otherwise `range` shows that one does.
pub fn Possible.of(claims: [Span], main: MainList, marker: Size?) -> Possible? {
  require main.end <= claims.size <= max_ingredients
  claim (result is not none) == any line in 0..=main.size() {
    (marker is none or marker == line) and has_room(claims, main, line)
  }

  claim if result is some(found) {
    found.claims == claims and found.main == main and found.marker == marker
  }

  claim if result is none {
    every formula: List<Int> { not is_possible(formula, claims, main, marker) }
  }

  var rooms = List<Room>()
  for line in 0..main.size() + 1 {
    if marker is not none and marker != line { continue }
    if Room.of(claims, main, line) is some(room) { rooms.push(room) }
  }

  if rooms.is_empty() { return none }
  Possible { claims, main, marker, rooms }
}

// The places where the line can fall, from the highest to the lowest.
pub fn Possible.lines(self) -> List<Size> { @rooms.map(room => room.line) }

// The least and the most that there can be of one ingredient.
pub fn Possible.range(self, at: Size) -> Span {
  require at < @claims.size

  // It leaves out no amount that's possible.
  claim every formula: List<Int> {
    if is_possible(formula, @claims, @main, @marker) { result.has(formula[at]) }
  }

  // It's no wider than it has to be, since a possible formula reaches each of its ends.
  claim @example(at, result.low) is not none and @example(at, result.high) is not none
  claim is_range(result, at, @claims, @main, @marker)
  claim never panics
  claim terminates

  var widest = @rooms[0].range(at)
  for done, room in @rooms {
    invariant every earlier in @rooms[..done] { earlier.is_within(at, widest) }

    // Each end comes from some room.
    invariant any other in @rooms { other.range(at).has(widest.low) }
    invariant any other in @rooms { other.range(at).has(widest.high) }

    if room.stays_within(at, widest) { continue }
    range = room.range(at)
    widest = Span { low: min(widest.low, range.low), high: max(widest.high, range.high) }
  }

  widest
}

pub fn Possible.ranges(self) -> List<Span> {
  claim result.size == @claims.size and every at in 0..result.size { result[at] == @range(at) }
  claim every at, span in result { is_range(span, at, @claims, @main, @marker) }

  List.filled_by(@claims.size, at => @range(at))
}

// The other ingredients that weigh at least as much as this one, in the label's order. That has to
// hold wherever the line can fall, though it may be by their place in one room, and by their amount
// in another.
pub fn Possible.outweighing(self, at: Size) -> List<Size> {
  require at < @claims.size
  claim every other in result { other < @claims.size }
  claim every other in 0..@claims.size {
    result.has(other) == (other != at and is_never_less(other, at, @claims, @main, @marker))
  }

  claim ascends(result)

  var found =
    List.filled_by(@claims.size - 1, other => Size(if other < at { other } else { other + 1 }))
  prove every other in 0..@claims.size {
    other == at or found[if other < at { other } else { other - 1 }] == other
  }

  for done, room in @rooms {
    invariant every other in 0..@claims.size {
      found.has(other)
        == (other != at and every earlier in @rooms[..done] { earlier.is_never_less(other, at) })
    }

    found = room.outweighing(at, found)
  }

  found
}

// One possible formula that has just this amount of one ingredient.
pub fn Possible.example(self, at: Size, amount: Int) -> List<Int>? {
  require at < @claims.size
  claim (result is not none) == any room in @rooms { room.range(at).has(amount) }
  claim if result is some(formula) {
    is_possible(formula, @claims, @main, @marker) and formula[at] == amount
  }

  claim never panics
  claim terminates

  // With the whole main list below the line, colors would fill the product. That's a last resort.
  has_colors = @main.end < @claims.size
  for room in @rooms {
    if has_colors and room.line == 0 { continue }
    if room.range(at).has(amount) { return room.formula_with(at, amount) }
  }

  room = try @rooms.first_where(room => room.line == 0 and room.range(at).has(amount))
  room.formula_with(at, amount)
}

// A row is named if it's ahead of this one and above the line, or if its range is no lower.
pub proof fn a_place_or_an_amount_is_enough(possible: Possible, other: Size, at: Size) {
  require other < possible.claims.size, at < possible.claims.size, other != at

  spec is_named = possible.outweighing(at).has(other)
  claim if possible.marker is some(line) and possible.main.is_above(other, line) {
    is_named or at < other or not possible.main.has(at)
  }

  claim is_named or possible.range(other).low < possible.range(at).high
}

// Nobody is told that there's as much of a row just because it comes earlier below the line.
pub proof fn a_place_below_the_line_is_not_enough(
  possible: Possible,
  other: Size,
  at: Size,
  line: Size,
) {
  require possible.marker == line, other < at < possible.claims.size
  require possible.main.is_below(other, line), possible.main.is_below(at, line)
  claim if possible.outweighing(at).has(other) {
    possible.range(other).low >= possible.range(at).high
  }

  if possible.outweighing(at).has(other) { possible.rooms[0].only_amount_counts_below(other, at) }
}
