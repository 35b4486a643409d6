// Finds what it is that stops an ingredient from being any larger.
import ./amount { Span, one_percent }
import ./parts { MainList }

pub type Obstacle =
  | own_claim
  | below_line
  | earlier_claim(at: Size)
  | no_room_above_line
  | those_ahead(count: Size)
  | what_is_left

// `most` is the top of this ingredient's range.
pub fn find(claims: [Span], main: MainList, marker: Size?, at: Size, most: Int) -> Obstacle {
  require at < claims.size

  // No reason blames the place of an active or a color, whether that's this ingredient or another.
  claim main.has(at) or result is :own_claim | :what_is_left
  claim if result is :earlier_claim(earlier) { main.start <= earlier < at }
  claim if result is :those_ahead(count) { count == at - main.start }

  is_below = marker is some(line) and main.is_below(at, line)
  if most == claims[at].high and most < amount.whole { return :own_claim }
  if is_below {
    return if most == one_percent { :below_line } else { :what_is_left }
  }

  if most < one_percent or not main.has(at) or at == main.start { return :what_is_left }
  if most == one_percent and marker is none { return :no_room_above_line }
  if claims[main.start..at].find_last_where(span => span.high == most) is some(earlier) {
    return :earlier_claim(main.start + earlier)
  }

  // Where each of those ahead has more than this anyway, it's only the total that's in the way.
  if claims[at - 1].low > most { :what_is_left } else { :those_ahead(at - main.start) }
}
