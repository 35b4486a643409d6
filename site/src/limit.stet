// Finds what it is that stops an ingredient from being any larger.
import ./amount { Span, one_percent }

pub type Limit =
  | own_claim
  | below_line
  | earlier_claim(at: Size)
  | no_room_above_line
  | those_ahead(count: Size)
  | what_is_left

// `most` is the top of this ingredient's range.
pub fn find(claims: [Span], marker: Size?, at: Size, most: Int) -> Limit {
  require at < claims.size

  is_below = marker is some(line) and at >= line
  if most == claims[at].high and most < amount.whole { return :own_claim }
  if is_below {
    return if most == one_percent { :below_line } else { :what_is_left }
  }

  if most < one_percent or at == 0 { return :what_is_left }
  if most == one_percent and marker is none { return :no_room_above_line }
  if claims[..at].find_last_where(span => span.high == most) is some(earlier) {
    return :earlier_claim(earlier)
  }

  // Where each of those ahead has more than this anyway, it's only the total that's in the way.
  if claims[at - 1].low > most { :what_is_left } else { :those_ahead(at) }
}
