// Tells a correction of the list from another product's list, whose glycerin mustn't inherit the
// last one's claim.

pub type TextChange = nothing | correction | other_product

pub fn TextChange.of(before: Str, after: Str, is_pasted_over_all: Bool = false) -> TextChange {
  // However alike they are, a different text that's pasted over it all is another product's.
  if is_pasted_over_all {
    return if after == before { :nothing } else { :other_product }
  }

  // So is what any other edit leaves, if it keeps less than half of the text.
  if after.is_empty() or 2 * kept_at_ends(before, after) < before.size {
    :other_product
  } else {
    :correction
  }
}

// Whether a paste over this selection is over it all. Nobody can see whether the blank space around
// a list is selected.
pub fn is_all_selected(text: Str, selection: (Int, Int)?) -> Bool {
  (start, end) = selection else return false
  text[..start].is_blank() and text[end..].is_blank()
}

// How many bytes an edit leaves as they were, at the start and the end.
fn kept_at_ends(before: [u8], after: [u8]) -> Int {
  shorter = min(before.size, after.size)
  var start = 0, end = 0
  while start < shorter and before[start] == after[start] { start += 1 }
  while start + end < shorter and before[before.size - 1 - end] == after[after.size - 1 - end] {
    end += 1
  }

  start + end
}
