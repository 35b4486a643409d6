// What a person has entered about one product. It refers to ingredients by id, so her claims and
// her marker stay with them while she corrects the list.
import json { Json }
import unicode
import ./advertised
import ./amount { Span }
import ./ingredient { Ingredient, ids_go_by_name }
import ./label { Label }
import ./samples { Sample }

// The ingredients on each side of the marker. One is enough to find it if the other is retyped.
pub data Marker { above: Text, below: Text? }

pub data Worksheet {
  text: Text = "",
  typed_claims: Map<Text, Text> = Map(),
  marker: Marker? = none,
  chosen: Text? = none,
}

pub Worksheet is Json

// What a row's claim is kept under. That goes by its name alone, unless another part has that too.
pub fn Worksheet.key_for(self, row: Ingredient) -> Text {
  if row.part == row.first_part { row.id } else { "{row.id} {row.part.name}" }
}

// What's in an ingredient's field. Anything typed there, even a blank, overrules the label.
pub fn Worksheet.claim_text(self, ingredient: Ingredient) -> Text {
  claim if @typed_claims.get(@key_for(ingredient)) is some(typed) {
    result == typed
  } else {
    result == ingredient.printed
  }

  @typed_claims.get(@key_for(ingredient)) else ingredient.printed
}

// The claim goes to this ingredient and no other, in this list and in any edit of it.
pub fn Worksheet.set_claim(edit self, target: Ingredient, typed: Str) {
  claim every row: Ingredient {
    @claim_text(row)
      == if @key_for(row) == @key_for(target) { typed } else { (old self).claim_text(row) }
  }

  claim identical(self, Worksheet { ..old self, typed_claims: @typed_claims })

  key = @key_for(target)
  @typed_claims[key] = typed
}

// A claim that's blank, or can't be read, rules nothing out.
pub fn Worksheet.claim_for(self, ingredient: Ingredient) -> Span {
  claim if advertised.read(@claim_text(ingredient), part: ingredient.part) returns span {
    result == span
  }

  claim if advertised.read(@claim_text(ingredient), part: ingredient.part) fails _ {
    result == ingredient.part.unclaimed
  }

  advertised.read(@claim_text(ingredient), part: ingredient.part) catch _ {
    ingredient.part.unclaimed
  }
}

pub fn Worksheet.problem_with(self, ingredient: Ingredient) -> advertised.Problem? {
  // A claim that isn't counted is never passed over in silence.
  claim (result is not none)
    == (not unicode.trim(@claim_text(ingredient)).is_empty()
      and advertised.read(@claim_text(ingredient), part: ingredient.part) fails _)

  text = @claim_text(ingredient)
  if unicode.trim(text).is_empty() { return none }
  _ = advertised.read(text, part: ingredient.part) catch problem { return problem }
  none
}

// An unknown name may end in words that belong to its amount, as "Argan Oil moins de 1%" does.
pub fn Worksheet.needs_check(self, ingredient: Ingredient) -> Bool {
  ingredient.entry is none
    and ingredient.has_bare_amount()
    and not @typed_claims.has(@key_for(ingredient))
}

fn position_of(ingredients: [Ingredient], id: Text?) -> Size? {
  claim if result is some(at) {
    at < ingredients.size and ingredients[at].id == id
  } else {
    every row in ingredients { row.id != id }
  }

  ingredients.find_where(ingredient => ingredient.id == id)
}

// How many of the main list's ingredients are above the marker, if it's placed.
pub fn Worksheet.line(self, label: Label) -> Size? {
  claim if result is some(line) { 1 <= line <= label.main_rows().size }
  claim if @marker is none { result is none }

  marker = try @marker
  if position_of(label.main_rows(), marker.above) is some(at) { return at + 1 }
  line = try position_of(label.main_rows(), marker.below)
  if line == 0 { none } else { line }
}

// Where a marker that was dropped between two ingredients belongs, once the list has been edited.
// It's just under the upper one. If that has gone it's just over the lower one, and if that has
// gone too, or is now the first, it isn't placed. One that has left the main list has gone.
spec fn stays_between(
  line: Size?,
  upper: Ingredient,
  lower: Ingredient?,
  edited: [Ingredient],
) -> Bool {
  if any row in edited { row.is_same_as(upper) } {
    line is some(under) and 1 <= under <= edited.size and edited[under - 1].is_same_as(upper)
  } else if lower is some(next) and any at in 1..edited.size { edited[at].is_same_as(next) } {
    line is some(over) and over < edited.size and edited[over].is_same_as(next)
  } else {
    line is none
  }
}

// Putting the marker above the whole main list takes it away.
pub fn Worksheet.place_marker(edit self, label: Label, line: Size) {
  require line <= label.main_rows().size
  claim @line(label) == if line == 0 { none } else { some(line) }
  claim every edited: Label {
    line == 0
      or stays_between(
        @line(edited),
        label.main_rows()[line - 1],
        label.main_rows().get(line),
        edited.main_rows(),
      )
  } by {
    if line > 0 {
      @finds_its_place(label.main_rows()[line - 1], label.main_rows().get(line), edited)
    }
  }

  claim if line == 0 { @marker is none }
  claim identical(self, Worksheet { ..old self, marker: @marker })

  @marker = if line == 0 {
    none
  } else {
    Marker { above: label.main_rows()[line - 1].id, below: label.main_rows().get(line)?.id }
  }
}

proof fn Worksheet.finds_its_place(self, upper: Ingredient, lower: Ingredient?, edited: Label) {
  require @marker == Marker { above: upper.id, below: lower?.id }
  claim stays_between(@line(edited), upper, lower, edited.main_rows())

  rows = edited.main_rows()
  prove every row in rows { (row.id == upper.id) == row.is_same_as(upper) }

  if lower is some(next) {
    prove every row in rows { (row.id == next.id) == row.is_same_as(next) }
  }
}

spec fn has_no_repeats(label: Label) -> Bool {
  every row in label.ingredients { row.mention == 1 }
}

// The rows after an edit whose ids it changes, as it does if it deletes the first of two micas.
// Each has its old id and then its new one.
fn renumbered_rows(before: [Ingredient], after: [Ingredient]) -> List<(Text, Text)> {
  claim if (every row in before { row.mention == 1 })
      and (every row in after { row.mention == 1 }) {
    result.is_empty()
  }

  shorter = min(before.size, after.size)
  var start = 0, moves = List<(Text, Text)>()
  while start < shorter and before[start].written == after[start].written { start += 1 }
  for back in 1..=shorter - start {
    (was, now) = (before[before.size - back], after[after.size - back])
    if was.written != now.written { break }
    if was.mention != now.mention { moves.push((was.id, now.id)) }
  }

  moves
}

// A row that has gone may have had an id that another now takes. It gets the one that's left over,
// so putting it back brings back what was entered for it.
fn id_after(id: Text, moves: [(Text, Text)]) -> Text {
  if moves.first_where(move => move.0 == id) is some(move) { return move.1 }

  var spare = id
  while moves.first_where(move => move.1 == spare) is some(move) { spare = move.0 }

  spare
}

// Keeps what's been entered with its own row, where a name is listed more than once.
pub fn Worksheet.follow_edit(edit self, before: Label, after: Label) {
  claim if has_no_repeats(before) and has_no_repeats(after) { identical(self, old self) }
  claim @text == old @text

  moves = renumbered_rows(before.ingredients, after.ingredients)
  if moves.is_empty() { return }
  @typed_claims =
    Map.of(@typed_claims.map((id, typed) => (id_after(id, moves), typed)), pair => pair)
  @chosen = @chosen.map(id => id_after(id, moves))
  if edit @marker is some(marker) {
    marker.above = id_after(marker.above, moves)
    marker.below = marker.below.map(id => id_after(id, moves))
  }
}

// Whether it has anything that a click on a sample wouldn't bring back.
pub fn Worksheet.has_work(self) -> Bool {
  is_own_list = not @text.is_blank() and not Sample.all.any(sample => sample.text() == @text)
  is_own_list or @marker is not none or @typed_claims.size > 0
}

// Whether one edit turns the text into another product's list, whose glycerin mustn't inherit the
// last one's claim. That's when it keeps less than half of the text, at the start and the end.
pub fn is_other_product(before: [u8], after: [u8]) -> Bool {
  shorter = min(before.size, after.size)
  var start = 0, end = 0
  while start < shorter and before[start] == after[start] { start += 1 }
  while start + end < shorter and before[before.size - 1 - end] == after[after.size - 1 - end] {
    end += 1
  }

  2 * (start + end) < before.size or after.is_empty()
}
