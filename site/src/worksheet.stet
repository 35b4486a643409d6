// What a person has entered about one product. It refers to ingredients by id, so her claims and
// her marker stay with them while she corrects the list.
import json { Json }
import unicode
import ./advertised
import ./amount { Span, smallest }
import ./homes { Homes, is_in_two_parts, keys_go_by_name }
import ./ingredient { Ingredient }
import ./label { Label, has_no_repeats }
import ./line { Marker }
import ./line_proofs {
  finds_its_place, keeps_to_its_neighbors, outlasts_a_correction, stays_between,
}
import ./printed
import ./renumbering { Move, id_after }
import ./samples { Sample }

pub data Worksheet {
  text: Text = "",
  typed_claims: Map<Text, Text> = Map(),
  marker: Marker? = none,
  chosen: Text? = none,
  homes: Homes = Map(),
}

pub Worksheet is Json

// What a row's claim is kept under, and the choice of that row.
pub fn Worksheet.key_for(self, row: Ingredient) -> Text { homes.key_for(@homes, row) }

// What's in an ingredient's field. Anything typed there, even a blank, overrules the label.
pub fn Worksheet.claim_text(self, ingredient: Ingredient) -> Text {
  claim if @typed_claims.get(@key_for(ingredient)) is some(typed) {
    result == typed
  } else {
    result == ingredient.printed
  }

  @typed_claims.get(@key_for(ingredient)) else ingredient.printed
}

// The claim goes to this ingredient and no other, in this list and in any edit of it.
pub fn Worksheet.set_claim(edit self, target: Ingredient, typed: Str) {
  claim every row: Ingredient {
    @claim_text(row)
      == if @key_for(row) == @key_for(target) { typed } else { (old self).claim_text(row) }
  }

  claim identical(self, Worksheet { ..old self, typed_claims: @typed_claims })

  key = @key_for(target)
  @typed_claims[key] = typed
}

// A claim that's blank, or can't be read, rules nothing out.
pub fn Worksheet.claim_for(self, ingredient: Ingredient) -> Span {
  claim ingredient.part == :colors or result.low >= smallest
  claim if advertised.read(@claim_text(ingredient), part: ingredient.part) returns span {
    result == span
  }

  claim if advertised.read(@claim_text(ingredient), part: ingredient.part) fails _ {
    result == ingredient.part.unclaimed
  }

  advertised.read(@claim_text(ingredient), part: ingredient.part) catch _ {
    ingredient.part.unclaimed
  }
}

pub fn Worksheet.problem_with(self, ingredient: Ingredient) -> advertised.Problem? {
  // A claim that isn't counted is never passed over in silence.
  claim (result is not none)
    == (not unicode.trim(@claim_text(ingredient)).is_empty()
      and advertised.read(@claim_text(ingredient), part: ingredient.part) fails _)

  text = @claim_text(ingredient)
  if unicode.trim(text).is_empty() { return none }
  _ = advertised.read(text, part: ingredient.part) catch problem { return problem }
  none
}

// An unknown name may end in words that belong to its amount, as "Argan Oil moins de 1%" does. And
// "Retinol ~ 1%" isn't as exact as it's taken to be.
pub fn Worksheet.needs_check(self, ingredient: Ingredient) -> Bool {
  ((ingredient.entry is none and ingredient.has_bare_amount())
      or printed.is_rough(ingredient.written))
    and not @typed_claims.has(@key_for(ingredient))
}

// How many of the main list's ingredients are above the marker, if it's placed.
pub fn Worksheet.line(self, label: Label) -> Size? {
  claim if result is some(line) { 1 <= line <= label.main_rows().size }
  claim if @marker is none { result is none }

  (try @marker).line(label)
}

// Putting the marker above the whole main list takes it away.
pub fn Worksheet.place_marker(edit self, label: Label, line: Size) {
  require line <= label.main_rows().size
  claim @line(label) == if line == 0 { none } else { some(line) }
  claim every edited: Label {
    line == 0
      or stays_between(
        @line(edited),
        label.main_rows()[line - 1],
        label.main_rows().get(line),
        edited.main_rows(),
      )
  } by {
    if @marker is some(marker) {
      finds_its_place(marker, label.main_rows()[line - 1], label.main_rows().get(line), edited)
    }
  }

  claim if line == 0 { @marker is none }
  claim identical(self, Worksheet { ..old self, marker: @marker })

  @marker = if line == 0 { none } else { Marker.at(label, line) }
}

// Keeps the marker between its neighbors, and what's been entered with its own row where a name is
// listed more than once.
pub fn Worksheet.follow_edit(edit self, before: Label, after: Label) {
  spec is_simple = has_no_repeats(before) and has_no_repeats(after)
  claim @text == old @text
  claim if is_simple {
    identical(self, Worksheet { ..old self, homes: @homes, marker: @marker })
  }

  claim (@marker is none) == (old @marker is none)

  // A row gets the claim of the one that had its name in its own part. It gets that of one in
  // another part just if that name has never been in two parts at once.
  claim every was in before.ingredients {
    every now in after.ingredients {
      if is_simple {
        (@key_for(now) == (old self).key_for(was))
          == (now.is_same_as(was) and (now.part == was.part or not @homes.has(was.name_key)))
      }
    }
  } by {
    keys_go_by_name(@homes, now, was)
  }

  claim every row in before.ingredients + after.ingredients {
    @homes.has(row.name_key)
      == ((old @homes).has(row.name_key)
        or is_in_two_parts(row.name_key, before.ingredients)
        or is_in_two_parts(row.name_key, after.ingredients))
  }

  claim if is_simple and (old self).line(before) is some(line) {
    keeps_to_its_neighbors(line, @line(after), before.main_rows(), after.main_rows())
      and outlasts_a_correction(line, @line(after), before.main_rows(), after.main_rows())
  }

  homes.settle(edit @homes, before.ingredients, after.ingredients)
  moves = renumbering.moves_between(before.ingredients, after.ingredients)
  if not moves.is_empty() { @renumber(moves) }
  if edit @marker is some(marker) { marker.follow_edit(before, after, moves) }
}

fn Worksheet.renumber(edit self, moves: [Move]) {
  claim @text == old @text and identical(@homes, old @homes)

  keys = moves.map(move => (@key_for(move.was), @key_for(move.now)))
  @typed_claims =
    Map.of(@typed_claims.map((key, typed) => (id_after(key, keys), typed)), pair => pair)
  @chosen = @chosen.map(key => id_after(key, keys))
}

// Whether it has anything that a click on a sample wouldn't bring back.
pub fn Worksheet.has_work(self) -> Bool {
  is_own_list = not @text.is_blank() and not Sample.all.any(sample => sample.text() == @text)
  is_own_list or @marker is not none or @typed_claims.size > 0
}
