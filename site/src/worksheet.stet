// What a person has entered about one product. It refers to ingredients by id, so her claims and
// her marker stay with them while she corrects the list.
import json { Json }
import unicode
import ./advertised
import ./amount { Span, any_amount }
import ./ingredient { Ingredient }

// The ingredients on each side of the marker. One is enough to find it if the other is retyped.
pub data Marker { above: Text, below: Text? }

pub data Worksheet {
  text: Text = "",
  typed_claims: Map<Text, Text> = Map(),
  marker: Marker? = none,
  chosen: Text? = none,
}

pub Worksheet is Json

// What's in an ingredient's field. Anything typed there, even a blank, overrules the label.
pub fn Worksheet.claim_text(self, ingredient: Ingredient) -> Text {
  @typed_claims.get(ingredient.id) else ingredient.printed
}

// A claim that's blank, or can't be read, rules nothing out.
pub fn Worksheet.claim_for(self, ingredient: Ingredient) -> Span {
  advertised.read(@claim_text(ingredient)) catch _ { any_amount }
}

pub fn Worksheet.problem_with(self, ingredient: Ingredient) -> advertised.Problem? {
  text = @claim_text(ingredient)
  if unicode.trim(text).is_empty() { return none }
  _ = advertised.read(text) catch problem { return problem }
  none
}

pub fn position_of(ingredients: [Ingredient], id: Text?) -> Size? {
  ingredients.find_where(ingredient => ingredient.id == id)
}

// How many ingredients are above the marker, if it's placed.
pub fn Worksheet.line(self, ingredients: [Ingredient]) -> Size? {
  claim if result is some(line) { 1 <= line <= ingredients.size }

  marker = try @marker
  if position_of(ingredients, marker.above) is some(at) { return at + 1 }
  line = try position_of(ingredients, marker.below)
  if line == 0 { none } else { line }
}

// Putting the marker above the whole list takes it away.
pub fn Worksheet.place_marker(edit self, ingredients: [Ingredient], line: Size) {
  require line <= ingredients.size

  @marker = if line == 0 {
    none
  } else {
    Marker { above: ingredients[line - 1].id, below: ingredients.get(line)?.id }
  }
}

pub fn Worksheet.has_work(self) -> Bool {
  @marker is not none or @typed_claims.any((_, typed) => not typed.is_blank())
}

// Whether one edit turns the text into another product's list, whose glycerin mustn't inherit the
// last one's claim. That's when it keeps less than half of the text, at the start and the end.
pub fn is_other_product(before: [u8], after: [u8]) -> Bool {
  shorter = min(before.size, after.size)
  var start = 0, end = 0
  while start < shorter and before[start] == after[start] { start += 1 }
  while start + end < shorter and before[before.size - 1 - end] == after[after.size - 1 - end] {
    end += 1
  }

  2 * (start + end) < before.size or after.is_empty()
}
