// The ingredient that's being asked about.
import ./amount { Span }
import ./desk
import ./label { Ingredient }
import ./limit { Limit }
import ./worksheet

pub live at: Size =
  worksheet.position_of(desk.ingredients, desk.sheet.chosen) else label.headliner(desk.ingredients)

pub live ingredient: Ingredient? = desk.ingredients.get(@at)
pub live range: Span? = desk.ranges.get(@at)
pub live limited_by: Limit? = @range.map(span => limit.find(desk.claims, desk.line, @at, span.high))

pub fn choose(picked: Ingredient) { desk.set_chosen(picked) }
