// The ingredient that's being asked about.
import ./amount { Span }
import ./desk
import ./highlights { headliner }
import ./ingredient { Ingredient }
import ./obstacle { Obstacle }

pub live at: Size = desk.ingredients.find_where(row => desk.sheet.key_for(row) == desk.sheet.chosen)
  else headliner(desk.ingredients)

live row = desk.rows.get(@at)
pub live ingredient: Ingredient? = @row?.ingredient
pub live range: Span? = @row?.range

pub live held_back_by: Obstacle? =
  @range.map(span => obstacle.find(desk.claims, desk.main_list, desk.line, @at, span.high))

// What there's at least as much of, which is nothing while the claims conflict.
live heavier_rows: List<Size> = desk.possibilities?.outweighing(@at) else []
pub live heavier_names: List<Text> = @heavier_rows.map(other => desk.ingredients[other].name)

// The slider goes in steps from the bottom of the range to its top, where it starts.
pub const last_step = 100
pub var step = last_step

pub live tried_amount: Int =
  @range.map(span => span.low + (span.high - span.low) * @step / last_step) else 0

// A formula with that amount, or nothing while the claims conflict.
pub live formula: List<Int> = desk.possibilities?.example(@at, @tried_amount) else []

pub fn try_step(wanted: Int) { @step = wanted }

pub fn choose(picked: Ingredient) {
  if picked != @ingredient { @step = last_step }
  desk.set_chosen(picked)
}
