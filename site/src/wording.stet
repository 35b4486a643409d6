// The sentences that explain what the numbers mean.
import ./amount { percent }
import ./conflict { Conflict }
import ./label { Ingredient }

pub fn conflict_title(found: Conflict) -> Str {
  match found {
    :over_total(_) | :under_total(_) => "This can't add up to 100%"
    :out_of_order(_, _) => "These claims don't fit the label's order"
    :too_big_for_below(_) | :too_small_for_above(_) => "This claim doesn't fit your 1% line"
  }
}

pub fn conflict_detail(found: Conflict, ingredients: [Ingredient]) -> Text {
  match found {
    :over_total(least) => "With every ingredient at the least that the label allows, the total is still {over_text(least)}."
    :under_total(most) => "With every ingredient at the most that the label allows, the total is only {under_text(most)}."
    :out_of_order(earlier, later) => "{ingredients[later].name} comes after {ingredients[earlier].name}, so there can't be more of it unless both are 1% or less."
    :too_big_for_below(at) =>
      "{ingredients[at].name} is advertised at over 1%, but it's below the line."
    :too_small_for_above(at) =>
      "{ingredients[at].name} is advertised at under 1%, but it's above the line."
  }
}

// Totals are shown to a hundredth of a percent, and never as 100%.
const hundredth = amount.one_percent / 100

fn over_text(total: Int) -> Text {
  shown = total / hundredth * hundredth
  if shown == amount.whole { "just over 100%" } else { percent(shown) }
}

fn under_text(total: Int) -> Text {
  shown = total.ceil_div(hundredth) * hundredth
  if shown == amount.whole { "just under 100%" } else { percent(shown) }
}
