// The sentences that explain what the numbers mean.
import ./amount { Span, percent }
import ./conflict { Conflict }
import ./ingredient { Ingredient }
import ./obstacle { Obstacle }
import ./parts { MainList }

pub fn conflict_title(found: Conflict) -> Str {
  match found {
    :over_total(_) | :under_total(_) => "This can't add up to 100%"
    :out_of_order(_, _) => "These claims don't fit the label's order"
    :too_big_for_below(_) | :too_small_for_above(_) => "This claim doesn't fit your 1% line"
  }
}

pub fn conflict_detail(
  found: Conflict,
  ingredients: [Ingredient],
  claims: [Span],
  main: MainList,
) -> Text {
  match found {
    :over_total(least) => "{order_reminder(claims, main)}With everything at its least, the total is still {over_text(least)}."
    :under_total(most) =>
      "With everything at the most that the label allows, the total is only {under_text(most)}."
    :out_of_order(earlier, later) => "{ingredients[later].name} comes after {ingredients[earlier].name}, so there can't be more of it unless both are 1% or less."
    :too_big_for_below(at) =>
      "{ingredients[at].name} is advertised at over 1%, but it's below the line."
    :too_small_for_above(at) =>
      "{ingredients[at].name} is advertised at under 1%, but it's above the line."
  }
}

// On a label in parts, the order is only brought up if it's adding to the total.
fn order_reminder(claims: [Span], main: MainList) -> Str {
  if main.size() == claims.size {
    "A claim over 1% is also a minimum for each ingredient before it. "
  } else if claims[min(main.start + 1, main.end)..main.end].any(
    span => span.low > amount.one_percent
  ) {
    "Within the main list, a claim over 1% is also a minimum for each ingredient before it. "
  } else {
    ""
  }
}

// Totals are shown to a hundredth of a percent, and never as 100%.
const hundredth = amount.one_percent / 100

fn over_text(total: Int) -> Text {
  shown = total / hundredth * hundredth
  if shown == amount.whole { "just over 100%" } else { percent(shown) }
}

fn under_text(total: Int) -> Text {
  shown = total.ceil_div(hundredth) * hundredth
  if shown == amount.whole { "just under 100%" } else { percent(shown) }
}

pub fn reason_for(found: Obstacle, ingredients: [Ingredient], has_parts: Bool) -> Text {
  place = if has_parts { " in the main list" } else { "" }
  match found {
    :own_claim => "That's what's advertised, and the rest of the label allows it."
    :below_line => "It's below your 1% line. Down there, its place in the list says nothing more."
    :earlier_claim(at) =>
      "It comes after {ingredients[at].name}, so it can't outweigh what's advertised for that."
    :no_room_above_line => "There's no room for it to be over 1%, given the rest of the label."
    :those_ahead(1) => "The first ingredient{place} has to weigh at least as much, and everything has to fit in 100%."
    :those_ahead(count) => "Each of the {count} ingredients before it{place} has to weigh at least as much, and they all have to fit in 100%."
    :what_is_left => "That's all that's left when everything else is at its least."
  }
}

pub fn least(range: Span) -> Text {
  if range.low == amount.smallest { "a trace" } else { range.low_text() }
}

// The most that a pack could hold, rounded up to a milligram, or to a tenth of a gram past one.
pub fn weight(range: Span, pack_grams: Int) -> Text {
  milligrams = (range.high * pack_grams).ceil_div(amount.whole / 1000)
  tenths = milligrams.ceil_div(100)
  if milligrams < 1000 { return "at most {milligrams} mg" }
  if tenths % 10 == 0 { "at most {tenths / 10} g" } else { "at most {tenths / 10}.{tenths % 10} g" }
}
