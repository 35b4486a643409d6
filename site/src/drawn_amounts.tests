// Amounts for the tests to draw and write out.
import ./amount { Span, one_percent, smallest, whole }

// A figure is in tenths of a percent.
pub type Tenths = Int where 1 <= it <= 400

// Each way of wording a claim about one or two figures, with what it means.
pub fn wordings(lower: Tenths, gap: Tenths) -> List<(Text, Span)> {
  (low, high) = (lower * one_percent / 10, (lower + gap) * one_percent / 10)
  (from, to) = (amount.percent(low), amount.percent(high))
  var found: List<(Text, Span)> = [(from, Span { low, high: low })]
  found.push(("{from}+", Span { low, high: whole }))
  for sign in ["≥", ">=", "at least", "min", "Min.", "minimum", "not less than", "อย่างน้อย"] {
    found.push(("{sign} {from}", Span { low, high: whole }))
  }

  for sign in ["≤", "<=", "up to", "max", "MAX.", "maximum", "no more than", "ไม่เกิน"] {
    found.push(("{sign} {from}", Span { low: smallest, high: low }))
  }

  // A denial allows just what the limit rules out.
  denials = ["not ", "No ", "ไม่", "ไม่ "]
  for sign in [">", "more than", "over", "above", "มากกว่า"] {
    found.push(("{sign} {from}", Span { low: low + 1, high: whole }))
    for denial in denials {
      found.push(("{denial}{sign} {from}", Span { low: smallest, high: low }))
    }
  }

  for sign in ["<", "less than", "under", "below", "น้อยกว่า", "ต่ำกว่า"] {
    found.push(("{sign} {from}", Span { low: smallest, high: low - 1 }))
    for denial in denials {
      found.push(("{denial}{sign} {from}", Span { low, high: whole }))
    }
  }

  for link in ["-", " - ", " – ", " to "] {
    found.push(("{from}{link}{to}", Span { low, high }))
    found.push(("{from.trim_suffix("%")}{link}{to}", Span { low, high }))
  }

  found
}
