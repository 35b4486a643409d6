// Amounts are shares of a product's weight. They're counted in whole parts per billion, so that
// sums are exact and even the tiniest advertised figure has a place.

pub const whole = 1_000_000_000
pub const one_percent = 10_000_000

// Whatever is on the label is in the product, apart from a color that it only may contain.
pub const smallest = 1

pub type Amount = Int where 0 <= it <= whole

// The amounts from low to high, including both.
pub data Span { low: Amount, high: Amount } where low <= high

pub const any_amount = Span { low: smallest, high: whole }
pub const any_or_none = Span { low: 0, high: whole }

pub fn exactly(amount: Amount) -> Span { Span { low: amount, high: amount } }

pub fn Span.has(self, amount: Int) -> Bool {
  claim result == not (amount < @low or amount > @high)

  @low <= amount <= @high
}

// Small amounts need more decimals to say anything.
table shown_step(amount: Amount) -> Int {
  0..=999                => 1
  1_000..=99_999         => 100
  100_000..=999_999      => 10_000
  1_000_000..=99_999_999 => 100_000
  else                   => 1_000_000
}

// Widens a span to figures that are short enough to read. Rounding to the nearest figure could
// rule out an amount that the label allows. A single amount is left as it is.
pub fn Span.rounded(self) -> Span {
  claim result.low <= @low and @high <= result.high
  claim @low - result.low < one_percent / 10 and result.high - @high < one_percent / 10

  if @low == @high { return self }
  (down, up) = (shown_step(@low), shown_step(@high))
  Span { low: @low / down * down, high: @high.ceil_div(up) * up }
}

// Writes an amount in full, as in "0.25%". It also takes a total that's over 100%.
pub fn percent(amount: Int) -> Text {
  var decimals = (amount % one_percent).zero_pad(7)
  while decimals.ends_with("0") { decimals.truncate(decimals.size - 1) }
  point = if decimals.is_empty() { "" } else { "." }
  "{amount / one_percent}{point}{decimals}%"
}

pub fn Span.low_text(self) -> Text {
  if @low == smallest { "trace" } else { percent(@rounded().low) }
}

pub fn Span.high_text(self) -> Text { percent(@rounded().high) }

pub fn Span.describe(self) -> Text {
  if @low == @high { percent(@low) } else { "{@low_text()} – {@high_text()}" }
}

// An amount in an example, which can be rounded to the nearest figure since it limits nothing.
pub fn approximately(amount: Int) -> Text {
  if 0 < amount < 1_000 { return "a trace" }
  step = shown_step(min(amount, whole))
  percent((amount + step / 2) / step * step)
}
