// The room that a label leaves for its ingredients, once the one percent line has a place.
//
// The order, the line and the claims give each ingredient a floor and a ceiling. The total then
// narrows them: an ingredient can only rise as far as the floors leave room for it and for those
// ahead of it, and can only sink as far as the ceilings can make up the difference. An active
// or a color has nothing ahead of it, and its own claim is its floor and its ceiling.
import ./amount { Amount, Span, one_percent, whole }
import ./formula { descends, fits, follows_label, max_ingredients, smaller_total }
import ./parts { MainList }
import ./positions { ascends }

pub type Room {
  pub readonly claims: List<Span>,
  pub readonly main: MainList,
  pub readonly line: Size,
  floors: List<Int>,
  ceilings: List<Int>,
}
  claim @claims.size <= max_ingredients
  claim follows_label(@floors, @claims, @main, @line)
    and follows_label(@ceilings, @claims, @main, @line)
  claim every at in 0..@claims.size { @floors[at] <= @ceilings[at] }
  claim @floors.sum() <= whole <= @ceilings.sum()
  claim every formula: List<Int> {
    if fits(formula, @claims, @main, @line) {
      every at in 0..@claims.size { @floors[at] <= formula[at] <= @ceilings[at] }
    }
  }

// A sum that's known not to overflow.
pub fn total(amounts: [Int]) -> Int {
  proved require amounts.size <= max_ingredients and every share in amounts { 0 <= share <= whole }
  claim result == amounts.sum()
  claim never panics

  var so_far = 0
  for share in amounts { so_far += share }

  so_far
}

// The least of each ingredient, whatever the total. Above the line, that's at least one percent,
// and at least what's claimed for any later ingredient there.
pub fn floors(claims: [Span], main: MainList, line: Size) -> List<Int> {
  require main.start + line <= main.end <= claims.size

  spec cut = main.start + line
  claim result.size == claims.size and descends(result, main.start, cut)
  claim every at in 0..claims.size { main.is_above(at, line) or result[at] == claims[at].low }
  claim every at in main.start..cut { result[at] >= max(claims[at].low, one_percent) }
  claim every at in main.start..cut {
    result[at] == one_percent or any later in at..cut { result[at] == claims[later].low }
  }

  var amounts = claims.map(span => Int(span.low)), floor = one_percent
  for at in reverse main.start..main.start + line {
    invariant floor == one_percent or any later in at..cut { floor == claims[later].low }
    invariant every done in at..cut {
      amounts[done] <= floor and every later in done..cut { amounts[done] >= amounts[later] }
    }

    floor = max(floor, claims[at].low)
    amounts[at] = floor
  }

  amounts
}

// The most of each ingredient, whatever the total.
pub fn ceilings(claims: [Span], main: MainList, line: Size) -> List<Int> {
  require main.start + line <= main.end <= claims.size

  spec cut = main.start + line
  claim result.size == claims.size and descends(result, main.start, cut)
  claim every at in 0..claims.size { main.has(at) or result[at] == claims[at].high }
  claim every at in cut..main.end { result[at] == min(claims[at].high, one_percent) }
  claim every at in main.start..cut { result[at] <= claims[at].high }
  claim every at in main.start..cut {
    any earlier in main.start..=at { result[at] == claims[earlier].high }
  }

  var amounts = List.filled_by(claims.size, at => {
    min(claims[at].high, if main.has(at) { one_percent } else { whole })
  })

  var ceiling = whole
  for at in main.start..main.start + line {
    ceiling = min(ceiling, claims[at].high)
    amounts[at] = ceiling
  }

  amounts
}

pub spec fn has_room(claims: [Span], main: MainList, line: Size) -> Bool {
  if line > main.size() or main.end > claims.size { return false }
  (lows, highs) = (floors(claims, main, line), ceilings(claims, main, line))
  lows.sum() <= whole <= highs.sum() and every at in 0..claims.size { lows[at] <= highs[at] }
}

// Returns none if no formula fits.
pub fn Room.of(claims: [Span], main: MainList, line: Size) -> Room? {
  require main.start + line <= main.end <= claims.size <= max_ingredients
  claim never panics
  claim (result is not none) == has_room(claims, main, line)
  claim if result is some(room) {
    room.claims == claims and room.main == main and room.line == line
  }

  claim if result is none {
    every formula: List<Int> { not fits(formula, claims, main, line) }
  }

  (lows, highs) = (floors(claims, main, line), ceilings(claims, main, line))
  for at in 0..claims.size {
    if lows[at] > highs[at] { return none }
  }

  prove every formula: List<Int> {
    if fits(formula, claims, main, line) { lows.sum() <= whole <= highs.sum() }
  } by {
    if fits(formula, claims, main, line) {
      smaller_total(lows, formula)
      smaller_total(formula, highs)
    }
  }

  if total(lows) > whole or total(highs) < whole { return none }
  Room { claims, main, line, floors: lows, ceilings: highs }
}

// Whether the order says that `first` weighs at least as much as `second`.
fn Room.outweighs(self, first: Int, second: Int) -> Bool {
  first == second or @main.start <= first < second < @main.start + @line
}

// The floors, if one ingredient has this amount.
fn Room.floors_with(self, at: Size, amount: Int) -> List<Int> {
  List.filled_by(@claims.size, other => {
    if @outweighs(other, at) { max(@floors[other], amount) } else { @floors[other] }
  })
}

fn Room.ceilings_with(self, at: Size, amount: Int) -> List<Int> {
  List.filled_by(@claims.size, other => {
    if @outweighs(at, other) { min(@ceilings[other], amount) } else { @ceilings[other] }
  })
}

// Finds the most by halving, since more of an ingredient never needs less room.
fn Room.most(self, at: Size) -> Amount {
  require at < @claims.size
  claim @floors[at] <= result <= @ceilings[at] and @floors_with(at, result).sum() <= whole
  claim result == @ceilings[at] or @floors_with(at, result + 1).sum() > whole
  claim never panics
  claim terminates

  var possible = @floors[at], too_much = @ceilings[at] + 1
  prove @floors_with(at, possible) == @floors
  while too_much - possible > 1 {
    invariant @floors[at] <= possible < too_much <= @ceilings[at] + 1

    // The total has room for `possible`, and none for `too_much`.
    invariant @floors_with(at, possible).sum() <= whole
    invariant too_much > @ceilings[at] or @floors_with(at, too_much).sum() > whole

    middle = (possible + too_much) / 2
    if total(@floors_with(at, middle)) <= whole { possible = middle } else { too_much = middle }
  }

  possible
}

fn Room.least(self, at: Size) -> Amount {
  require at < @claims.size
  claim @floors[at] <= result <= @ceilings[at] and @ceilings_with(at, result).sum() >= whole
  claim result == @floors[at] or @ceilings_with(at, result - 1).sum() < whole
  claim never panics
  claim terminates

  var possible = @ceilings[at], too_little = @floors[at] - 1
  prove @ceilings_with(at, possible) == @ceilings
  while possible - too_little > 1 {
    invariant @floors[at] - 1 <= too_little < possible <= @ceilings[at]

    // The total can be reached with `possible`, and not with `too_little`.
    invariant @ceilings_with(at, possible).sum() >= whole
    invariant too_little < @floors[at] or @ceilings_with(at, too_little).sum() < whole

    middle = (possible + too_little) / 2
    if total(@ceilings_with(at, middle)) >= whole { possible = middle } else { too_little = middle }
  }

  possible
}

pub spec fn Room.is_within(self, at: Int, span: Span) -> Bool {
  every formula: List<Int> {
    if fits(formula, @claims, @main, @line) { span.has(formula[at]) }
  }
}

// No formula has an amount beyond the span, unless the total has room for the first one beyond it.
proof fn Room.leaving_needs_room(self, at: Size, span: Span) {
  require at < @claims.size
  claim every formula: List<Int> {
    if fits(formula, @claims, @main, @line) {
      (formula[at] <= span.high or @floors_with(at, span.high + 1).sum() <= whole)
        and (formula[at] >= span.low or @ceilings_with(at, span.low - 1).sum() >= whole)
    }
  } by {
    if fits(formula, @claims, @main, @line) {
      if formula[at] > span.high { smaller_total(@floors_with(at, span.high + 1), formula) }
      if formula[at] < span.low { smaller_total(formula, @ceilings_with(at, span.low - 1)) }
    }
  }
}

// Whether one ingredient's range lies inside this span, which is far quicker than finding it.
pub fn Room.stays_within(self, at: Size, span: Span) -> Bool {
  require at < @claims.size
  claim if result { @is_within(at, span) }

  proof @leaving_needs_room(at, span)
  can_rise = span.high < @ceilings[at] and total(@floors_with(at, span.high + 1)) <= whole
  not can_rise and not @can_sink_below(at, span.low)
}

fn Room.can_sink_below(self, at: Size, amount: Amount) -> Bool {
  amount > @floors[at] and total(@ceilings_with(at, amount - 1)) >= whole
}

// The least and the most that there can be of one ingredient.
pub fn Room.range(self, at: Size) -> Span {
  require at < @claims.size
  claim result.low == @least(at) and result.high == @most(at)
  claim every formula: List<Int> {
    if fits(formula, @claims, @main, @line) { result.has(formula[at]) }
  }

  claim never panics
  claim terminates

  (low, high) = (@least(at), @most(at))

  // The ends can't cross, since that would leave the total both over and under the whole.
  prove low <= high by {
    if low > high {
      smaller_total(@floors_with(at, high + 1).with_item_at(at, high), @ceilings_with(at, low - 1))
    }
  }

  proof @leaving_needs_room(at, Span { low, high })
  Span { low, high }
}

pub spec fn Room.is_never_less(self, heavier: Int, at: Int) -> Bool {
  every formula: List<Int> {
    if fits(formula, @claims, @main, @line) { formula[heavier] >= formula[at] }
  }
}

// Those of `others` that weigh at least as much as this ingredient in every formula. Unless the
// order says so, an ingredient's least has to be no less than this one's most.
pub fn Room.outweighing(self, at: Size, others: [Size]) -> List<Size> {
  require at < @claims.size, every other in others { other < @claims.size }
  claim every other: Size {
    result.has(other) == (others.has(other) and @is_never_less(other, at))
  }

  claim if ascends(others) { ascends(result) }

  if others.all(other => @outweighs(other, at)) { return others }
  most = @most(at)
  var found = List<Size>()
  for other in others {
    proof @only_place_or_amount_counts(other, at)
    if @outweighs(other, at) or not @can_sink_below(other, most) { found.push(other) }
  }

  found
}

proof fn Room.only_place_or_amount_counts(self, other: Size, at: Size) {
  require other < @claims.size, at < @claims.size
  claim @is_never_less(other, at)
    == (@outweighs(other, at) or not @can_sink_below(other, @most(at)))

  most = @most(at)
  if @outweighs(other, at) { return }
  if @can_sink_below(other, most) {
    // One formula has the one at its most and the other below that, at the same time.
    lighter = top_up(
      @floors_with(at, most),
      @ceilings_with(other, most - 1),
      @main.start,
      @main.start + @line,
    )
    prove fits(lighter, @claims, @main, @line) and lighter[other] < lighter[at]
  } else {
    @leaving_needs_room(at, Span { low: 0, high: most })
    @leaving_needs_room(other, Span { low: most, high: whole })
  }
}

pub proof fn Room.only_amount_counts_below(self, other: Size, at: Size) {
  require other < at < @claims.size, @main.is_below(at, @line), @is_never_less(other, at)
  claim @is_within(other, Span { low: @range(at).high, high: whole })

  @only_place_or_amount_counts(other, at)
  @leaving_needs_room(other, Span { low: @most(at), high: whole })
}

// A formula that has just this amount of one ingredient.
pub fn Room.formula_with(self, at: Size, amount: Int) -> List<Int> {
  require at < @claims.size, @range(at).has(amount)
  claim fits(result, @claims, @main, @line) and result[at] == amount
  claim never panics
  claim terminates

  (lows, highs) = (@floors_with(at, amount), @ceilings_with(at, amount))
  proof smaller_total(lows, @floors_with(at, @most(at)))
  proof smaller_total(@ceilings_with(at, @least(at)), highs)
  top_up(lows, highs, @main.start, @main.start + @line)
}

// Raises the amounts from `lows` toward `highs` until they make a whole product. What's spare goes
// to the earliest ingredients that can take it, as it goes to the water in a real product. Those
// from `start` to `end` stay in order.
fn top_up(lows: [Int], highs: [Int], start: Size, end: Size) -> List<Int> {
  proved require lows.size == highs.size and start <= end <= lows.size <= max_ingredients
  proved require lows.sum() <= whole <= highs.sum()
  proved require every at in 0..lows.size { 0 <= lows[at] <= highs[at] <= whole }
  proved require descends(lows, start, end) and descends(highs, start, end)
  claim result.size == lows.size and result.sum() == whole and descends(result, start, end)
  claim every at in 0..lows.size { lows[at] <= result[at] <= highs[at] }

  var amounts = List<Int>(), spare = whole - total(lows)
  for next in 0..lows.size {
    invariant amounts.size == next and spare >= 0
    invariant amounts.sum() + lows[next..].sum() + spare == whole
    invariant spare == 0 or amounts == highs[..next]
    invariant every at in 0..next { lows[at] <= amounts[at] <= highs[at] }
    invariant descends(amounts, start, min(next, end))

    added = min(spare, highs[next] - lows[next])
    amounts.push(lows[next] + added)
    spare -= added
  }

  amounts
}
