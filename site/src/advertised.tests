import ./amount { Amount, exactly, one_percent, percent }

test "a figure can be written in several ways" {
  for typed in ["2.5", "2.5%", " 2,5 % ", "02.50", "๒.๕", "25000ppm", "25,000 PPM"] {
    expect read(typed) == exactly(25_000_000)
  }

  expect read(".5") == exactly(5_000_000)
  expect read("0,125 ppm") == exactly(125)
  expect read("10 ppb") == exactly(10)
}

test "a claim may give only one end, or both" {
  two = 2 * one_percent
  for typed in [">=2", "≥ 2%", "at least 2", "2+", "2%+"] {
    expect read(typed) == Span { low: two, high: whole }
  }

  expect read("up to 2%") == Span { low: smallest, high: two }
  expect read(">2") == Span { low: two + 1, high: whole }
  expect read("<2") == Span { low: smallest, high: two - 1 }
  expect read("1% – 2%") == Span { low: one_percent, high: two }
}

test "a stop or a space in a claim doesn't change it tenfold" {
  expect read("max. 5") == read("<=5") and read("max .5") == read("<=0.5")
  for typed in ["0 5", "1 5%", "1.2,5 ppm"] { expect read(typed) fails Problem.unreadable }
}

test "a sign may have a stop and then a comma before its figure, but no other run of them" {
  for typed in ["max.5", "max., 5", "up to. 5", "≤, 5", "maximum. , 5", "not, over. 5"] {
    expect read(typed) == read("<=5")
  }

  for typed in ["≤, . 5", "≤,. 5", "≤.. 5", "<, =5", ". 5"] {
    expect read(typed) fails Problem.unreadable
  }
}

test "a basis only follows a figure, and never joins two" {
  for typed in ["2 w/w", "20000 ppm w/w", "2% \{w/w}"] { expect read(typed) == read("2") }
  for typed in ["w/w", "w/v", "w/w 5%", "1 w/w 5", "1% w/w 5%", "5% (w/w", "5% w/", "lots w/v"] {
    expect read(typed) fails Problem.unreadable
  }

  expect read("1% w/v - 2% w/w") fails Problem.by_volume
}

test "a denial of anything but over or under is refused" {
  for typed in ["not 5", "no 2-5", "not at least 5", "not >= 5", "not not over 5", "not 5+"] {
    expect read(typed) fails Problem.unreadable
  }
}

test "what can't be an amount is refused" {
  for typed in ["", ".", "lots", "-5", "5-", "5-2", "1.2.3", "1e2", "1%-2ppm", "0.00000001"] {
    expect read(typed) fails Problem.unreadable
  }

  for typed in ["0", "0.0%", "<0"] { expect read(typed) fails Problem.zero }
  for typed in ["100.1", ">100", "5-120", "99999999999"] {
    expect read(typed) fails Problem.over_whole
  }
}

test "a color may be absent, unless its claim says that there's some" {
  two = 2 * one_percent
  for typed in ["0", "0.0%", "0 ppm", "๐", "<=0"] {
    expect read(typed, part: :colors) == exactly(0)
    expect read(typed, part: :actives) fails Problem.zero
  }

  for typed in ["up to 2%", "not over 2", "0-2"] {
    expect read(typed, part: :colors) == Span { low: 0, high: two }
    expect read(typed, part: :actives) == Span { low: smallest, high: two }
  }

  expect read("<2", part: :colors) == Span { low: 0, high: two - 1 }
  expect read(">0", part: :colors) == Span { low: smallest, high: whole }
  expect read("2", part: :colors) == exactly(two)
  for typed in ["<0", "2-0"] { expect read(typed, part: :colors) fails Problem.unreadable }
}

test "an amount that the page writes can be typed back" (amount: Amount) {
  expect read(percent(amount), part: :colors) == exactly(amount)
  if amount > 0 { expect read(percent(amount)) == exactly(amount) }
}
