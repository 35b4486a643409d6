import test_tabs { BrowserTab, css }
import ./amount { any_amount, any_or_none, exactly }
import ./label_helpers { bare_label }
import ./page_helpers {
  advertise, advertise_at, choose_at, claim_at, edit_list, heavier_in, jobs_in, line_in,
  move_line_down, names_in, open_with, ranges_in, ranks_in,
}

// The proofs stop at the rows. These tests go on through the handlers and the views.

table Name | text: Str                 | job: Str {
  water    | "Aqua"                    | "Solvent"
  oil      | "Argan Oil"               | "Plant oil"
  diol     | "1,2-Hexanediol"          | "Solvent"
  blend    | "Moon Dust (Pearl, Gold)" | "Unknown"
  glycerin | "กลีเซอรีน"                 | "Humectant"
  talc     | "Talc"                    | "Powder"
}

table Typed  | text: Str | span: Span? {
  blank      | ""        | none
  unreadable | "lots"    | none
  zero       | "0"       | exactly(0)
  small      | "0.2"     | exactly(one_percent / 5)
  modest     | "1-5%"    | Span { low: one_percent, high: 5 * one_percent }
  large      | ">= 30"   | Span { low: 30 * one_percent, high: whole }
}

// Only a color may be absent.
fn Typed.counted(self, is_color: Bool) -> Span? {
  if self == :zero and not is_color { none } else { @span }
}

type Place = Int where 0 <= it <= 5

type Few = Int where 0 <= it <= 2

type Step =
  | divide(actives: Few, colors: Few)
  | move(Name, Place)
  | remove(Place)
  | claim_of(Place, Typed)
  | mark(Place)
  | choose(Place)
  | reload

type Steps = List<Step> where it.size <= 10

// What a person has done, by name. The first few names may be actives, and the last few colors.
data Model {
  names: List<Name> = [:water, :glycerin, :oil, :blend],
  actives: Few = 0,
  colors: Few = 0,
  typed: Map<Name, Typed> = Map(),
  upper: Name? = none,
  lower: Name? = none,
  // Each name that has been just above the line, between those that were around it then.
  past: List<(Name?, Name, Name?)> = [],
  // The names around each that has been there since the last deletion, or edit elsewhere.
  recent: List<(Name?, Name?)> = [],
}

fn Model.main(self) -> MainList {
  start = min(@actives, @names.size)
  MainList { start, end: max(start, @names.size - @colors) }
}

fn Model.main_names(self) -> List<Name> { @names[@main().start..@main().end] }

fn joined(names: [Name]) -> Text { names.map(name => name.text).join(", ") }

// The heading is most of the text, so no edit is taken for another product.
fn Model.text(self) -> Text {
  (actives, colors) = (joined(@names[..@main().start]), joined(@names[@main().end..]))
  var text = "Silk Mask ".repeat(18)
  if actives != "" { text.add("Active ingredients: {actives}. Other ") }
  text.add("Ingredients: {joined(@main_names())}")
  if colors != "" { text.add(". May contain: {colors}") }
  text
}

fn Model.line(self) -> Size? {
  if @main_names().find_where(name => name == @upper) is some(at) { return at + 1 }
  at = try @main_names().find_where(name => name == @lower)
  if at > 0 { at } else { none }
}

fn Model.put_line(edit self, line: Size) {
  names = @main_names()
  over = names[..line - 1].last()
  (@upper, @lower) = (names[line - 1], names.get(line))
  @past.push((over, names[line - 1], @lower))
  if @lower is not none { @recent.push((over, @lower)) }
}

// The line goes by the names that were beside it, unless one is put back just above it, or is added
// in place of one that's just been deleted from there.
fn Model.follow(edit self, was: [Name]) {
  if @upper is none { return }
  names = @main_names()
  by_neighbors = @line()
  commas = joined(names).count(",") - joined(was).count(",")
  was_placed = was.any(name => name == @upper)
  is_typed_in = (was_placed or by_neighbors is none)
    and if commas > 0 { names.size > was.size } else { commas == 0 and names.size < was.size }
  var line = by_neighbors, latest = -1
  for at in reverse 0..names.size {
    passed = names[min(at, by_neighbors else at)..max(at + 1, by_neighbors else 0)]
    if passed.any(name => was.has(name)) { continue }
    turn = @past.find_last_where(it => it == (names[..at].last(), names[at], names.get(at + 1)))
    gap = (names[..at].last_where(name => was.has(name)), names.get(at + 1))
    if turn is some(found) and found > latest {
      (line, latest) = (at + 1, found)
    } else if latest < 0 and is_typed_in and @recent.has(gap) {
      line = at + 1
    }
  }

  place = line else return
  (upper, lower) = (names[place - 1], names.get(place))
  if upper != @upper and was.has(upper) { @recent = [(upper, lower)] }
  if was_placed and upper == @upper and lower == @lower and names != was { @recent.clear() }
  @put_line(place)
}

fn Model.carry_out(edit self, step: Step, tab: BrowserTab) {
  was = @main_names()
  match step {
    :divide(actives, colors) => {
      (@actives, @colors) = (actives, colors)
      @follow(was)
      edit_list(tab, @text())
    }
    :move(name, place) => {
      @names.retain(other => other != name)
      @names.insert(min(place, @names.size), name)
      @follow(was)
      edit_list(tab, @text())
    }
    :remove(place) => if @names.size > 1 {
      @names.remove(place % @names.size)
      @follow(was)
      edit_list(tab, @text())
    }
    :claim_of(place, typed) => {
      name = @names[place % @names.size]
      @typed[name] = typed
      advertise(tab, name.text, typed.text)
    }
    :mark(place) => {
      if was.is_empty() { return }
      line = min(place, was.size)
      self = Model { names: @names, actives: @actives, colors: @colors, typed: @typed }
      if line > 0 { @put_line(line) }
      tab.press_in("1% line", "home")
      move_line_down(tab, line)
    }
    :choose(place) => choose_at(tab, place % @names.size)
    :reload => tab.reload()
  }
}

// Wherever the line can be, the label has to show it by the row's place or by its amount.
fn outweighs(other: Size, at: Size, claims: [Span], main: MainList, marker: Size?) -> Bool {
  for line in 0..=main.size() {
    ranges = Verdict.of(claims, main, line).ranges
    if (marker else line) != line or ranges.is_empty() { continue }
    by_place = other < at and main.is_above(other, line) and main.has(at)
    if not by_place and ranges[other].low < ranges[at].high { return false }
  }

  true
}

fn Model.expect_on(self, tab: BrowserTab) {
  typed = @names.map(name => @typed.get(name) else Typed.blank)
  (main, line) = (@main(), @line())
  counted = List.filled_by(typed.size, at => typed[at].counted(at >= main.end))
  expect names_in(tab) == @names.map(name => Text(name.text))
  expect jobs_in(tab) == @names.map(name => Text(name.job))
  expect @names.map(name => tab.value("Advertised amount of {name.text}"))
    == typed.map(each => Text(each.text))
  expect tab.count(css(".problem"))
    == counted.count(span => span is none) - typed.count(each => each == :blank)
  if main.size() == 0 {
    expect tab.count(css(".marker")) == 0
  } else {
    expect line_in(tab)
      == if line is some(under) { "After {@main_names()[under - 1].text}" } else { "Not placed" }
  }

  expect ranks_in(tab)
    == List.filled_by(@names.size, at => if 0 <= at - main.start < (line else main.size()) {
      "{at - main.start + 1}"
    } else {
      "•"
    })

  claims = List.filled_by(
    typed.size,
    at => counted[at] else if at >= main.end { any_or_none } else { any_amount },
  )
  ranges = Verdict.of(claims, main, line).ranges
  expect ranges_in(tab) == List.filled_by(@names.size, at => ranges.get(at)?.describe() else "?")
  expect tab.count(css(".flag")) == if ranges.is_empty() { 1 } else { 0 }

  // Only a color can be left out of the bottle, and one that's absent has to be.
  layers = tab.count(css(".layer"))
  expect ranges.count(span => span.low > 0) <= layers <= ranges.count(span => span.high > 0)
  if ranges.is_empty() {
    expect tab.count(css(".heavier")) == 0
  } else {
    at = @names.find_where(name => tab.texts(css(".chosen .name")) == [Text(name.text)])
      else panic("a row is chosen")
    expect tab.texts(css(".answer .most"))[0].ends_with(" {ranges[at].high_text()}")
    expect heavier_in(tab)
      == List
        .filled_by(@names.size, other => other)
        .filter(other => other != at and outweighs(other, at, claims, main, line))
        .map(other => Text(@names[other].text))
  }
}

fn expect_to_follow(steps: [Step]) {
  var model = Model {}
  tab = open_with(model.text())
  for step in steps {
    model.carry_out(step, tab)
    model.expect_on(tab)
  }
}

test "each row keeps its own claim, side and range, whatever is done" (steps: Steps)
    with test_tabs {
  set_time_limit(300s)
  expect_to_follow(steps)
}

test "a claim and the marker outlast their rows being moved, removed and put back" with test_tabs {
  expect_to_follow([
    :claim_of(2, :modest),
    :claim_of(3, :small),
    :mark(3),
    :move(:talc, 1),
    :choose(3),
    :move(:oil, 2),
    :remove(2),
    :reload,
    :move(:blend, 0),
    :move(:oil, 5),
  ])
}

test "a claim follows its row from part to part, and the marker stays in the main list"
    with test_tabs {
  expect_to_follow([
    :claim_of(3, :zero),
    :claim_of(0, :large),
    :mark(3),
    :divide(0, 1),
    :divide(1, 2),
    :mark(5),
    :divide(2, 2),
    :reload,
    :move(:talc, 2),
    :divide(0, 0),
  ])
}

// Each row's field has the place where that row started.
fn expect_rows(tab: BrowserTab, places: [Int]) {
  for at, place in places { expect claim_at(tab, at) == "<{90 - place}" }
}

test "rows with one name keep what's theirs when any row is cut and put back" with test_tabs {
  set_time_limit(120s)
  names: List<Name> = [:talc, :water, :oil, :talc, :water, :blend, :talc]
  places = List.filled_by(names.size, at => at)
  tab = open_with(Model { names }.text())
  for at in places { advertise_at(tab, at, "<{90 - at}") }
  for marked in [0, 3, 4] {
    tab.press_in("1% line", "home")
    move_line_down(tab, marked + 1)
    choose_at(tab, marked)
    for cut in places {
      left = places.filter(at => at != cut)
      edit_list(tab, Model { names: left.map(at => names[at]) }.text())
      expect_rows(tab, left)
      expect tab.attribute("1% line", "aria-valuenow") == "{left.count(at => at <= marked)}"
      if left.find(marked) is some(at) { expect tab.count(css("#row-{at}.chosen")) == 1 }

      edit_list(tab, Model { names }.text())
      expect_rows(tab, places)
      expect tab.attribute("1% line", "aria-valuenow") == "{marked + 1}"
    }
  }
}

test "ranges that were worked out for other claims aren't used" {
  listed = bare_label("Aqua, Oil (5%)")
  stale = Verdict.of([any_amount, any_amount], MainList.of_all(2), none)
  rows = Decoded.of(listed, Worksheet {}, none, stale).rows
  expect rows.map(row => row.range?.describe() else "?") == ["95%", "5%"]
}
