import ./amount { any_amount, exactly, one_percent }
import ./glossary { Glossary }

fn listed(text: Str) -> Label { label.read(text, Glossary([])) else panic("it's short") }

test "the marker stays between its neighbors as the list is corrected" {
  var sheet = Worksheet {}
  sheet.place_marker(listed("Aqua, Wax, Oil, Scent"), 2)
  expect sheet.line(listed("Aqua, Wax, Oil, Scent")) == 2
  expect sheet.line(listed("Aqua, Gum, Wax, Oil, Scent")) == 3
  expect sheet.line(listed("Aqua, Beeswax, Oil, Scent")) == 2
  expect sheet.line(listed("Oil, Scent")) is none
  expect sheet.line(listed("Aqua, Scent")) is none
}

test "a typed claim overrules a printed one, even if it's blank" {
  oil = listed("Oil (5%)").ingredients[0]
  var sheet = Worksheet {}
  expect sheet.claim_for(oil) == exactly(5 * one_percent)
  sheet.set_claim(oil, "")
  expect sheet.claim_for(oil) == any_amount and sheet.problem_with(oil) is none
  sheet.set_claim(oil, "lots")
  expect sheet.claim_for(oil) == any_amount and sheet.problem_with(oil) == some(:unreadable)
}

test "a claim stays with its ingredient, however that's retyped or moved" {
  var sheet = Worksheet {}
  sheet.set_claim(listed("Aqua, PEG-40, PEG-4, PEG-40").ingredients[1], "5")
  edited = listed("PEG-4, peg 40 (2%), Aqua, PEG-40 (1%), PEG-40-1")
  expect edited.ingredients.map(row => sheet.claim_text(row)) == ["", "5", "", "1%", ""]
}

test "a correction is the same product, and a replacement isn't" {
  text = "Aqua, Wax, Argan Oil, Glycerin, Parfum"
  expect not is_other_product(text, "Aqua, Wax, (Argan Oil, Glycerin, Parfum")
  expect not is_other_product(text, "Aqua, Wax, Glycerin, Parfum")
  expect is_other_product(text, "Aqua, Soap, Salt, Argan Oil, Parfum")
  expect is_other_product(text, "")
}

// Edits the list a step at a time, and returns what's then in each row's field.
fn fields_after(edit sheet: Worksheet, texts: [Text]) -> List<Text> {
  for text in texts {
    sheet.follow_edit(listed(sheet.text), listed(text))
    sheet.text = text
  }

  listed(sheet.text).ingredients.map(row => sheet.claim_text(row))
}

// Each row's field has the place where that row starts.
fn numbered(text: Str) -> Worksheet {
  var sheet = Worksheet { text }
  for at, row in listed(text).ingredients { sheet.set_claim(row, "{at}") }
  sheet
}

test "a name that's listed once takes its claim to another part" {
  var sheet = numbered("Zinc, Talc, Mica")
  expect fields_after(edit sheet, ["Zinc, Talc, May contMica", "Zinc, Talc, May contain: Mica"])
    == ["0", "1", "2"]
  expect fields_after(edit sheet, ["Active ingredient: Zinc, Mica. Other ingredients: Talc"])
    == ["0", "2", "1"]
}

test "a heading that comes between two rows with one name leaves each its claim" {
  for parted in [
    "Mica, Talc. May contain: Mica",
    "Active ingredient: Mica. Other ingredients: Talc, Mica",
  ] {
    var sheet = numbered("Mica, Talc, Mica")
    expect fields_after(edit sheet, [parted]) == ["0", "1", "2"]
    expect fields_after(edit sheet, ["Mica, Talc, Mica"]) == ["0", "1", "2"]
  }
}

test "a row that's typed in ahead of a color doesn't take its claim" {
  var sheet = numbered("Talc, May contain: Mica")
  typing = List.filled_by(6, count => "Talc, {"Mica, "[..count + 1]}May contain: Mica")
  expect fields_after(edit sheet, typing) == ["0", "", "1"]
}

test "a name that's repeated in one part and is in another too keeps each row's claim" {
  text = "Mica, Talc, Mica. May contain: Mica"
  var sheet = numbered(text)
  expect fields_after(edit sheet, ["Talc, Mica. May contain: Mica"]) == ["1", "2", "3"]
  expect fields_after(edit sheet, [text, "Mica, Talc. May contain: Mica"]) == ["0", "1", "3"]
  expect fields_after(edit sheet, [text]) == ["0", "1", "2", "3"]
}

// Whether each part lists mica.
data Listing { actives: Bool, main: Bool, colors: Bool }
type Listings = List<Listing> where it.size <= 8

fn Listing.text(self) -> Text {
  [a, b, c] =
    [@actives, @main, @colors].map(has => if has { "Mica" } else { "" }) else panic("three")
  "Active ingredients: {a}. Other ingredients: {b}. May contain: {c}"
}

test "a name's claims in its parts are never mixed up, however its rows come and go" (
  edits: Listings,
) {
  var sheet = numbered(Listing { actives: true, main: true, colors: true }.text())
  for listing in edits {
    expect fields_after(edit sheet, [listing.text()])
      == [0, 1, 2]
        .filter(at => [listing.actives, listing.main, listing.colors][at])
        .map(at => "{at}")
  }
}

test "for the marker, an ingredient that leaves the main list has gone" {
  var sheet = Worksheet {}
  sheet.place_marker(listed("Aqua, Mica, Oil, Scent"), 2)
  expect sheet.line(listed("Active ingredient: Mica. Other ingredients: Aqua, Mica, Oil")) == 2
  expect sheet.line(listed("Active ingredient: Mica. Other ingredients: Aqua, Oil")) == 1
  expect sheet.line(listed("Active ingredients: Aqua, Mica. Other ingredients: Oil")) is none
  expect sheet.line(listed("Aqua, Scent. May contain: Mica, Oil")) is none
}

test "a sheet that was saved before labels had parts still opens" {
  saved = `{"text":"Aqua, Oil","typed_claims":{"oil-1":"5"},"marker":{"above":"aqua-1"}}`
  var sheet = json.decode<Worksheet>(saved)
  expect fields_after(edit sheet, []) == ["", "5"] and sheet.line(listed(sheet.text)) == 1
}

// A person's edits, made a key at a time, and the side of the line that she means each row to be
// on.
type Spot = Int where 0 <= it <= 7
type Form = plain | bracketed | with_comma
type Typing = comma_first | comma_last | pasted
type Deleting = name_first | comma_first | forward | cut
type Retreat = by_key | at_once

type Edit =
  | correct(Spot)
  | add(Spot, Form, Typing)
  | delete(Spot, Deleting)
  | retype_upper(Deleting, Form, Typing)
  | open_bracket(Spot)
  | hold_backspace(Spot, Spot, Retreat)

type Edits = List<Edit> where it.size <= 8

// The first two rows and the last stay where they are, so the line always has a neighbor.
data Typist {
  sheet: Worksheet = Worksheet {},
  names: List<Text> = ["Aqua", "Base", "Cetyl", "Dew", "Ester", "Fig", "Gum"],
  line: Size = 4,
  letters_used: Int = 0,
}

fn Typist.splice(edit self, from: Int, to: Int, typed: Str) {
  text = @sheet.text[..from] + typed + @sheet.text[to..]
  _ = fields_after(edit @sheet, [text])
}

fn Typist.type_at(edit self, at: Int, typed: Str) {
  for done in 0..typed.size { @splice(at + done, at + done, typed[done..done + 1]) }
}

fn Typist.backspace(edit self, from: Int, to: Int) {
  for at in reverse from..to { @splice(at, at + 1, "") }
}

fn Typist.end_of(self, row: Int) -> Int { @names[..row + 1].join(", ").size }

fn Typist.correct(edit self, row: Int) {
  @type_at(@end_of(row) - @names[row].size + 1, "e")
  @names[row] = @names[row][..1] + "e" + @names[row][1..]
}

// No two names start alike, so none is repeated at any keystroke.
fn Typist.add(edit self, row: Int, form: Form, typing: Typing) {
  letter = "HIJKQUVW"[@letters_used..@letters_used + 1]
  @letters_used += 1
  name = match form {
    :plain => "{letter}ax"
    :bracketed => "{letter}ax (Wild, Red)"
    :with_comma => "{letter}ex-1,3-Diol"
  }

  end = @end_of(row - 1)
  match typing {
    :comma_first => @type_at(end, ", {name}")
    :comma_last => @type_at(end + 2, "{name}, ")
    :pasted => @splice(end, end, ", {name}")
  }

  @names.insert(row, name)
}

fn Typist.delete(edit self, row: Int, deleting: Deleting) {
  (start, end) = (@end_of(row - 1), @end_of(row))
  match deleting {
    :name_first => @backspace(start, end)
    :comma_first => @backspace(start + 2, end + 2)
    :forward => for _ in start..end { @splice(start, start + 1, "") }
    :cut => @splice(start, end, "")
  }

  @names.remove(row)
}

fn Typist.carry_out(edit self, step: Edit) {
  match step {
    :correct(spot) => @correct(spot % @names.size)
    :add(spot, form, typing) => {
      row = 2 + spot % (@names.size - 2)
      @add(row, form, typing)
      if row < @line { @line += 1 }
    }
    :delete(spot, deleting) => if @names.size > 3 {
      row = 2 + spot % (@names.size - 3)
      @delete(row, deleting)
      if row < @line { @line -= 1 }

      // She goes on to something else, so the next name isn't typed in its place.
      @correct(0)
    }
    :retype_upper(deleting, form, typing) => if @line > 2 {
      @delete(@line - 1, deleting)
      @add(@line - 1, form, typing)
    }
    :open_bracket(spot) => {
      end = @end_of(spot % @names.size)
      @type_at(end, "(")
      @backspace(end, end + 1)
    }
    :hold_backspace(spot, reach, retreat) => {
      end = @end_of(spot % @names.size)
      start = max(end - 3 * reach, 0)
      lost = Text(@sheet.text[start..end])
      @backspace(start, end)
      if retreat == :by_key { @type_at(start, lost) } else { @splice(start, start, lost) }
    }
  }
}

test "each row stays on its side of the line, whatever is typed" (edits: Edits) {
  set_time_limit(120s)
  var typist = Typist {}
  typist.sheet.text = typist.names.join(", ")
  typist.sheet.place_marker(listed(typist.sheet.text), typist.line)
  for step in edits {
    typist.carry_out(step)
    expect typist.sheet.text == typist.names.join(", ")
    expect typist.sheet.line(listed(typist.sheet.text)) == typist.line
  }
}

// Where the line is once the list has been each of these in turn. It starts under Wax.
fn line_after(texts: [Text]) -> Size? {
  var sheet = Worksheet { text: "Aqua, Gum, Tar, Wax, Oil, Scent" }
  sheet.place_marker(listed(sheet.text), 4)
  _ = fields_after(edit sheet, texts.map(text => text.replace("@", "Aqua, Gum")))
  sheet.line(listed(sheet.text))
}

test "what's typed in place of a name that's just been deleted goes above the line" {
  gap = "@, Tar, Oil, Scent"
  expect line_after([gap, "@, Tar, Mud, Oil, Scent"]) == 4
  expect line_after([gap, "@, Tar, Mud, Salt, Oil, Scent"]) == 5
  expect line_after(["@, Oil, Scent", "@, Mud, Oil, Scent"]) == 3

  // The next name isn't in its place, and nor is one that's typed after an edit elsewhere.
  expect line_after([gap, "@, Tar, Mud, Oil, Scent", "@, Tar, Mud, Salt, Oil, Scent"]) == 4
  expect line_after([gap, "@, Tar, Oil, Musk", "@, Tar, Mud, Oil, Musk"]) == 3
}

test "a deleted name gets the line back if it's put where it was, and nowhere else" {
  gap = "@, Tar, Oil, Scent"
  expect line_after([gap, "@, Tar, Oil, Musk", "@, Tar, Wax, Oil, Musk"]) == 4
  expect line_after([gap, "@, Tar, Oil, Scent, Wax"]) == 3
  expect line_after([gap, "@, Tar, Scent", gap, "@, Tar, Wax, Oil, Scent"]) == 4
}

test "a name that was added under the line stays there when the one over it is deleted" {
  added = "@, Tar, Wax, Mud, Oil, Scent"
  expect line_after([added, "@, Tar, Mud, Oil, Scent", "@, Tar, Muds, Oil, Scent"]) == 3
  expect line_after([
    added,
    "@, Tar, Mud, Oil, Scent",
    "@, Tar, Oil, Scent",
    "@, Tar, Mud, Oil, Scent",
  ]) == 3
  expect line_after([added, "@, Tar, WaxMud, Oil, Scent"]) is none
  expect line_after([added, "@, Tar, WaxMud, Oil, Scent", "@, Tar, Mud, Oil, Scent"]) == 3
  expect line_after([added, "@, Tar, Oil, Scent"]) is none
}

test "a line under the last name goes if that's corrected, and comes back with it" {
  expect line_after(["@, Tar, Wax", "@, Tar, Waxy"]) is none
  expect line_after(["@, Tar, Wax", "@, Tar, Waxy", "@, Tar, Wax"]) == 4
}
