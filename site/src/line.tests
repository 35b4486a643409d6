import ./label_helpers { bare_label }
import ./sheet_helpers { fields_after }
import ./worksheet { Worksheet }

test "the marker stays between its neighbors as the list is corrected" {
  var sheet = Worksheet {}
  sheet.place_marker(bare_label("Aqua, Wax, Oil, Scent"), 2)
  expect sheet.line(bare_label("Aqua, Wax, Oil, Scent")) == 2
  expect sheet.line(bare_label("Aqua, Gum, Wax, Oil, Scent")) == 3
  expect sheet.line(bare_label("Aqua, Beeswax, Oil, Scent")) == 2
  expect sheet.line(bare_label("Oil, Scent")) is none
  expect sheet.line(bare_label("Aqua, Scent")) is none
}

test "for the marker, an ingredient that leaves the main list has gone" {
  var sheet = Worksheet {}
  sheet.place_marker(bare_label("Aqua, Mica, Oil, Scent"), 2)
  expect sheet.line(bare_label("Active ingredient: Mica. Other ingredients: Aqua, Mica, Oil")) == 2
  expect sheet.line(bare_label("Active ingredient: Mica. Other ingredients: Aqua, Oil")) == 1
  expect sheet.line(bare_label("Active ingredients: Aqua, Mica. Other ingredients: Oil")) is none
  expect sheet.line(bare_label("Aqua, Scent. May contain: Mica, Oil")) is none
}

// A person's edits, made a key at a time, and the side of the line that she means each row to be
// on.
type Spot = Int where 0 <= it <= 7
type Form = plain | bracketed | with_comma
type Typing = comma_first | comma_last | pasted
type Deleting = name_first | comma_first | forward | cut
type Retreat = by_key | at_once

type Edit =
  | correct(Spot)
  | add(Spot, Form, Typing)
  | delete(Spot, Deleting)
  | retype_upper(Deleting, Form, Typing)
  | open_bracket(Spot)
  | hold_backspace(Spot, Spot, Retreat)

type Edits = List<Edit> where it.size <= 8

// The first two rows and the last stay where they are, so the line always has a neighbor.
data Typist {
  sheet: Worksheet = Worksheet {},
  names: List<Text> = ["Aqua", "Base", "Cetyl", "Dew", "Ester", "Fig", "Gum"],
  line: Size = 4,
  letters_used: Int = 0,
}

fn Typist.splice(edit self, from: Int, to: Int, typed: Str) {
  text = @sheet.text[..from] + typed + @sheet.text[to..]
  _ = fields_after(edit @sheet, [text])
}

fn Typist.type_at(edit self, at: Int, typed: Str) {
  for done in 0..typed.size { @splice(at + done, at + done, typed[done..done + 1]) }
}

fn Typist.backspace(edit self, from: Int, to: Int) {
  for at in reverse from..to { @splice(at, at + 1, "") }
}

fn Typist.end_of(self, row: Int) -> Int { @names[..row + 1].join(", ").size }

fn Typist.correct(edit self, row: Int) {
  @type_at(@end_of(row) - @names[row].size + 1, "e")
  @names[row] = @names[row][..1] + "e" + @names[row][1..]
}

// No two names start alike, so none is repeated at any keystroke.
fn Typist.add(edit self, row: Int, form: Form, typing: Typing) {
  letter = "HIJKQUVW"[@letters_used..@letters_used + 1]
  @letters_used += 1
  name = match form {
    :plain => "{letter}ax"
    :bracketed => "{letter}ax (Wild, Red)"
    :with_comma => "{letter}ex-1,3-Diol"
  }

  end = @end_of(row - 1)
  match typing {
    :comma_first => @type_at(end, ", {name}")
    :comma_last => @type_at(end + 2, "{name}, ")
    :pasted => @splice(end, end, ", {name}")
  }

  @names.insert(row, name)
}

fn Typist.delete(edit self, row: Int, deleting: Deleting) {
  (start, end) = (@end_of(row - 1), @end_of(row))
  match deleting {
    :name_first => @backspace(start, end)
    :comma_first => @backspace(start + 2, end + 2)
    :forward => for _ in start..end { @splice(start, start + 1, "") }
    :cut => @splice(start, end, "")
  }

  @names.remove(row)
}

fn Typist.carry_out(edit self, step: Edit) {
  match step {
    :correct(spot) => @correct(spot % @names.size)
    :add(spot, form, typing) => {
      row = 2 + spot % (@names.size - 2)
      @add(row, form, typing)
      if row < @line { @line += 1 }
    }
    :delete(spot, deleting) => if @names.size > 3 {
      row = 2 + spot % (@names.size - 3)
      @delete(row, deleting)
      if row < @line { @line -= 1 }

      // She goes on to something else, so the next name isn't typed in its place.
      @correct(0)
    }
    :retype_upper(deleting, form, typing) => if @line > 2 {
      @delete(@line - 1, deleting)
      @add(@line - 1, form, typing)
    }
    :open_bracket(spot) => {
      end = @end_of(spot % @names.size)
      @type_at(end, "(")
      @backspace(end, end + 1)
    }
    :hold_backspace(spot, reach, retreat) => {
      end = @end_of(spot % @names.size)
      start = max(end - 3 * reach, 0)
      lost = Text(@sheet.text[start..end])
      @backspace(start, end)
      if retreat == :by_key { @type_at(start, lost) } else { @splice(start, start, lost) }
    }
  }
}

test "each row stays on its side of the line, whatever is typed" (edits: Edits) {
  set_time_limit(120s)
  var typist = Typist {}
  typist.sheet.text = typist.names.join(", ")
  typist.sheet.place_marker(bare_label(typist.sheet.text), typist.line)
  for step in edits {
    typist.carry_out(step)
    expect typist.sheet.text == typist.names.join(", ")
    expect typist.sheet.line(bare_label(typist.sheet.text)) == typist.line
  }
}

// Where the line is once the list has been each of these in turn. It starts under Wax.
fn line_after(texts: [Text]) -> Size? {
  var sheet = Worksheet { text: "Aqua, Gum, Tar, Wax, Oil, Scent" }
  sheet.place_marker(bare_label(sheet.text), 4)
  _ = fields_after(edit sheet, texts.map(text => text.replace("@", "Aqua, Gum")))
  sheet.line(bare_label(sheet.text))
}

test "what's typed in place of a name that's just been deleted goes above the line" {
  gap = "@, Tar, Oil, Scent"
  expect line_after([gap, "@, Tar, Mud, Oil, Scent"]) == 4
  expect line_after([gap, "@, Tar, Mud, Salt, Oil, Scent"]) == 5
  expect line_after(["@, Oil, Scent", "@, Mud, Oil, Scent"]) == 3

  // The next name isn't in its place, and nor is one that's typed after an edit elsewhere.
  expect line_after([gap, "@, Tar, Mud, Oil, Scent", "@, Tar, Mud, Salt, Oil, Scent"]) == 4
  expect line_after([gap, "@, Tar, Oil, Musk", "@, Tar, Mud, Oil, Musk"]) == 3
}

test "a deleted name gets the line back if it's put where it was, and nowhere else" {
  gap = "@, Tar, Oil, Scent"
  expect line_after([gap, "@, Tar, Oil, Musk", "@, Tar, Wax, Oil, Musk"]) == 4
  expect line_after([gap, "@, Tar, Oil, Scent, Wax"]) == 3
  expect line_after([gap, "@, Tar, Scent", gap, "@, Tar, Wax, Oil, Scent"]) == 4
}

test "a name that was added under the line stays there when the one over it is deleted" {
  added = "@, Tar, Wax, Mud, Oil, Scent"
  expect line_after([added, "@, Tar, Mud, Oil, Scent", "@, Tar, Muds, Oil, Scent"]) == 3
  expect line_after([
    added,
    "@, Tar, Mud, Oil, Scent",
    "@, Tar, Oil, Scent",
    "@, Tar, Mud, Oil, Scent",
  ]) == 3
  expect line_after([added, "@, Tar, WaxMud, Oil, Scent"]) is none
  expect line_after([added, "@, Tar, WaxMud, Oil, Scent", "@, Tar, Mud, Oil, Scent"]) == 3
  expect line_after([added, "@, Tar, Oil, Scent"]) is none
}

test "a line under the last name goes if that's corrected, and comes back with it" {
  expect line_after(["@, Tar, Wax", "@, Tar, Waxy"]) is none
  expect line_after(["@, Tar, Wax", "@, Tar, Waxy", "@, Tar, Wax"]) == 4
}
