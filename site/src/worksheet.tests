import ./amount { any_amount, exactly, one_percent }
import ./label_helpers { bare_label }
import ./sheet_helpers { fields_after }

test "a typed claim overrules a printed one, even if it's blank" {
  oil = bare_label("Oil (5%)").ingredients[0]
  var sheet = Worksheet {}
  expect sheet.claim_for(oil) == exactly(5 * one_percent)
  sheet.set_claim(oil, "")
  expect sheet.claim_for(oil) == any_amount and sheet.problem_with(oil) is none
  sheet.set_claim(oil, "lots")
  expect sheet.claim_for(oil) == any_amount and sheet.problem_with(oil) == some(:unreadable)
}

test "a claim stays with its ingredient, however that's retyped or moved" {
  var sheet = Worksheet {}
  sheet.set_claim(bare_label("Aqua, PEG-40, PEG-4, PEG-40").ingredients[1], "5")
  edited = bare_label("PEG-4, peg 40 (2%), Aqua, PEG-40 (1%), PEG-40-1")
  expect edited.ingredients.map(row => sheet.claim_text(row)) == ["", "5", "", "1%", ""]
}

// Each row's field has the place where that row starts.
fn numbered(text: Str) -> Worksheet {
  var sheet = Worksheet { text }
  for at, row in bare_label(text).ingredients { sheet.set_claim(row, "{at}") }
  sheet
}

test "a name that's listed once takes its claim to another part" {
  var sheet = numbered("Zinc, Talc, Mica")
  expect fields_after(edit sheet, ["Zinc, Talc, May contMica", "Zinc, Talc, May contain: Mica"])
    == ["0", "1", "2"]
  expect fields_after(edit sheet, ["Active ingredient: Zinc, Mica. Other ingredients: Talc"])
    == ["0", "2", "1"]
}

test "a heading that comes between two rows with one name leaves each its claim" {
  for parted in [
    "Mica, Talc. May contain: Mica",
    "Active ingredient: Mica. Other ingredients: Talc, Mica",
  ] {
    var sheet = numbered("Mica, Talc, Mica")
    expect fields_after(edit sheet, [parted]) == ["0", "1", "2"]
    expect fields_after(edit sheet, ["Mica, Talc, Mica"]) == ["0", "1", "2"]
  }
}

test "a row that's typed in ahead of a color doesn't take its claim" {
  var sheet = numbered("Talc, May contain: Mica")
  typing = List.filled_by(6, count => "Talc, {"Mica, "[..count + 1]}May contain: Mica")
  expect fields_after(edit sheet, typing) == ["0", "", "1"]
}

test "a name that's repeated in one part and is in another too keeps each row's claim" {
  text = "Mica, Talc, Mica. May contain: Mica"
  var sheet = numbered(text)
  expect fields_after(edit sheet, ["Talc, Mica. May contain: Mica"]) == ["1", "2", "3"]
  expect fields_after(edit sheet, [text, "Mica, Talc. May contain: Mica"]) == ["0", "1", "3"]
  expect fields_after(edit sheet, [text]) == ["0", "1", "2", "3"]
}

// Whether each part lists mica.
data Listing { actives: Bool, main: Bool, colors: Bool }
type Listings = List<Listing> where it.size <= 8

fn Listing.text(self) -> Text {
  [a, b, c] =
    [@actives, @main, @colors].map(has => if has { "Mica" } else { "" }) else panic("three")
  "Active ingredients: {a}. Other ingredients: {b}. May contain: {c}"
}

test "a name's claims in its parts are never mixed up, however its rows come and go" (
  edits: Listings,
) {
  var sheet = numbered(Listing { actives: true, main: true, colors: true }.text())
  for listing in edits {
    expect fields_after(edit sheet, [listing.text()])
      == [0, 1, 2]
        .filter(at => [listing.actives, listing.main, listing.colors][at])
        .map(at => "{at}")
  }
}

test "a sheet that was saved before labels had parts still opens" {
  saved = `{"text":"Aqua, Oil","typed_claims":{"oil-1":"5"},"marker":{"above":"aqua-1"}}`
  var sheet = json.decode<Worksheet>(saved)
  expect fields_after(edit sheet, []) == ["", "5"] and sheet.line(bare_label(sheet.text)) == 1
}
