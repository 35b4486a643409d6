// What the tests of a worksheet do to it, with no page.
import ./label_helpers { bare_label }
import ./worksheet { Worksheet }

// Edits the list a step at a time, and returns what's then in each row's field.
pub fn fields_after(edit sheet: Worksheet, texts: [Text]) -> List<Text> {
  for text in texts {
    sheet.follow_edit(bare_label(sheet.text), bare_label(text))
    sheet.text = text
  }

  bare_label(sheet.text).ingredients.map(row => sheet.claim_text(row))
}
