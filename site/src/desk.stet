// The product that's being decoded. Each tab has its own, so two can be compared side by side.
import storage
import widgets/toasts
import ./amount { Span, any_amount }
import ./conflict { Conflict }
import ./ingredient { Ingredient }
import ./label { Label }
import ./possible { Possible }
import ./samples { Sample }
import ./saved_glossary
import ./verdict { Verdict }
import ./worksheet { Worksheet }

live store = storage.slot("worksheet", Worksheet { text: Sample.conditioner.text() }, area: :tab)

pub live sheet = @store.value
pub live text = @sheet.text

live reading = label.read(@text, saved_glossary.current)
pub live is_too_long = @reading is none
live current = @reading else Label.blank()
pub live ingredients = @current.ingredients
pub live left_out = @current.left_out()
live count = @ingredients.size
pub live cautions = @current.cautions(@text)

pub live claims = @ingredients.map(ingredient => @sheet.claim_for(ingredient))

// Where the marker is being held. It isn't saved until it's dropped, so a drag can be called off.
var held_line: Size? = none

pub live line: Size? = match @held_line {
  none => @sheet.line(@current)
  some(0) => none
  some(held) => min(held, @ingredients.size)
}

live verdict = Verdict.of(@claims, @line)
pub live possibilities = @verdict.possible

// This is empty while the claims can't all be true.
pub live ranges: List<Span> = @verdict.ranges
pub live clash: Conflict? = @verdict.conflict

pub live suspects: List<Size> = @clash?.suspects(@claims) else []

// Where the marker could go to end a conflict, if it's the marker that's at fault.
live fitting_lines: List<Size> = Possible.of(@claims, none)?.lines() else []
pub live nearest_fitting_line = @fitting_lines.min_by(fitting => (fitting - (@line else 0)).abs())

// What the order says by itself, to show how much the marker and the claims add.
pub live order_ranges: List<Span> =
  Possible.of(List.filled(@count, any_amount), none)?.ranges() else []

pub fn preview_line(held: Size?) { @held_line = held }

pub fn place_marker(line: Size) {
  listed = copy @current
  @held_line = none
  @store.change(sheet => sheet.place_marker(listed, line))
}

pub fn set_claim(ingredient: Ingredient, typed: Str) {
  @store.change(sheet => sheet.set_claim(ingredient, typed))
}

pub fn set_chosen(ingredient: Ingredient) { @store.change(sheet => sheet.chosen = ingredient.id) }

pub fn edit_text(edited: Str) {
  if worksheet.is_other_product(@text, edited) { return start_over(edited) }
  @store.change(sheet => sheet.text = edited)
}

pub action start_over(new_text: Text) {
  overlap if running

  previous = copy @sheet
  @store.set(Worksheet { text: new_text })
  if not previous.has_work() { return }
  if await toasts.show_with_button("The last list's marker and claims were cleared.", "Undo") {
    @store.set(previous)
  }
}
