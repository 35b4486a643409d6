// The product that's being decoded. Each tab has its own, so two can be compared side by side.
import storage
import widgets/toasts
import ./amount { Span }
import ./cautions
import ./decoded { Decoded, Question }
import ./ingredient { Ingredient }
import ./label
import ./possible { Possible }
import ./samples { Sample }
import ./saved_glossary
import ./text_change { TextChange }
import ./verdict { Verdict }
import ./worksheet { Worksheet }

live store = storage.slot("worksheet", Worksheet { text: Sample.conditioner.text() }, area: :tab)

pub live sheet = @store.value
pub live text = @sheet.text

live current = label.read(@text, saved_glossary.current)
pub live is_too_long = @current.is_too_long
pub live ingredients = @current.ingredients
pub live left_out = @current.left_out()
pub live main_rows: List<Ingredient> = @current.main_rows()
pub live has_parts = @current.has_parts()
pub live warnings = cautions.find(@current).map(caution => caution.message())

// Where the marker is being held. It isn't saved until it's dropped, so a drag can be called off.
var held_line: Size? = none

live question = Question.of(@current, @sheet, @held_line)
live verdict = Verdict.of(@question.claims, @question.main, @question.line)
pub live possibilities = @verdict.possible

live decoding = Decoded.of(@current, @sheet, @held_line, @verdict)
pub live rows = @decoding.rows
pub live claims = @decoding.claims
pub live main_list = @decoding.main
pub live line = @decoding.line
pub live clash = @decoding.conflict

// The example formulas are for the rows that are shown, and no range is worked out twice.
tested claim @verdict.claims == @claims and @verdict.main == @main_list and @verdict.marker == @line

pub live suspects: List<Size> = @clash?.suspects(@claims) else []

// Where the marker could go to end a conflict, if it's the marker that's at fault.
live fitting_lines: List<Size> = Possible.of(@claims, @main_list, none)?.lines() else []
pub live nearest_fitting_line = @fitting_lines.min_by(fitting => (fitting - (@line else 0)).abs())

// What the order says by itself, to show how much the marker and the claims add.
live unclaimed = @ingredients.map(row => row.part.unclaimed)
pub live order_ranges: List<Span> = Verdict.of(@unclaimed, @main_list, none).ranges

pub fn preview_line(held: Size?) { @held_line = held }

pub fn place_marker(line: Size) {
  listed = copy @current
  @held_line = none
  @store.change(sheet => sheet.place_marker(listed, line))
}

pub fn set_claim(ingredient: Ingredient, typed: Str) {
  @store.change(sheet => sheet.set_claim(ingredient, typed))
}

pub fn set_chosen(ingredient: Ingredient) {
  @store.change(sheet => sheet.chosen = sheet.key_for(ingredient))
}

pub fn edit_text(edited: Str, is_pasted_over_all: Bool) {
  match TextChange.of(@text, edited, is_pasted_over_all: is_pasted_over_all) {
    :nothing => {}
    :correction => correct_text(edited)
    :other_product => start_over(edited)
  }
}

fn correct_text(edited: Str) {
  before = copy @current
  after = label.read(edited, saved_glossary.current)
  @store.change(sheet => {
    sheet.text = edited
    sheet.follow_edit(before, after)
  })
}

pub fn start_over(new_text: Str) { replace_sheet(Worksheet { text: new_text }) }

// Undo replaces the sheet too, so it can be undone in its turn.
action replace_sheet(replacement: Worksheet) {
  overlap if running

  var next = replacement
  loop {
    previous = copy @sheet
    @store.set(next)
    if not previous.has_work() { return }
    if not await toasts.show_with_button("Your last list was cleared.", "Undo") { return }
    next = previous
  }
}
