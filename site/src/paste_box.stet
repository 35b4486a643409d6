import icons { Icon }
import ./desk
import ./formula
import ./samples { Sample }

pub view PasteBox() {
  // What was selected can't be seen once a paste has replaced it.
  var pastes_over_all = false

  <section class="panel paste-box">
    <div class="heading">
      <h2><label for="list">"Ingredient list"</label></h2>
      <button class="ghost small" disabled={desk.text.is_empty()} on.click={clear()}>
        <Icon name={icons.eraser}/>"Clear"
      </button>
    </div>
    <textarea
      id="list"
      placeholder="Paste a list here, such as: Aqua, Cetearyl Alcohol, Glycerin, …"
      spellcheck="false"
      value={desk.text}
      on.paste={@pastes_over_all = is_all_selected(desk.text, event.selection)}
      on.input={
        if @pastes_over_all and event.input_type == "insertFromPaste" {
          desk.paste_over_all(value)
        } else {
          desk.edit_text(value)
        }
      }
    ></textarea>
    <div class="samples">
      <span class="muted">"Paste your own, or try"</span>
      for sample in Sample.all {
        <button
          class="small"
          aria-pressed={desk.text == sample.text()}
          on.click={desk.start_over(sample.text())}
        >
          {sample.title}
        </button>
      }
    </div>
    if desk.is_too_long {
      <p class="alert danger" role="alert">
        "That's more than {formula.max_ingredients} ingredients. Paste just one product's list."
      </p>
    }
    for words in desk.left_out {
      <p class="alert warning">
        "“{words}” looks like a heading or a footnote, so it isn't counted. "
        "If it has an ingredient, move that into the list."
      </p>
    }
    for caution in desk.cautions { <p class="alert warning">{caution}</p> }
  </section>
}

// Nobody can see whether the blank space around a list is selected.
fn is_all_selected(text: Str, selection: (Int, Int)?) -> Bool {
  (start, end) = selection else return false
  text[..start].is_blank() and text[end..].is_blank()
}

fn clear() {
  desk.start_over("")
  Window.focus("list")
}
