import icons { Icon }
import ./desk
import ./formula
import ./samples { Sample }
import ./text_change { is_all_selected }

pub view PasteBox() {
  // What was selected can't be seen once a paste has replaced it.
  var was_all_selected = false

  <section class="panel paste-box">
    <div class="heading">
      <h2><label for="list">"Ingredient list"</label></h2>
      <button class="ghost small" disabled={desk.text.is_empty()} on.click={clear()}>
        <Icon name={icons.eraser}/>"Clear"
      </button>
    </div>
    <textarea
      id="list"
      placeholder="Paste a list here, such as: Aqua, Cetearyl Alcohol, Glycerin, …"
      spellcheck="false"
      value={desk.text}
      on.paste={@was_all_selected = is_all_selected(desk.text, event.selection)}
      on.input={desk.edit_text(value, @was_all_selected and event.input_type == "insertFromPaste")}
    ></textarea>
    <div class="samples">
      <span class="muted">"Paste your own, or try"</span>
      for sample in Sample.all {
        <button
          class="small"
          aria-pressed={desk.text == sample.text()}
          on.click={desk.start_over(sample.text())}
        >
          {sample.title}
        </button>
      }
    </div>
    if desk.is_too_long {
      <p class="alert danger" role="alert">
        "That's more than {formula.max_ingredients} ingredients. Paste just one product's list."
      </p>
    }
    for words in desk.left_out {
      <p class="alert warning">
        "“{words}” looks like a heading or a footnote, so it isn't counted. "
        "If it has an ingredient, move that into the list."
      </p>
    }
    for message in desk.warnings { <p class="alert warning">{message}</p> }
  </section>
}

fn clear() {
  desk.start_over("")
  Window.focus("list")
}
