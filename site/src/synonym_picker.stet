// Many unknown names are only another spelling of something that the glossary already has.
import widgets/combobox
import widgets/toasts
import ./glossary { Entry }
import ./saved_glossary

pub view SynonymPicker(name: Str, on.added) {
  var query = ""
  live matches = saved_glossary.current.search(@query).sorted_by(entry => entry.name.lower_ascii())
  live unbracketed = saved_glossary.current.match_loosely(name)

  fn add_to(entry: Entry) {
    extended = Entry { ..entry, synonyms: entry.synonyms + [Text(name)] }
    saved_glossary.save(extended, copy entry) catch refusal {
      toasts.show(refusal.message(), kind: :error)
      return
    }

    toasts.show("“{name}” is now another name for {entry.name}.", kind: :success)
    on.added()
  }

  <div class="picker">
    <p>"Is " <b>{name}</b> " another name for something that's already here?"</p>
    <combobox.Combobox
      aria-label="Existing entry"
      placeholder="Search the glossary"
      no_options="No entry has that name."
      text={@query}
      options={@matches}
      on.input={@query = value}
      on.pick={add_to(value)}
    >
      view row(entry) { {entry.name} }
    </combobox.Combobox>
    if @unbracketed is some(entry) {
      <p>
        "Without its brackets it would be {entry.name}, but they may change it. Is it the same?"
      </p>
      <button class="link" on.click={add_to(entry)}>"It's the same as {entry.name}"</button>
    }
    if saved_glossary.current.lookalike(name) is some(entry) and entry != @unbracketed {
      <button class="link" on.click={add_to(entry)}>"It's a misspelling of {entry.name}"</button>
    }
  </div>
  <p class="otherwise">"Or give it an entry of its own."</p>
}
