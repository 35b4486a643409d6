import icons { Icon }
import widgets/dialog
import widgets/tabs
import widgets/toasts
import widgets/tooltips
import ./chart { Chart }
import ./chosen
import ./entry_dialog { EntryDialog }
import ./glossary_table { GlossaryTable }
import ./job_badge { ThaiSwitch }
import ./paste_box { PasteBox }
import ./primer { Primer }
import ./spotlight { Spotlight }

table Section | title: Str {
  decoder     | "Decoder"
  glossary    | "Glossary"
}

view Page() {
  var section = Section.decoder

  <div class="page">
    <header class="masthead">
      <hgroup>
        <h1><Icon name={icons.pipette}/>"Ingredient List Decoder"</h1>
        <p>"What's each ingredient for, and how much of it could really be in there?"</p>
      </hgroup>
      <ThaiSwitch/>
      <tabs.Tabs
        id="sections"
        aria-label="Sections"
        items={Section.all}
        selected={@section}
        on.select={@section = value}
      >
        view label(tab) { {tab.title} }
      </tabs.Tabs>
    </header>
    <main>
      <tabs.Panel id="sections">
        match @section {
          :decoder => <Decoder/>
          :glossary => <GlossaryTable/>
        }
      </tabs.Panel>
    </main>
    <EntryDialog/>
    <dialog.ConfirmDialog/>
    <toasts.ToastList/>
    <tooltips.Tooltips/>
  </div>
}

view Decoder() {
  <div class="decoder">
    <PasteBox/>
    if chosen.ingredient is some(ingredient) {
      <Chart/>
      <Spotlight ingredient={ingredient}/>
    } else {
      <p class="empty">
        "Paste a list above, and each ingredient's job and range will appear here."
      </p>
    }
  </div>
  <Primer/>
}
