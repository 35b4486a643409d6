import icons { Icon }
import widgets/toasts
import widgets/tooltips
import ./chart { Chart }
import ./chosen
import ./paste_box { PasteBox }
import ./spotlight { Spotlight }

view Page() {
  <div class="page">
    <header class="masthead">
      <hgroup>
        <h1><Icon name={icons.pipette}/>"Ingredient List Decoder"</h1>
        <p>"What's each ingredient for, and how much of it could really be in there?"</p>
      </hgroup>
    </header>
    <main><Decoder/></main>
    <toasts.ToastList/>
    <tooltips.Tooltips/>
  </div>
}

view Decoder() {
  <div class="decoder">
    <PasteBox/>
    if chosen.ingredient is some(ingredient) {
      <Chart/>
      <Spotlight ingredient={ingredient}/>
    } else {
      <p class="empty">
        "Paste a list above, and each ingredient's job and range will appear here."
      </p>
    }
  </div>
}
