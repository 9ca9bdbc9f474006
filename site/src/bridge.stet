// The bar along the top, with the voyage's figures.
import ./game
import ./rules/stock

pub view Bridge() {
  <header class="bridge">
    <h1>"Village Around the Sky"</h1>
    <dl>
      <div>
        <dt>"Spare beams"</dt>
        <dd id="spare">"{game.spare_beams}"<small>" of {stock.beam_count}"</small></dd>
      </div>
    </dl>
  </header>
}
