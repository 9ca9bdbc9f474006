// The panel that accounts for every beam.
import extra/data_table { DataTable }
import widgets/dialog

import ./clock
import ./game
import ./hand
import ./scene/colors
import ./timelines { Timelines }
import ./words/places
import ./words/register { Share }

fn color_of(share: Share) -> Literal {
  if share.kind is some(kind) { colors.of_kind(kind) } else { colors.spare }
}

pub view Material() {
  var is_register_open = false
  live shares = register.shares_of(game.village.stock)

  <section id="shares">
    <h2>"Where the {@shares.sum(share => share.beams)} beams are"</h2>
    <div class="whole" aria-hidden="true">
      for share in @shares {
        <span style.flex-grow="{share.beams}" style.background-color={color_of(share)}></span>
      }
    </div>
    <ul>
      for share in @shares {
        <li>
          <i style.background-color={color_of(share)}></i>"{share.label} "<b>"{share.beams}"</b>
        </li>
      }
    </ul>
    <button
      on.click={
        clock.pause()
        @is_register_open = true
      }
    >
      "Open the register"
    </button>
  </section>
  if not game.idle.is_empty() {
    <section id="idle">
      <h2>"Standing idle"</h2>
      for id in game.idle {
        building = game.village.stock.buildings.get(id) else continue
        <button class="plain" on.click={hand.inspect(building.plot)}>
          "{places.title_of(game.village.stock, id)} "<b>"{building.kind.beams}"</b>
        </button>
      }
    </section>
  }
  <section id="pile">
    <h2>"The spare pile"</h2>
    if game.spare_beams == 0 {
      <p class="muted">"It’s empty. Take something down to fill it."</p>
    }
    <Timelines beams={game.village.stock.spare}/>
  </section>
  if @is_register_open { <Register on.close={@is_register_open = false}/> }
}

view Register(on.close) {
  live columns = [
    data_table.column("number", "Beam", numeric: true),
    data_table.column("now", "Now"),
    data_table.column("lives", "Lives", numeric: true),
    data_table.column("history", "History", sortable: false),
  ]
  live lines = register.lines_of(game.village.stock)
  live table = data_table.table(@lines, line => "{line.number}", @columns, default_sort: "-lives")

  <dialog.Dialog class="register" aria-label="The register of beams" on.close={on.close()}>
    <header>
      <h3>"The register of beams"</h3>
      <button on.click={on.close()}>"Close"</button>
    </header>
    <DataTable table={@table} label="Beams"/>
  </dialog.Dialog>
}
