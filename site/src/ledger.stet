// The commission, and the ledger's hints about each workshop's glass.
import widgets/dialog
import ./bench
import ./glass { Recipe }
import ./light { Band }
import ./sharing { CopyLink }

pub view Ledger() {
  <section class="case" aria-label="The commission">
    <header>
      <h2>"The {bench.commission.name}"</h2>
      <CopyLink/>
      if bench.verdict is none {
        <button class="ghost small" on.click={await start_over()}>"Start over"</button>
      }
    </header>
    <p class="story">{bench.commission.story}</p>
    <dl class="ledger" aria-label="The ledger">
      for workshop, recipe in bench.game.puzzle.recipes key workshop {
        <div>
          <dt>{bench.commission.workshops[workshop]}</dt>
          <dd>
            if workshop == 0 {
              "The glass that the others matched."
            } else if bench.commission.has_page_on(workshop) or bench.verdict is not none {
              <Traits recipe={recipe}/>
            } else {
              <em>"This page is lost."</em>
            }
          </dd>
        </div>
      }
    </dl>
  </section>
}

fn start_over() {
  detail = if bench.will_be_remembered {
    "You'll get different glass. Only a link to this glass will bring back this try's lamps and marks."
  } else {
    "You'll get different glass, so this try's marks will be gone."
  }

  if not bench.game.is_under_way()
      or await dialog.confirm("Start over?", detail: detail, accept: "Deal new glass") {
    bench.deal_again()
  }
}

view Traits(recipe: Recipe) {
  "Passes less "
  <Bands bands={recipe.weakest_bands()}/>
  ", and more "
  <Bands bands={recipe.strongest_bands()}/>
  "."
}

view Bands(bands: [Band]) {
  for i, band in bands key i {
    if i > 0 {
      if i == bands.size - 1 { " and " } else { ", " }
    }
    <b style.color={band.swatch}><span>{band.name}</span></b>
  }
}
