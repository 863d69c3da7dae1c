// The Replaced Panes: build lamps that show which panes of a window have been replaced.
import widgets/dialog
import ./bench
import ./commissions { Place }
import ./lamp_panel { LampPanel }
import ./ledger { Ledger }
import ./nave { Nave }
import ./outcome { Outcome, Rating }
import ./sorting { Sorting }

view Page() {
  <div class="page dark">
    <header class="masthead">
      <h1>"The Replaced Panes"</h1>
      <Windows/>
    </header>
    <main>
      <Ledger/>
      <LampPanel/>
      <Nave/>
      if bench.verdict is some(verdict) { <Outcome verdict={verdict}/> } else { <Sorting/> }
    </main>
    <dialog.ConfirmDialog/>
  </div>
}

view Windows() {
  <nav aria-label="Windows">
    for place in Place.all {
      <button class="plain" aria-current={place == bench.place} on.click={bench.go_to(place)}>
        {place.commission().title}
        <Rating stars={bench.stars_at(place)}/>
      </button>
    }
  </nav>
}
