// The Replaced Panes: build lamps that show which panes of a window have been replaced.
import widgets/dialog
import widgets/shortcuts
import widgets/toasts
import ./bench
import ./commissions { Place }
import ./gestures { note_press_elsewhere }
import ./help { Help, Shortcut }
import ./lamp_panel { LampPanel }
import ./ledger { Ledger }
import ./nave { Nave }
import ./outcome { Outcome, Rating }
import ./sharing { BrowserCopier, Copier }
import ./sorting { Sorting }

with Copier = BrowserCopier {}

view Page() {
  var listener = shortcuts.Listener()
  var shows_help = false

  fn run(shortcut: Shortcut) {
    match shortcut {
      :pick_up(brush) => bench.pick_up(brush)
      :next_light => bench.show_next()
      :next_pane => bench.point_at_next()
      :help => @shows_help = true
    }
  }

  <div
    class="page dark"
    on.keydown={if @listener.press(event, help.commands) is some(it) { run(it) }}
    on.pointerup={note_press_elsewhere(event)}
  >
    <header class="masthead">
      <h1>"The Replaced Panes"</h1>
      <Windows/>
      <button class="ghost" on.click={@shows_help = true}>"How to play"</button>
    </header>
    <main>
      <Ledger/>
      <LampPanel/>
      <Nave/>
      if bench.verdict is some(verdict) { <Outcome verdict={verdict}/> } else { <Sorting/> }
    </main>
    if @shows_help { <Help on.close={@shows_help = false}/> }
    <dialog.ConfirmDialog/>
    <toasts.ToastList/>
  </div>
}

view Windows() {
  <nav aria-label="Windows">
    for place in Place.all {
      <button class="plain" aria-current={place == bench.place} on.click={bench.go_to(place)}>
        <span><span class="article">"The "</span>{place.commission().name}</span>
        <Rating stars={bench.stars_at(place)}/>
      </button>
    }
  </nav>
}
