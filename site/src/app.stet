// The Replaced Panes: build lamps that show which panes of a window have been replaced.
import ./bench
import ./commissions { Place }
import ./lamp_panel { LampPanel }
import ./nave { Nave }

view Page() {
  <div class="page dark">
    <header class="masthead">
      <h1>"The Replaced Panes"</h1>
      <Windows/>
    </header>
    <main>
      <section class="case" aria-label="The commission">
        <h2>{bench.commission.title}</h2>
        <p class="story">{bench.commission.story}</p>
      </section>
      <LampPanel/>
      <Nave/>
    </main>
  </div>
}

view Windows() {
  <nav aria-label="Windows">
    for place in Place.all {
      <button class="plain" aria-current={place == bench.place} on.click={bench.go_to(place)}>
        {place.commission().title}
      </button>
    }
  </nav>
}
