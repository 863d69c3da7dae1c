// The panel where the player sorts the panes, and hands the sorting in.
import icons { Icon }
import ./badges { MarkIcon }
import ./bench
import ./notebook { Notebook }

pub view Sorting() {
  live unmarked = bench.game.unmarked_count()

  <section
    class="sorting panel"
    class.has-evidence={not bench.game.lamps.is_empty()}
    aria-label="Sorting"
  >
    <header>
      <h3>"Sort the panes"</h3>
      <p class="tally">"{bench.game.marks.size - @unmarked} of {bench.game.marks.size} marked"</p>
    </header>
    <p class="hint">
      "Give each workshop a mark, and put it on their panes. It doesn't matter who gets which."
    </p>
    <Palette/>
    <Notebook/>
    <p class="hint">{advice(bench.game.lamps.size)}</p>
    <footer>
      <button disabled={@unmarked == 0 or bench.brush is none} on.click={bench.mark_the_rest()}>
        "Mark the rest"
      </button>
      <button class="primary" disabled={@unmarked > 0} on.click={hand_in()}>"Hand it in"</button>
    </footer>
  </section>
}

fn hand_in() {
  bench.hand_in()
  Window.focus("verdict")
}

fn advice(lamps_lit: Int) -> Str {
  if lamps_lit == 0 {
    "By day, the panes in a ring are perfect twins. Light a lamp to make them disagree."
  } else {
    "The numbers are brightness, and close shades can tie. Each ring has every workshop, and a workshop that's the darkest in one ring is the darkest in all."
  }
}

view Palette() {
  <div class="palette" role="group" aria-label="Marks">
    for mark in bench.marks {
      <button
        aria-label={mark.label}
        aria-pressed={bench.brush == mark}
        on.click={bench.pick_up(mark)}
      >
        <MarkIcon mark={mark}/>
        <small>"{bench.game.marks.count(it => it == mark)}"</small>
      </button>
    }
    <button aria-label="Eraser" aria-pressed={bench.brush is none} on.click={bench.pick_up(none)}>
      <Icon name={icons.eraser}/>
    </button>
  </div>
}
