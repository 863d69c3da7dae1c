// What the player sees once the sorting has been handed in.
import icons { Icon }
import ./bench
import ./commissions { Place }
import ./curves { Curves }
import ./game { Stars, Verdict }
import ./glass { Hue }
import ./parting { unparted_pairs }

const most_named = 6

pub view Outcome(verdict: Verdict) {
  live pane_count = bench.game.marks.size

  <section class="sorting panel outcome" aria-label="The verdict">
    <header>
      <h3 id="verdict" tabindex="-1">"{verdict.right_count} of {@pane_count} panes right"</h3>
      <Rating stars={verdict.stars}/>
    </header>
    <p class="remark">{remark(verdict.stars)}</p>
    if not verdict.misplaced.is_empty() {
      <p class="hint misplaced">"Corrected in red: {list_panes(verdict.misplaced)}."</p>
    }
    <Parting/>
    <footer>
      <button class.primary={verdict.stars < 2} on.click={play_again()}>"New glass"</button>
      if bench.place.next() is some(next) {
        <button class.primary={verdict.stars >= 2} on.click={move_on(next)}>"Next window"</button>
      }
    </footer>
    <Curves workshop_marks={verdict.workshop_marks} key={bench.place}/>
  </section>
}

// This tells the player whether it was the lamps or the sorting that let them down.
view Parting() {
  live unparted = unparted_pairs(bench.game.puzzle, bench.game.lamps)

  <div class="hint parting">
    if bench.game.lamps.is_empty() {
      <p>"You lit no lamp."</p>
    } else if @unparted.is_empty() {
      <p>"Your lamps parted every pair of workshops."</p>
    } else {
      <p>"Your lamps didn't part:"</p>
      <ul>
        for i, twins in @unparted key i {
          <li>
            <b>{bench.commission.pair_name(twins.pair)}</b>
            ", who read alike in {list_rings(twins.rings)}."
          </li>
        }
      </ul>
    }
  </div>
}

fn list_rings(rings: [Hue]) -> Text {
  names = rings.map(ring => Text(ring.label))
  last = names.size - 1
  if last == 0 { names[0] } else { "{names[..last].join(", ")} and {names[last]}" }
}

fn play_again() {
  bench.deal_again()
  Window.scroll_into_view("nave")
}

fn move_on(place: Place) {
  bench.go_to(place)
  Window.scroll_into_view("nave")
}

fn list_panes(panes: [Int]) -> Text {
  names = panes.first_items(most_named).map(pane => bench.commission.pane_name(pane)).join(", ")
  if panes.size > most_named { "{names} and {panes.size - most_named} more" } else { names }
}

table remark(stars: Stars) -> Str {
  3 => "Flawless, and with a lamp to spare."
  2 => "Flawless. Do it with a lamp to spare for the third star."
  1 => "Close. Get every pane right for a second star."
  0 => "The restorers keep their secret. Three quarters right earns a star."
}

pub view Rating(stars: Stars) {
  <span class="rating" role="img" aria-label="{stars} of 3 stars">
    for star in 1..=3 {
      <span class.won={star <= stars}><Icon name={icons.star}/></span>
    }
  </span>
}
