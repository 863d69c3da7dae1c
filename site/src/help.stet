// How to play, and the keyboard's shortcuts.
import widgets/dialog
import widgets/shortcuts { Command }
import ./bench
import ./judging { Mark }

pub type Shortcut = pick_up(Mark?) | next_light | next_pane | help

pub live commands = bench.marks.map(mark_command) + [
  Command { id: Shortcut.pick_up(none), label: "Eraser", keys: "e" },
  Command { id: Shortcut.next_light, label: "Next light on the floor", keys: "l" },
  Command { id: Shortcut.next_pane, label: "Outline the next pane and its patch", keys: "n" },
  Command { id: Shortcut.help, label: "How to play", keys: "?" },
]

fn mark_command(mark: Mark) -> Command<Shortcut> {
  Command { id: :pick_up(mark), label: mark.label, keys: "{Int(mark) + 1}" }
}

pub view Help(on.close) {
  <dialog.Dialog class="help" aria-label="How to play" on.close={on.close()}>
    <h2 tabindex="-1" autofocus>"How to play"</h2>
    <p>
      "Your eye boils the whole spectrum down to three sensations, so two glasses can pass quite different light and still be twins by day. Under the right lamp, they disagree."
    </p>
    <ol>
      <li>
        <b>"Build a lamp. "</b>
        "The ledger gives the bands in which each restorer strayed furthest, though they may have strayed in others too. Aim to dim one workshop and brighten another."
      </li>
      <li>
        <b>"Check the forecast. "</b>
        "It's free, and knows only the ledger and the notebook. It shows what each workshop could read in the innermost ring, and which pairs your lamps are sure to tell apart in every ring. Try partly raised bands, which can work where full ones don't."
      </li>
      <li>
        <b>"Study the floor. "</b>
        "In a ring, panes from one workshop always match. Every ring has every workshop, and a lamp that dims a workshop's glass dims it in every ring."
      </li>
      <li>
        <b>"Sort the panes. "</b>
        "Click or drag to mark them, in the window or on the floor. Only the groups count. Get them all right with a lamp to spare, and you win three stars."
      </li>
    </ol>
    <p>
      "Every window can be solved with the lamps that you're given, and by brightness alone. The third star may take a good guess."
    </p>
    <shortcuts.Sheet commands={@commands}/>
    <footer><button class="primary" on.click={on.close()}>"Back to the window"</button></footer>
  </dialog.Dialog>
}
