// The Replaced Panes: build lamps that show which panes of a window have been replaced.
import ./scene { Scene }

view Page() {
  <div class="page dark">
    <header><h1>"The Replaced Panes"</h1></header>
    <main><section class="nave"><Scene/></section></main>
  </div>
}
