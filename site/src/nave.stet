// The middle of the page: the picture, and a tab for each light that the floor can be seen by.
import widgets/tabs
import ./bench
import ./lamp_panel { Spectrum }
import ./play { Source }
import ./scene { Scene }

pub view Nave() {
  <section class="nave" id="nave" aria-label="The window and the floor">
    <tabs.Tabs
      id="lights"
      aria-label="Light on the floor"
      items={bench.sources}
      selected={bench.source}
      on.select={bench.show(value)}
    >
      view label(source) {
        <Spectrum lamp={bench.lamp_of(source)}/>
        {source.label()}
      }
    </tabs.Tabs>
    <tabs.Panel id="lights"><Scene/></tabs.Panel>
  </section>
}
