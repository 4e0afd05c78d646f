import ./ink { Layer }
import ./jam_view { JamView }
import ./river
import ./scenery { Scenery }

view Page() {
  <main class="light">
    <Scenery stage={river.layout}/>
    <Layer stage={river.layout} class="river" role="application" aria-label="The river">
      <JamView/>
    </Layer>
    <header><h1>"The Log Jam Harp"</h1></header>
  </main>
}
