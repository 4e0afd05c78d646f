import ./ink { Layer }
import ./jam_view { JamView }
import ./river

view Page() {
  <main class="light">
    <Layer stage={river.layout} class="river" role="application" aria-label="The river">
      <JamView/>
    </Layer>
    <header><h1>"The Log Jam Harp"</h1></header>
  </main>
}
