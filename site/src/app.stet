import ./chime_view { Chimes }
import ./chimes
import ./controls { Ending, Hint, Notice, SoundButton }
import ./eddy_view { EddyView }
import ./gauge { Gauge }
import ./hands
import ./header { Header }
import ./holding
import ./ink { Layer }
import ./jam_view { JamView }
import ./logger_view { LoggerView }
import ./river
import ./scenery { Scenery }
import ./score { Score }
import ./speaker { Speaker, WebAudio }
import ./viewport

with Speaker = WebAudio {}

view Page() {
  <main
    class="light"
    class.has-typed={hands.has_typed}
    on.keydown={hands.key_down(event)}
    on.keyup={hands.key_up(event)}
    on.pointerup={chimes.wake()}
  >
    <Scenery stage={viewport.layout} water={river.log_jam.water}/>
    <div
      class="river"
      class.over-trunk={hands.is_over_trunk}
      on.pointerdown={hands.pointer_down(event)}
      on.pointermove={hands.pointer_move(event)}
      on.pointerup={hands.pointer_up(event)}
      on.mouseup={hands.mouse_up(event)}
      on.contextmenu={event.prevent_default()}
      on.pointerleave={hands.pointer_gone(event)}
      on.pointercancel={hands.pointer_gone(event)}
    >
      <Layer
        stage={viewport.layout}
        id="river"
        role="application"
        aria-label="The river"
        tabindex="0"
      >
        <EddyView/>
        <JamView/>
        <Chimes/>
        <LoggerView pose={holding.worker.pose()}/>
      </Layer>
    </div>
    <Header/>
    <Gauge/>
    if river.log_jam.is_cleared() { <Ending/> }
    <footer><SoundButton/><Notice/><Hint/><Score/></footer>
  </main>
}
