// The control for the water, which stands in the river like a depth gauge.
import ./level { Level }
import ./moves
import ./river

pub view Gauge() {
  <div class="gauge" role="group" aria-label="Water">
    // This tells a screen reader what the arrow keys have done.
    <p role="status">"Water"<span class="sr-only">": {river.log_jam.water.label}"</span></p>
    for level in Level.all.reversed() {
      // A finger makes no click while another is holding a trunk.
      <button
        class="plain"
        class.underwater={Int(level) < Int(river.log_jam.water)}
        aria-pressed={level == river.log_jam.water}
        on.click={moves.make(:set_water(level))}
        on.pointerup={if event.touch { moves.make(:set_water(level)) }}
      >
        {level.label}
      </button>
    }
  </div>
}
