// Draws the trunks that are still wedged.
import ./chimes
import ./geometry { Point }
import ./holding
import ./ink { Ink, Rock }
import ./readings
import ./river
import ./scale { darkness }

pub view JamView() {
  for id in 0..river.trunks.size { <Snag id={id}/> }
  for id in river.log_jam.wedged() { <WedgedTrunk id={id}/> }
  for id in river.log_jam.wedged() { <Letter id={id}/> }
}

view WedgedTrunk(id: Int) {
  live trunk = river.trunks[id]
  live load = river.log_jam.load(id)
  live stroke = river.stroke_of(id)
  live middle = river.line_of(id).at(0.5)
  live tilt = if holding.worker.trunk == id {
    3.0 * (holding.worker.pose().heave else 0.0)
  } else {
    0.0
  }

  live chime = chimes.sounding.last_where(chime => chime.trunk == id)?.id

  <g
    class="trunk"
    data-letter={@trunk.letter}
    role="img"
    aria-label={readings.describe(id)}
    transform="rotate({@tilt} {@middle.x} {@middle.y})"
    opacity={F64(darkness(@load)) / 100.0}
  >
    // A new key starts the shiver again.
    <g key={@chime else 0} class.ringing={@chime is not none}><Ink stroke={@stroke}/></g>
  </g>
}

// The rock that a trunk has run aground on, which shows only while it has a load to bear.
view Snag(id: Int) {
  live is_bearing = river.log_jam.is_wedged(id) and river.log_jam.bearings()[id].is_aground

  <g class="snag" class.bearing={@is_bearing}>
    <Rock foot={river.line_of(id).at(0.5) + Point(0.0, 30.0)} width={50.0} height={26.0} seed={id}/>
  </g>
}

view Letter(id: Int) {
  place = river.grip_of(id)

  <g class="letter for-keyboard" transform="translate({place.x} {place.y})" aria-hidden="true">
    <circle r="9.5"/>
    <text>{readings.name_of(id)}</text>
  </g>
}
