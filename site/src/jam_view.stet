// Draws the trunks that are still wedged.
import random
import ./brush
import ./ink { Ink }
import ./river
import ./scale { darkness, note_for }

pub view JamView() {
  for id in river.log_jam.wedged() { <WedgedTrunk id={id}/> }
  for id in river.log_jam.wedged() { <Letter id={id}/> }
}

view WedgedTrunk(id: Int) {
  live trunk = river.trunks[id]
  live load = river.log_jam.load(id)
  live stroke = paint_trunk(id)

  <g
    class="trunk"
    data-letter={@trunk.letter}
    role="img"
    aria-label="{@trunk.letter.upper_ascii()} bears {@load.with_commas()} kg and sings {note_for(@load).label}"
    opacity={F64(darkness(@load)) / 100.0}
  >
    <Ink stroke={@stroke}/>
  </g>
}

fn paint_trunk(id: Int) -> brush.Stroke {
  var rng = random.stream(river.seed, id)
  trunk = river.trunks[id]
  brush.paint(river.layout.line_of(trunk), trunk.girth, 3.0, edit rng)
}

view Letter(id: Int) {
  trunk = river.trunks[id]
  place = river.layout.line_of(trunk).at(trunk.grip)

  <g class="letter" transform="translate({place.x} {place.y})" aria-hidden="true">
    <circle r="9.5"/>
    <text>{trunk.letter.upper_ascii()}</text>
  </g>
}
