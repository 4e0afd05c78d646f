// Draws a ring on the water for each note, with the note's name.
import ./chimes
import ./speaker { Sound }

pub view Chimes() {
  for chime in chimes.sounding {
    <g class="chime" transform="translate({chime.place.x} {chime.place.y})" aria-hidden="true">
      <ellipse rx="80" ry="32"/>
      // The score names the eddy's notes.
      if chime.sound.voice == :ring { <text y="-18">{name_of(chime.sound)}</text> }
    </g>
  }
}

fn name_of(sound: Sound) -> Text {
  from = sound.from else return sound.note.label
  "{if sound.note.semitone > from.semitone { "↑" } else { "↓" }}{sound.note.label}"
}
