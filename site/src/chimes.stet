// Makes each note heard, and seen as a ring that spreads on the water.
import ./geometry { Point }
import ./speaker { Sound, Speaker }

pub data Chime { key id: Int, trunk: Int, place: Point, sound: Sound }

pub var sounding: List<Chime> = []
pub var is_awake = false
pub var is_muted = false
var chime_count = 0

pub fn wake() {
  Speaker.wake()
  @is_awake = true
}

pub fn toggle_mute() {
  @is_muted = not @is_muted
  Speaker.set_muted(@is_muted)
}

pub action strike(trunk: Int, place: Point, sound: Sound) {
  overlap if running

  if @is_awake {
    Speaker.play(Sound { ..sound, pan: (place.x / 650.0).clamp(-0.7, 0.7) })
  }

  @chime_count += 1
  id = @chime_count
  if sound.delay > 0.0 {
    await sleep(Duration.from_ms((sound.delay * 1000.0).to_int_clamped(0, 9000)))
  }

  @sounding.push(Chime { id, trunk, place, sound })
  await sleep(1800ms)
  @sounding.retain(chime => chime.id != id)
}
