// Says in words what a trunk bears and sings.
import ./history
import ./river

// The trunk that the line under the title is about, which is the last to be rung or freed.
pub var subject: Int? = none

pub fn turn_to(trunk: Int) { @subject = trunk }

pub fn name_of(trunk: Int) -> Text { river.trunks[trunk].letter.upper_ascii() }

pub fn describe(trunk: Int) -> Text {
  if river.log_jam.eddy.floaters.first_where(floater => floater.trunk == trunk) is some(floater) {
    return "Trunk {name_of(trunk)} is free, and knocks {floater.note.label}"
  }

  load = river.log_jam.load(trunk).with_commas()
  "Trunk {name_of(trunk)} bears {load} kg and sings {river.log_jam.note(trunk).label}"
}

task start_afresh {
  restart on history.visit

  @subject = none
}
