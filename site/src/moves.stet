// Everything that a player can do to the jam, with all that follows from it.
import ./address
import ./chimes
import ./circling
import ./history
import ./holding
import ./jam { Jam }
import ./level { Level }
import ./readings
import ./ringing
import ./river

pub type Move = free(trunk: Int) | put_back(trunk: Int) | set_water(Level)

// Whether the player has freed a trunk, in any jam, since the page loaded.
pub var has_freed = false

pub fn make(move: Move) {
  before = copy river.log_jam
  after = outcome(before, move) else return

  // The river is read from the address, so this is what changes it.
  link = river.link_to(after)
  if move is :put_back(_) { history.add_step(link) } else { history.amend(link) }

  match move {
    :free(trunk) => {
      circling.launch(trunk, before.eddy)
      readings.turn_to(trunk)
      @has_freed = true
    }
    :put_back(trunk) => {
      circling.close_up(trunk, before.eddy)

      // The hand that freed it may still be down, and would free it again.
      holding.let_go_of(trunk)
      chimes.wake()
      ringing.ring(trunk)
    }
    :set_water(_) => chimes.wake()
  }

  ringing.retune(jam.slides(before, after))
}

// This is none if the move would change nothing.
fn outcome(take log_jam: Jam, move: Move) -> Jam? {
  match move {
    :free(trunk) => if not log_jam.free(trunk) { return none }
    :put_back(trunk) => if not log_jam.put_back(trunk) { return none }
    :set_water(water) => if water == log_jam.water { return none } else { log_jam.set_water(water) }
  }

  log_jam
}

pub fn rebuild() { open(river.seed) }

pub fn find_another() { open((river.seed + 1 + Random.below(99_999)) % 100_000) }

fn open(seed: Int) {
  history.begin_visit(address.write_whole(seed, river.log_jam.water), not river.is_whole)
}
