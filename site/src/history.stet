// Reads and writes the page's address, and decides which changes are steps for Back.
import router
import ./address { Link }

// A browser forgets all but its last fifty addresses, and a tune is kept nowhere else.
const most_steps_back_to_a_tune = 10

pub live link = Link.from_query(name => router.query(name))

// This changes whenever the page turns to another jam, or to the same one afresh. Whatever belongs
// to one visit, such as a hold or the eddy's clock, starts again when it does.
pub var visit = 0

var steps_back_to_a_tune = 0

// Changes the address in place, so that Back passes over the change.
pub fn amend(to: Link) { router.replace(to.query()) }

// Leaves the tune that's on the page one step Back. The visit goes on.
pub fn add_step(to: Link) {
  @steps_back_to_a_tune = 1
  router.push(to.query())
}

// Back returns to the jam that was left, unless that would put the latest tune too far behind.
pub fn begin_visit(to: Link, leaves_a_tune: Bool) {
  @steps_back_to_a_tune = if leaves_a_tune { 1 } else { @steps_back_to_a_tune + 1 }
  if @steps_back_to_a_tune <= most_steps_back_to_a_tune {
    router.push(to.query())
  } else {
    router.replace(to.query())
  }

  @visit += 1
}

task follow_back_and_forward {
  loop {
    await Window.wait_for(["popstate"])
    @visit += 1
  }
}
