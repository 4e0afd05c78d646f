// The jam that's on the page, which is read from the address. moves.stet is what changes it.
import router
import ./address
import ./brush
import ./geometry { Line, Point }
import ./jam { Jam }
import ./reach { Target }
import ./tangle
import ./viewport

pub live seed = address.read_seed(router.query("jam"))
pub live trunks = tangle.pile_up(@seed)

live freed = address.read_tune(
  router.query("jam"),
  router.query("freed") else "",
  @trunks,
  water: router.query("water"),
  digits: router.query("levels"),
  kilograms: router.query("loads") else "",
)

pub live damage = @freed.damage

pub live log_jam = jam.after_freeing(
  tangle.timbers(@trunks),
  @freed.order,
  levels: @freed.levels,
  water: @freed.water,
  loads: @freed.loads,
)

pub live is_whole = @log_jam.eddy.floaters.is_empty()
pub live targets = @log_jam.wedged().map(trunk => Target { trunk, line: line_of(trunk) })

pub fn line_of(trunk: Int) -> Line { viewport.layout.line_of(@trunks[trunk]) }
pub fn grip_of(trunk: Int) -> Point { line_of(trunk).at(@trunks[trunk].grip) }

pub fn stroke_of(trunk: Int) -> brush.Stroke {
  brush.paint(line_of(trunk), @trunks[trunk].girth, 3.0, @seed + trunk)
}

pub fn query_for(state: Jam) -> Href {
  letters = address.write_order(state.eddy.trunks(), @trunks)
  kilograms = address.write_loads(state.kept_loads(), @trunks)
  address.write(@seed, state.water, state.levels, letters, kilograms: kilograms)
}
