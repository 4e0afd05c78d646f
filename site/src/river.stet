// The jam that's on the page, which is read from the address. moves.stet is what changes it.
import ./address
import ./brush
import ./geometry { Line, Point }
import ./history
import ./jam { Jam }
import ./reach { Target }
import ./tangle
import ./viewport

pub live seed = address.read_seed(history.link)
pub live trunks = tangle.pile_up(@seed)

live contents = address.read(history.link, @trunks)
pub live damage = @contents.damage
pub live log_jam = @contents.to_jam(@trunks)

pub live is_whole = @log_jam.eddy.floaters.is_empty()
pub live targets = @log_jam.wedged().map(trunk => Target { trunk, line: line_of(trunk) })

pub fn line_of(trunk: Int) -> Line { viewport.layout.line_of(@trunks[trunk]) }
pub fn grip_of(trunk: Int) -> Point { line_of(trunk).at(@trunks[trunk].grip) }

pub fn stroke_of(trunk: Int) -> brush.Stroke {
  brush.paint(line_of(trunk), @trunks[trunk].girth, 3.0, @seed + trunk)
}

pub fn link_to(state: Jam) -> address.Link { address.write(@seed, state, @trunks) }
