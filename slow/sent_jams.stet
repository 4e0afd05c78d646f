// A link has only a jam's number, so that number has to go on giving the same jam. This compares
// each one that "New jam" offers with how it was when the page was first published. With the
// argument "sample", it compares every thirteenth.
//
// If it fails, links that people have sent would play other tunes. Don't replace a fingerprint:
// give the new kind of jam an address of its own.
import codec
import parallel
import sha256 { sha256 }
import ../site/src/tangle

const jams_on_offer = 100_000
const fingerprint_of_sample = "1857c21d2f79d5d1"
const fingerprint_of_all = "8aafea22cd73181c"

// All that a tune depends on, whichever trunks are freed and in whatever order.
fn describe(seed: Int) -> Text {
  trunks = tangle.pile_up(seed)
  var text = ""
  for id, timber in tangle.timbers(trunks) {
    crossed = timber.crosses.map(other => trunks[other].letter).join("")
    text.add("{trunks[id].letter} {timber.weight} {timber.beats} {crossed}\n")
  }

  text
}

fn main() -> u8 {
  (stride, expected) = if Env.args().has("sample") {
    (13, fingerprint_of_sample)
  } else {
    (1, fingerprint_of_all)
  }

  seeds = List.filled_by(jams_on_offer / stride, i => i * stride)
  found = codec.hex(sha256(parallel.map(seeds, describe).join("\n"))[..8])
  if found != expected {
    Log.line("Some jams have changed. Their fingerprint was {expected}, and is now {found}.")
    return 1
  }

  Console.print("{seeds.size} jams are as they were.")
  0
}
