// The buttons and the words around the painting.
import browser
import icons { Icon }
import widgets/dialog
import widgets/toasts
import ./address { Damage }
import ./chimes
import ./history
import ./holding
import ./moves
import ./readings
import ./river

pub action copy_link() {
  skip if running

  link = "{window.origin}{window.location.pathname}{river.link_to(river.log_jam).query()}"
  if await Clipboard.write(link) {
    toasts.show("Copied. The link opens this jam and its tune.")
  } else if river.damage is none {
    toasts.show("This browser wouldn't copy it. The address bar has the same link.", kind: :error)
  } else {
    toasts.show("This browser wouldn't copy it. The link is {link}", kind: :error, duration: 0s)
  }
}

pub view Help(on.close) {
  <dialog.Dialog class="help" aria-label="How to play" on.close={on.close()}>
    <h2 tabindex="-1" autofocus>"How to play"</h2>
    <p>
      <b>"Play. "</b>
      "Brush over the trunks, or type their letters. Each passes its weight on to those that it "
      "leans on, and the more a trunk bears, the darker it is and the higher it sings."
    </p>
    <p>
      <b>"Retune. "</b>
      "Hold a trunk, or its key, until the logger has levered it loose. The load shifts, and its "
      "neighbors slide to new notes. Let go early and he leaves it be."
    </p>
    <p>
      <b>"Compose. "</b>
      "Freed trunks circle in the order that you freed them, and each knocks its last note on the "
      "stone. A longer trunk takes more beats."
    </p>
    <p>
      <b>"Put one back. "</b>
      "Press a note in the line of music below the eddy, and its trunk is wedged again where it "
      "first lay. The rest of the tune closes up. Your browser's Back button undoes it."
    </p>
    <p>
      <b>"Raise the water. "</b>
      "Pick a level on the gauge, or press the Up and Down arrows. Higher water pushes harder on "
      "every wedged trunk, and lifts the harp. A freed trunk keeps the note that it left with."
    </p>
    <footer><button class="primary" on.click={on.close()}>"Back to the river"</button></footer>
  </dialog.Dialog>
}

pub view SoundButton() {
  if not chimes.is_awake {
    <button class="primary" on.click={chimes.wake()}>
      <Icon name={icons.volume_2}/>"Turn the sound on"
    </button>
  }
}

table warning_for(damage: Damage) -> Str {
  :jam                                  => "This link is damaged, so here is a fresh jam."
  :freed or :levels or :water or :loads => "Part of this link is damaged, so the tune may differ."
}

// Says that the address is damaged. Any change to the jam writes a new one, which ends the notice.
pub view Notice() {
  var dismissed_visit: Int? = none
  var is_settled = false

  // A screen reader may pass over an alert that comes with the page, so its words are drawn again.
  task settle {
    await sleep(1s)
    @is_settled = true
  }

  fn dismiss() {
    @dismissed_visit = history.visit
    Window.focus("river")
  }

  <div role="alert">
    if river.damage is some(damage) and @dismissed_visit != history.visit {
      <div class="notice" key={history.visit}>
        <p key={@is_settled}>{warning_for(damage)}</p>
        <button class="ghost icon" aria-label="Dismiss" on.click={dismiss()}>
          <Icon name={icons.x}/>
        </button>
      </div>
    }
  </div>
}

// Says what to try next, on a whole jam or to a player who has yet to free a trunk.
pub view Hint() {
  if river.is_whole or not (moves.has_freed or river.log_jam.is_cleared()) {
    <p class="hint">
      if holding.worker.trunk is none {
        "Brush the trunks"
        <span class="for-keyboard">" or type their letters"</span>
        " to play. Hold one to free it."
      } else {
        "Keep holding, until the logger has levered it loose."
      }
    </p>
  }
}

pub view Reading() {
  <p class="reading" role="status">
    if readings.subject is some(trunk) { {readings.describe(trunk)} }
  </p>
}

pub view Ending() {
  <section class="ending" class.in-spate={river.log_jam.water != :low}>
    <h2>"Open water"</h2>
    <p>"Only the tune remains."</p>
    <button on.click={copy_link()}>"Copy a link to it"</button>
    <button on.click={moves.find_another()}>"Find another jam"</button>
  </section>
}
