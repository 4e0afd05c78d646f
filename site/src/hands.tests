import test_tabs { css, open_tab, wait }
import ./helpers { Listener, heard, letter_place, open_on, point_at, river_picture }
import ./speaker { Speaker }
import ./stage
import ./tangle

with test_tabs, Speaker = Listener {}

test "keys ring their trunks, and each note's name shows for a moment" {
  tab = open_tab("/")
  for key in ["r", "shift+t", "c"] { tab.press(key) }
  expect heard(:ring) == ["A2", "A4", "E5"]
  expect tab.texts(css(".chime")) == ["A2", "A4", "E5"]
  wait(2s)
  expect tab.count(css(".chime")) == 0
}

test "shortcuts, other keys and repeats ring nothing" {
  tab = open_tab("/")
  for key in ["ctrl+c", "p", "enter"] { tab.press(key) }
  tab.key_down("w")
  tab.key_repeat("w")
  expect heard(:ring) == ["C3"]
}

test "one sweep of the pointer rings each trunk that it crosses, in order" {
  tab = open_tab("/")
  point_at(tab, Point(-200.0, -230.0))
  tab.pointer_down()
  tab.pointer_up()
  expect heard(:ring).is_empty()
  point_at(tab, Point(290.0, -230.0))

  // This passes over Y, U and H.
  point_at(tab, Point(290.0, 120.0))
  expect heard(:ring) == ["A3", "E3", "C3"]
}

test "two fingers ring two trunks on a phone" {
  tab = open_tab("/")
  tab.resize(390, 800)
  tab.finger_down(river_picture(), 0.0, 300.0)
  tab.finger_up()
  for finger, letter in ["w", "z"] {
    place = letter_place(letter, layout: stage.tall)
    tab.finger_down(river_picture(), place.x, place.y, finger: finger + 1)
  }

  expect heard(:ring) == ["C3", "G4"]
}

test "a tablet shows the letters only once it turns out to have a keyboard" {
  tab = open_on(:touch_screen, "/")
  expect tab.texts(css(".letter")).is_empty()
  tab.press("q")
  expect tab.texts(css(".letter")).size == 18
}

test "a trunk sounds from its own side of the river" {
  tab = open_tab("/")
  for key in ["q", "u"] { tab.press(key) }
  expect Speaker.play.calls.map(call => call.args.sound.pan.sign()) == [-1.0, 1.0]
}

test "each letter is written on the trunk that its key plays" {
  tab = open_tab("/")
  for letter in ["q", "g", "v"] {
    Point { x, y } = letter_place(letter)
    label = css(".letter", text: letter.upper_ascii())
    expect tab.attribute(label, "transform") == "translate({x} {y})"
  }
}

test "a Greek keyboard, whose Q key types a semicolon, can play trunk Q" {
  expect letter_of(KeyEvent { key: ";", code: "KeyQ" }) == "q"
}

const key_codes =
  "KeyQ KeyW KeyE KeyR KeyT KeyY KeyU KeyI KeyO KeyP KeyA KeyS KeyD KeyF KeyG KeyH KeyJ KeyK KeyL "
    + "Semicolon KeyZ KeyX KeyC KeyV KeyB KeyN KeyM Comma Period Slash"

// What each of those keys types.
table Keyboard | keys: Str {
  english      | "q w e r t y u i o p a s d f g h j k l ; z x c v b n m , . /"
  caps_lock    | "Q W E R T Y U I O P A S D F G H J K L ; Z X C V B N M , . /"
  french       | "a z e r t y u i o p q s d f g h j k l m w x c v b n , ; : !"
  german       | "q w e r t z u i o p a s d f g h j k l ö y x c v b n m , . -"
  dvorak       | "' , . p y f g c r l a o e u i d h t n s ; q j k x b m w v z"
  russian      | "й ц у к е н г ш щ з ф ы в а п р о л д ж я ч с м и т ь б ю ."
  greek        | "; ς ε ρ τ υ θ ι ο π α σ δ φ γ η ξ κ λ Dead ζ χ ψ ω β ν μ , . /"
  hebrew       | "/ ' ק ר א ט ו ן ם פ ש ד ג כ ע י ח ל ך ף ז ס ב ה נ מ צ ת ץ ."
}

test "every keyboard has a key for every trunk, and a Latin letter always plays its own" {
  keys = each(Keyboard.all).keys.words().list()
  var reached = List<Text>()
  for at, code in key_codes.words().list() {
    letter = letter_of(KeyEvent { key: keys[at], code })
    if keys[at].lower_ascii().bytes is ['a'..='z'] { expect letter == keys[at].lower_ascii() }
    reached.push(letter)
  }

  for trunk in tangle.pile_up(5) { expect reached.has(trunk.letter) }
}

test "a finger that rests on a trunk's edge rings it once" {
  tab = open_tab("/")
  tab.click("Turn the sound on")
  Point { x, y } = letter_place("u")
  tab.finger_down(river_picture(), x, y + 12.0)
  for _ in 0..3 {
    for offset in [14.0, 11.0] { tab.finger_move(river_picture(), x, y + offset) }
  }

  expect heard(:ring) == ["E3"]
}
