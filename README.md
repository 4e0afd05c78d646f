# The Log Jam Harp

This web page is an instrument that you take apart to make a tune. It paints a river jam in black
ink, and synthesizes its own sound.

A **jam** is eighteen tree trunks, each named by a letter. A trunk that's still stuck in the jam is
**wedged**. The weight that it bears is its **load**, and a greater load makes it darker and its
note higher. If you hold a trunk, a tiny logger walks out and **frees** it. The loads shift, and the
trunks whose notes change **slide** to their new ones.

A freed trunk drifts down to the **eddy**, the whirlpool below the jam, and goes round and round.
Each lap is a **circuit**, which takes eight seconds, or 32 **beats**, and once in each the trunk
**knocks** its last note on a stone. Those knocks are your **tune**, and the **score** is the line
of notes below the eddy that writes it out. A jam with no trunk in the eddy is **whole**. You can
also raise the river's **water**, which has four **levels** and pushes on the jam.

## Running it

The page is written in Stet, whose pages are experimental.

    stet run --watch     # serves the page
    stet test --scripts  # needs Node 22.15 or later, Python 3.11 or later, and Chromium
    stet prove
    slow/sent_jams.sh    # takes a minute or more; run it if tangle, geometry or Stet has changed
    stet release         # writes the site to site/dist

## A first tune

1. Run `stet run --watch`, and open the address that it prints. That shows the first jam, number 5.
2. Press "Turn the sound on". Type U, which rings E3, and then Y, which bears U and rings A3.
3. Hold the U key for three seconds. U rings E3 and comes loose. Four trunks that bore it slide
   down: Y to D3, T to E4, F to A4 and V to D5. U then reaches the eddy, and knocks E3.
4. Hold the Y key for three seconds. Y now rings D3, and comes loose. T slides to D4, and F to G4.
   The score reads E3, D3.
5. Press "Copy a link", and send the link to a friend. It ends in `?jam=5&freed=uy`. Once they've
   turned the sound on, they hear E3 and then D3, half a second apart, in every circuit.

That link opens only on your own computer, so try it in a second tab. To make links that others can
open, put site/dist on a web server and play there.

## What is proved, and what is only tested

The rules for loads, notes, the eddy's turns and reading most of a link are proved, for every jam
and every level of the water. What the page draws and sounds, and what it does with your hands, is
only tested. Below, each proved rule is in a table beside its file, which is in site/src. **Take any
rule outside those tables as only tested.** The proofs stop at these points:

- None covers a view, a handler or a task, or the code that calls Web Audio. So it isn't proved that
  a press reaches the trunk that was meant, or that a slide or a knock is heard. The compiler does
  keep Web Audio to speaker.stet.
- The page writes its address after each change, and reads the jam back from it. Writing it, picking
  out its parts and reading the one called `loads` (see Links) are only tested. So a slip there
  could change the tune while you play, as well as in a sent link.
- They take a jam's weights, and which trunks touch, as given. It's checked at run time that each
  weight is positive, and that no trunk lists another twice.
- The claims that use a trunk's load assume that working it out doesn't overflow.
- They're about notes and beats, and not about hertz or seconds.

The page has been tried only in Chromium, with touch and high contrast emulated. No real phone,
speaker, screen reader or system theme has been tried, and no test judges the timbre.

## The rules

### Loads and notes

Brush the trunks with a pointer or a finger, or type their letters. A key that types no Latin letter
plays the trunk that it would on an English keyboard. Keys play at full strength, and only a slow
pointer or finger plays softly.

A trunk leans on the ones that it lodged across, which came before it. Weight passes only that way,
and only where center lines cross, so two trunks whose ink overlaps may pass none. A trunk with
nothing left to lean on runs aground on a rock, so nothing ever collapses. Pitch and ink stop rising
at 2,300 kg. Sent links must keep their tunes, so the ways in which loads and notes are worked out
can't change, and nor can the water's pushes.

| Proved | Where |
|-|-|
| Every note is in A minor pentatonic, and no two are a semitone or a tritone apart. | scale.stet |
| More load never gives a lower note or paler ink, and darker ink never goes with a lower note. | scale.stet |
| Up to 2,300 kg, another 100 kg always gives darker ink. From 120 kg to there, a third more load always gives a higher note. | scale.stet |
| A wedged trunk bears exactly its own weight and an even share, to the kilogram, of the water's push and from each trunk that leans on it. No weight passes to a trunk that isn't touched. | loads.stet |
| A trunk is aground just when it has no support, and the rocks bear exactly what the jam weighs, plus the push while any trunk is wedged. | loads.stet |
| A wedged trunk's load depends only on which trunks are wedged and on the water. So freeing a trunk and putting it straight back restores every load, and so does returning to a level with nothing freed meanwhile. | loads.stet, jam.stet |
| A trunk sings the note for its load, so it changes note only when its load changes. Each trunk that stays wedged and changes gets a slide, which goes the way its load went. | jam.stet |
| When a slide's turn comes, it goes to the note that its trunk has then. There's no slide just when the trunk has been freed, or is back at its old note. | jam.stet |

Slides are heard one after another. A trunk that's retuned again before its turn slides once, from
the note that it had at first. One that's played before its turn never goes back to its old note.

### Freeing a trunk

Hold a trunk, or its key, for up to three seconds. If you let go early, it stays. A hold carries on
while the water changes or another trunk is put back.

A freeing may retune nothing. At the lowest water, a trunk that loses its last support keeps its
load. Notes also go in steps, so a small change of load may leave one as it was. In higher water, a
freeing can retune distant trunks.

| Proved | Where |
|-|-|
| Any wedged trunk can be freed, and no other goes with it. So any order clears the jam, which counts as cleared only when every trunk has gone. | jam.stet |
| The logger frees no trunk but the one that he's told is held. | logger.stet |
| At the lowest water, a freeing changes a wedged trunk's load only if one that leaned on it has gone, has lost a support, or has had its own load changed. So a separate heap keeps all its loads. In higher water, a load can also change with its share of the push. | shifts.stet |
| A freed trunk joins the end of the eddy with its last note, and the trunks before it don't change. Its shade and its note go by the same load. | jam.stet |

### The eddy

A trunk takes one, two or three beats, by its length, and a jam's eighteen trunks fill the circuit.
A trunk meets the stone as it sounds, and is never first heard before one that was freed earlier.
The eddy pauses in a hidden tab, and moves on by at most one beat when the tab comes back.

| Proved | Where |
|-|-|
| Each trunk in the eddy has exactly one beat in every circuit, in the order they were freed. The first is on the first beat, and each follows the one before by that one's length in beats, even after one has left. A circuit is 32 beats for any tune that fits. | eddy.stet |
| The eddy's clock hands out each knock that's due once, in order, and none for a trunk that's still drifting down. Once all have arrived they take turns in the order they were freed, however the frames fall. | current.stet |

### Putting a trunk back

Press a note in the score, and its trunk is wedged again where it first lay. It needs no logger, and
leaves the eddy at once, even if it's still drifting down. The press turns the sound on, and the
trunk rings once, with the note for the load that it bears now. Any hold on it ends, or a key that
was still down would free it again.

| Proved | Where |
|-|-|
| Each trunk is either wedged or freed, never both. Any freed trunk can be put back, and no other comes with it. The water stays, and the rest of the tune keeps its order, notes, lengths, levels and last loads. | jam.stet |
| Putting a trunk back costs no other a knock, whether it's circling or still drifting down: it knocks in every circuit in which it would have. The trunk that was next to knock still is, unless it's the one that left. The count of beats goes back by no more than the length of the trunk that left. This is proved for a tune that fits the circuit. | current.stet, current_proofs.stet |

So putting U back in the first tune leaves D3, though freeing Y alone would have given A3.

The later trunks close up at once, with no glide. If the next to knock would be carried past the
stone, the eddy turns back to meet it. A drifting trunk keeps its time, unless its beat would come
round before it has arrived. It then hurries on from where it is, and gains no knock. A knock that's
less than a tenth of a second away when its note is pressed still sounds.

- Each note is a button with a tooltip, named as in "Put back trunk Q, E3". One press, by pointer,
  finger, Enter or Space, puts back one trunk, however long it's held. The focus then goes to the
  river.
- A press belongs to the note that it came down on, even if the score moves under it. It puts back
  none if the hand slides off, clear of both where the note was and where it is now, or if the note
  has gone, or the page has turned to another jam.
- A press by finger or pointer does nothing if it begins less than half a second after such a press
  put a trunk back. The notes close up under the hand, so a double tap would take two. Enter and
  Space neither wait nor start the wait.

### The water

Higher water pushes harder on the jam, which lifts a sagging tune. Pick a level on the gauge, which
has a button for each, or press Up or Down. An arrow key moves one level for each press, however
long it's held. Changing the level turns the sound on, and asking for the one that the water already
has does nothing.

| Level | Name | Push |
|-|-|-|
| 0 | Low | none |
| 1 | Middling | 400 kg |
| 2 | High | 1,000 kg |
| 3 | Flood | 2,000 kg |

When the push is shared among the wedged trunks, the odd kilograms go to those that lodged first.
Each passes its share on like its own weight.

| Proved | Where |
|-|-|
| At Low there's no push. Raising the water never lessens a wedged trunk's load or lowers its note. | loads.stet, jam.stet |
| Changing the water frees no trunk, and changes no note, beat or last load in the eddy, nor the level at which a trunk came loose. | jam.stet |

Higher water climbs the boulders, and has more, longer and bolder streaks. They don't move, and they
fade out short of the words that show once the jam is cleared.

### Starting again, and Back

"Rebuild this jam" makes the jam whole, and "New jam" opens another. Both keep the water's level.
Each of those, and each press on a note, is one step for the browser's Back button, which restores
the tune with its level. Changing the water adds no step, and a whole jam stays whole.

- After ten whole jams in a row, each new one replaces the last, so that your latest tune doesn't
  drop out of the browser's history. The ten are counted even if Back is pressed between them. So
  the next "New jam" can replace the jam that you kept returning to, and Back may then leave the
  site.
- Nothing is saved on the device. A tune is kept only by its link, so going Back and then pressing
  "New jam" or a note loses what was ahead, unless its link was copied.

### Links

The page's address holds your tune, so you can reload it or send it. One such as
`?jam=5&water=1&levels=30&freed=tq` names a jam, the water's level now, the level at which each
freed trunk came loose, and those trunks, in order. The page leaves out `water` at Low, and `levels`
if they were all Low.

Once a trunk has been put back, one that was freed after it may have come loose with a load that the
order and levels no longer give. Such trunks are listed in `loads`, in the tune's order, each with
its kilograms, as in `?jam=5&loads=y204&freed=y`. The page leaves that out if there are none. A load
is taken as it's written, even if no jam could give it, so a changed digit there changes the tune
with no notice. With `y904`, that link plays G4 in place of D3.

| Proved | Where |
|-|-|
| What a link is meant to carry is enough to rebuild the same tune, whatever has been put back. A trunk's load is listed just when the order and levels wouldn't give it. | jam.stet |
| A link's jam is called damaged just when it's given and isn't a whole number from 0 to 4,294,967,295. It's then read as the first jam, at Low, with nothing freed. Otherwise it's read as the number given, or as the first jam if there's none. | address.stet |
| A link that isn't called damaged is read as exactly the trunks that its letters spell, in order. Letters that are each a trunk's, with no repeat, are never called damaged. | address.stet |
| A link that isn't called damaged is read as exactly the water and levels that its digits give, or as Low where a part is left out. A `water` of one digit from 0 to 3 is never called damaged, and nor is a `levels` with one for each letter. A link with no `loads` is read as giving none. | address.stet |

A damaged jam, such as an empty one, brings the notice "This link is damaged, so here is a fresh
jam." Any other damage brings "Part of this link is damaged, so the tune may differ."

- If anything in `freed` is a repeat, or is no trunk's small letter, the page skips it and its
  digit, and plays the rest. A stray character such as "é" takes one position.
- If `water` isn't exactly 0, 1, 2 or 3, as when it's empty, the page opens at Low.
- If `levels` isn't exactly one such digit for each letter, the page pairs them by position, takes a
  bad or missing digit as Low, and drops spare ones. So an empty one is damage if there are letters.
- If `loads` isn't exactly a list of freed letters and plain whole numbers, as above, the page takes
  the number that follows each freed letter's first appearance, and works out any other load from
  the order and levels.
- A part that's left out isn't damage, and nor is an empty `freed` or `loads`, or an extra part such
  as `utm_source=mail`. A part's second appearance counts as an extra part.

The notice stays until it's dismissed, a trunk is freed or put back, the water is changed, or the
page turns to an undamaged address. Coming back to a damaged one shows it again.

"Copy a link" writes a new link for the jam, water and tune that are on the page, with no damage and
no extra parts. If the browser won't copy it and the address is damaged, the page shows the link.

### The words and buttons

A hint says how to play. A whole jam always shows it. Any other shows it while a trunk is wedged,
until you've freed one since the page loaded. For screen readers, the gauge names its level in a
status, and the notice is put in an alert after the page has loaded.

The hint, the notice, the score and the buttons keep clear of each other and of the trunks. The
hint, the notice and the sound button lie beside the eddy in a wide window, and below it in a narrow
one. The toolbar lies above the jam, or wraps to fit beside it in a low, wide window. The gauge
stands at the window's left edge, or lies above the jam on a tall, slim phone. Some windows are too
small for all that:

- One that's under 320 pixels wide may cut things off, such as the first and last notes of a full
  score. At 568 by 320, a notice covers part of "Low".
- A small one that's nearly square, such as 600 by 540, has no room for the toolbar above the jam or
  beside it. A button may lie over the end of a trunk there, though the trunk shows through.

In a high-contrast theme, the words and buttons take the theme's colors. The painting stays black
ink on white paper, since its shades are the loads.

## How far the tests go

Most tests play the page, and read back what it draws, names and plays. These go only so far:

- site/test/listen.py records the built page. All fourteen notes, both ends of three slides, and one
  tune's knocks are within five cents, and those knocks are on the beat. It also measures muting,
  the echo, the stereo, clipping and paused sound. It uses the browser's own audio nodes, but
  renders them offline, and imitates the rule that sound waits for a press.
- Tests pin every step of the scale, and the notes and rhythm of five links. slow/sent_jams.sh pins
  the letters, weights, lengths in beats and crossings of all 100,000 jams that "New jam" offers,
  and `stet test --scripts` does so for every thirteenth. That runs as native code, while the five
  links are played on the page.
- The layout is tested at eleven window sizes, and the toolbar, which keeps its size, at nineteen. A
  full score's names stay apart at six, and the gauge's buttons are at least 44 pixels each way at
  four. Other sizes and other fonts may fit less well.
- site/test/ending.py checks the streaks from pictures, at six sizes and each level that has them.
  site/test/contrast.py checks the painting, the words, the icons, the notes' lines and the focus
  from pictures, in Chromium's dark and light forced colors.
- Eight keyboard layouts each reach every trunk, the logger clears randomly drawn jams, and each of
  the first sixty jams starts with six notes or more.

## Finding your way in site/src

app.stet is the page. A key or a pointer comes in through hands.stet, holding.stet or score.stet,
and every change to the jam is made in moves.stet. That writes a link through history.stet, and
river.stet reads the jam back from it for the views to draw. ringing.stet sounds the wedged trunks,
and circling.stet sounds the eddy.

A file's tests and styles lie beside it, under the same name. The tests that span several files are
layout.tests, pressing.tests, putting_back.tests and water.tests, and helpers.tests has what they
all share. The layout's arithmetic is in site/style.css.

The page uses the starter's look, icons, dialog, tooltips and toasts. It leaves out
widgets/shortcuts, which runs a command when a key goes down, since these keys are held and let go.
The notice of a damaged link isn't a toast, since toasts float over the page and pile up, and the
notice has to keep clear of the trunks, the hint and the score. The gauge is four of the look's
plain buttons. It isn't a select from widgets/menus, whose list would float over the trunks and take
their letters, or widgets/tabs, whose arrows wrap around at the ends, or widgets/range_slider, which
has two thumbs. The score's notes are plain buttons too, with tooltips.
