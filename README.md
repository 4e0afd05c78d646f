# The Log Jam Harp

A river jam in black ink, whose eighteen trunks are tuned by the weight they bear. Each trunk that
you free can retune the rest, and joins a tune that circles in the eddy below. The page paints its
own picture and synthesizes its own sound.

It's written in Stet, whose pages are experimental. It has been tried only in Chromium.

    stet run --watch     # serves the page
    stet test --scripts  # needs Node 22.15 or later, Python 3.11 or later, and Chromium
    stet prove
    slow/sent_jams.sh    # takes a minute or more; run it if tangle, geometry or Stet has changed
    stet release         # writes the site to site/dist

## How to play

- **Play.** Turn the sound on. Brush the trunks with a pointer or a finger, or type their letters.
  A key that types no Latin letter plays the trunk that it would on an English keyboard.
- **Retune.** Hold a trunk, or its key, for up to three seconds, while the logger walks out and
  levers it loose. If you let go early, it stays.
- **Compose.** A freed trunk knocks its last note on the stone every eight seconds. It takes one,
  two or three beats, by its length, and a whole jam fills the circuit.
- **Put one back.** Press a note in the score, and its trunk is wedged again where it first lay.
- **Raise the water.** Pick a level on the gauge, or press Up or Down, to lift a sagging tune.
- **Keep it.** The address holds the jam, the water and your tune, so you can reload it or send it
  to a friend. Back undoes "New jam", "Rebuild this jam" and a press on a note. After ten untouched
  jams in a row, each new one replaces the last, so that your latest tune doesn't drop out of the
  browser's history.

A hint says how to play. A whole jam always shows it. Any other shows it while a trunk is wedged,
until you've freed one since the page loaded. The hint, the sound button and any notice keep clear
of the trunks: beside the eddy in a wide window, and below it in a narrow one. The toolbar keeps
clear of them too: it lies above the jam, or wraps to fit beside it in a low, wide window.

In a high-contrast theme, the words and buttons take the theme's colors. The painting stays black
ink on white paper, since its shades are the loads.

A trunk bears its own weight, and an even share of the load of each trunk that lodged across it
later. One with nothing left to lean on runs aground on a rock, so nothing ever collapses.

## Putting a trunk back

The later notes stay as they are, since a freed trunk knocks its last note. On jam 5, freeing U and
then Y scores E3, D3. Putting U back leaves D3, though freeing Y alone would have given A3. Such a
tune's link has a part called `loads` (see Links).

- Each note in the score is a button, named as in "Put back trunk Q, E3". One press, by pointer,
  finger, Enter or Space, puts back one trunk, however long it's held. The focus then goes to the
  river.
- A press belongs to the note that it came down on, even if the score moves under it. It puts back
  none if the hand slides off, clear of both where the note was and where it is now, or if the note
  has gone, or the page has turned to another jam.
- The trunk leaves the eddy at once, even if it's still drifting down, and needs no logger. The
  press turns the sound on. The trunk rings once, with the note for the load that it bears now, and
  the wedged trunks whose notes change slide. If it's freed again, it joins the end of the tune.
- The other freed trunks keep their notes, shades and order, and the later ones close up. None loses
  its turn: if the next to knock would be carried past the stone, the eddy turns back to meet it, by
  three beats at most. A trunk that's still drifting down hurries, if its beat would otherwise come
  round before it has arrived.
- The water stays at its level, and a hold on another trunk carries on. A hold on the same trunk
  ends, or a key that was still down would free it again.
- Each press is one step for Back.

## The water

| Level | Name | Push |
|-|-|-|
| 0 | Low | none |
| 1 | Middling | 400 kg |
| 2 | High | 1,000 kg |
| 3 | Flood | 2,000 kg |

The push is shared evenly among all the wedged trunks, and the odd kilograms go to those that lodged
first. A trunk bears its share like its own weight, and passes it on likewise. So above Low, a
freeing can retune distant trunks.

- Changing the water turns the sound on, and the trunks whose notes change slide, one after another.
  A trunk that's retuned again before its turn slides once, from the note that it had at first to
  the one that it has now. It stays quiet if those are the same, or if it has been freed.
- A hold carries on through a change. A trunk keeps the note and shade that it had on coming loose,
  whatever the water does afterward.
- "Rebuild this jam" and "New jam" keep the level. Changing it adds no step to Back, and leaves a
  whole jam untouched. Back restores the level with the tune.
- An arrow key moves one level for each press, however long it's held. Asking for the level that the
  water already has does nothing.
- Higher water climbs the boulders, and has more, longer and bolder streaks. They don't move, and
  they fade out short of the ending's words.
- The gauge stands at the window's left edge, or lies above the jam on a tall, slim phone.

## Limits

- Weight passes one way, and only where center lines cross. Two trunks whose ink overlaps may pass
  none.
- A freeing may retune nothing. At Low, a trunk that loses its last support keeps its load. Notes go
  in steps, so a small change of load may leave one as it was.
- Pitch and ink stop rising at 2,300 kg.
- The eddy pauses in a hidden tab.
- The eddy closes up at once, with no glide. A knock that's less than a tenth of a second away when
  its note is pressed still sounds.
- A press on a note, by finger or pointer, does nothing if it begins less than half a second after
  such a press put a trunk back. The notes close up under the hand, so a double tap would take two.
  Enter and Space neither wait nor start the wait.
- Nothing is saved on the device. A tune is kept by its link, so going Back and then pressing
  "New jam" or a note loses what was ahead, unless its link was copied.
- The ten untouched jams are counted even if Back is pressed between them, so the next "New jam" can
  replace the jam that was left.
- A changed digit in `loads` changes the tune with no notice.
- A window under 320 pixels wide may cut things off, and at 568 by 320 a notice covers part of
  "Low".
- A small window that's nearly square, such as 600 by 540, has no room for the toolbar above the jam
  or beside it. A button may lie over the end of a trunk there, though the trunk shows through.
- Keys play at full strength. Only a slow pointer or finger plays softly.

Sent links must keep their tunes, so the first three can't change, and nor can the water's pushes.

## Links

An address such as `?jam=5&water=1&levels=30&freed=tq` names a jam, the water's level now, the level
at which each freed trunk came loose, and those trunks, in order. The page leaves out `water` at
Low, and `levels` if they were all Low.

Once a trunk has been put back, one that was freed after it may have come loose with a load that the
order and levels no longer give. Just those trunks are listed in `loads`, in the tune's order, each
with its kilograms, as in `?jam=5&loads=y204&freed=y`. The page leaves that out if there are none.

| If | The page | And says |
|-|-|-|
| the jam is empty, or isn't a whole number from 0 to 4,294,967,295 | opens the first jam whole, at Low | "This link is damaged, so here is a fresh jam." |
| anything among the letters is a repeat, or no trunk's small letter | skips it and its digit, and plays the rest | "Part of this link is damaged, so the tune may differ." |
| `water` isn't exactly 0, 1, 2 or 3 | opens at Low | the same |
| `levels` isn't exactly one such digit for each letter | pairs them by position, takes a bad or missing digit as Low, and drops spare ones | the same |
| `loads` isn't exactly such a list, of freed letters and plain whole numbers | takes the number that follows each freed letter's first appearance, and works out any other load from the order and levels | the same |

A load in a link is taken as it's written, even if no jam could give it.

An address with no jam means the first one, and one with no `water` or `levels` means Low. That
isn't damage, and nor is an empty list of letters or loads, or an extra part such as
`utm_source=mail`. A part's second appearance counts as an extra part. An empty `water` is damage,
and so is an empty `levels` if there are letters. A stray character such as "é" takes one position.

The notice stays until it's dismissed, a trunk is freed or put back, the water is changed, or the
page turns to an undamaged address. Coming back to a damaged one shows it again.

"Copy a link" writes a new link for the jam, water and tune that are on the page, with no damage and
no extra parts. If the browser won't copy it and the address is damaged, the page shows the link.

## The rules

These are proved, for every jam, and at every level of the water unless they say otherwise. The files
are in site/src.

| Rule | Where |
|-|-|
| Every note is in A minor pentatonic, and no two are a semitone or a tritone apart. | scale.stet |
| More load never gives a lower note or paler ink, and darker ink never goes with a lower note. | scale.stet |
| Up to 2,300 kg, another 100 kg always gives darker ink. From 120 kg to there, a third more load always gives a higher note. | scale.stet |
| A wedged trunk bears exactly its own weight and an even share, to the kilogram, of the water's push and from each trunk that leans on it. At Low there's no push. No weight passes to a trunk that isn't touched. | loads.stet |
| A trunk is aground just when it has no support, and the rocks bear exactly what the jam weighs, plus the push while any trunk is wedged. | loads.stet |
| Raising the water never lessens a wedged trunk's load or lowers its note. Returning to a level with nothing freed meanwhile restores every load. | loads.stet, jam.stet |
| Changing the water frees no trunk, and changes no note or beat in the eddy, nor the level at which a trunk came loose. | jam.stet |
| At Low, a freeing changes a wedged trunk's load only if one that leaned on it has gone, has lost a support, or has had its own load changed. So a separate heap keeps all its loads. Above Low, a load can also change with its share of the push. | shifts.stet |
| A trunk sings the note for its load, so it changes note only when its load changes. Each trunk that stays wedged and changes gets a slide, which goes the way its load went. | jam.stet |
| When a slide's turn comes, it goes to the note that its trunk has then. There's no slide just when the trunk has been freed, or is back at its old note. | jam.stet |
| Any wedged trunk can be freed, and no other goes with it. So any order clears the jam, which counts as cleared only when every trunk has gone. | jam.stet |
| A freed trunk joins the end of the eddy with its last note, and the trunks before it don't change. Its shade and its note go by the same load. | jam.stet |
| Each trunk is either wedged or freed, never both. Any freed trunk can be put back, and no other comes with it. The water stays, and the rest of the tune keeps its order, notes, lengths, levels and last loads. | jam.stet |
| A wedged trunk's load depends only on which trunks are wedged and on the water. Freeing a trunk and putting it straight back restores every load. | loads.stet, jam.stet |
| What a link is meant to carry is enough to rebuild the same tune, whatever has been put back. A trunk's load is listed just when the order and levels wouldn't give it. | jam.stet |
| Each trunk in the eddy has exactly one beat in every circuit, in the order they were freed. The first is on the first beat, and each follows the one before by that one's length in beats, even after one has left. A circuit is 32 beats for any tune that fits. | eddy.stet |
| The eddy's clock hands out each knock that's due once, in order, and none for a trunk that's still drifting down. Once all have arrived they take turns in the order they were freed, however the frames fall. | current.stet |
| Putting a trunk back costs no other a knock, whether it's circling or still drifting down: it knocks in every circuit in which it would have. The count of beats goes back by no more than the length of the trunk that left. This is proved for a tune that fits the circuit. | current.stet |
| A link's jam is called damaged just when it's given and isn't a whole number from 0 to 4,294,967,295. It's then read as the first jam, at Low, with nothing freed. Otherwise it's read as the number given, or as the first jam if there's none. | address.stet |
| A link that isn't called damaged is read as exactly the trunks that its letters spell, in order. Letters that are each a trunk's, with no repeat, are never called damaged. | address.stet |
| A link that isn't called damaged is read as exactly the water and levels that its digits give, or as Low where a part is left out. A `water` of one digit from 0 to 3 is never called damaged, and nor is a `levels` with one for each letter. A link with no `loads` is read as giving none. | address.stet |

The proofs stop here:

- The page keeps its tune only in the address. It writes that after each freeing, press on a note or
  change of water, and reads the jam back from it. Writing the address, and reading its `loads`, are
  only tested. So a slip there could change the tune while you play, as well as in a sent link.
- They take a jam's weights, and which trunks touch, as given. It's checked at run time that each
  weight is positive, and that no trunk lists another twice.
- The claims that use a trunk's load assume that working it out doesn't overflow.
- They're about notes and beats, and not about hertz or seconds.
- None covers a view, a handler or a task, or the code that calls Web Audio. So it isn't proved that
  a press reaches the trunk that was meant, or that a slide or a knock is heard. The compiler does
  keep Web Audio to speaker.stet.

These are only tested:

- **What reaches the ear.** site/test/listen.py records the built page in Chromium. All fourteen
  notes, both ends of three slides, and one tune's knocks are within five cents, and those knocks
  are on the beat. It also measures muting, the echo, the stereo, clipping and paused sound. It uses
  the browser's own audio nodes, but renders them offline, and imitates the rule that sound waits
  for a press. No test uses a real speaker, or judges the timbre.
- **That a link keeps its tune.** Tests pin every step of the scale, and the notes and rhythm of five
  links. slow/sent_jams.sh pins the letters, weights, lengths in beats and crossings of all 100,000
  jams that "New jam" offers, and `stet test --scripts` does so for every thirteenth. That runs as
  native code, while the five links are played on the page.
- **What the page does with a link.** That it takes each part from the address, plays what's left of
  damaged letters and levels, paired by position, and shows and ends the notice. How the text of
  `loads` is written and read. That a link that it writes or copies is undamaged, and opens the same
  water, loads and tune. The notice is put in an alert after the page has loaded, but no real screen
  reader has been tried.
- **Pressing a note.** That one press by pointer, finger or key puts back one trunk, what rings and
  slides, which holds carry on, what Back restores, and the tooltip. The half-second wait, and that
  a press stays with its note however the score moves. That a trunk that's drifting down keeps its
  time unless it has to hurry, then goes on from where it is, and gains no knock.
- **Changing the water.** The gauge and the arrow keys, holds that carry on, what Back restores, and
  that the page starts no stale slide when changes and freeings come quickly. The gauge names its
  level in a status for screen readers.
- **The layout.** That the gauge, the sound button, the notice, the hint and the score keep clear of
  each other and of the trunks, at eleven window sizes. That a full score's names stay apart, at
  six, and that the gauge's buttons are at least 44 pixels each way, at four. That the toolbar keeps
  its size, and keeps clear of all those and of anywhere that a trunk could be, at nineteen. Other
  sizes and other fonts may fit less well. site/test/ending.py checks from pictures that no streak
  touches the ending's words, at six sizes and each level that has streaks.
- **High contrast.** site/test/contrast.py checks from pictures that Chromium's dark and light
  forced colors leave the painting as it is, and that the words, the icons, the notes' lines and the
  focus stand out. No real system's theme has been tried.
- When the hint shows.
- That the eddy pauses in a hidden tab, and moves on by at most one beat when the tab comes back.
- That a trunk meets the stone as it sounds, and is never first heard before one freed earlier.
- That trunks touch where their center lines cross.
- That the page draws, names and plays what the rules give it, and that a trunk that's played just
  after a freeing never goes back to its old note.
- That eight keyboard layouts each reach every trunk, and that Back reaches the latest tune.
- Brushing, holding and interrupted holds, and that the logger can clear a jam. It's proved only
  that he frees no trunk but the one that he's told is held.
- That a jam fills the circuit, and that each of the first sixty starts with six notes or more.

## Stet's parts

The page uses the starter's look, icons, dialog, tooltips and toasts. It leaves out
widgets/shortcuts, which runs a command when a key goes down, since these keys are held and let go.
The notice of a damaged link isn't a toast, since toasts float over the page and pile up, and the
notice has to keep clear of the trunks, the hint and the score. The gauge is four of the look's
plain buttons. It isn't a select from widgets/menus, whose list would float over the trunks and take
their letters, or widgets/tabs, whose arrows wrap around at the ends, or widgets/range_slider, which
has two thumbs. The score's notes are plain buttons too, with tooltips.
