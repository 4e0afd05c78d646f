# The Log Jam Harp

A river jam in black ink, whose eighteen trunks are tuned by the weight they bear. Each trunk that
you free retunes the rest, and joins a tune that circles in the eddy below. The page paints its own
picture and synthesizes its own sound.

It's written in Stet, whose pages are experimental. It has been tried only in Chromium.

    stet run --watch    # serves the page
    stet test           # needs Node 22.15 or later, and Chromium
    stet prove
    stet release        # writes the site to site/dist

## How to play

- **Play.** Turn the sound on. Brush the trunks with a pointer or a finger, or type their letters.
- **Retune.** Hold a trunk, or its key, for up to three seconds, while the logger walks out and
  levers it loose. If you let go early, it stays.
- **Compose.** A freed trunk knocks its last note on the stone every eight seconds. It takes one,
  two or three beats, by its length, and a whole jam fills the circuit.
- **Keep it.** The address holds the jam and your tune, so you can reload it or send it to a friend.
  Back undoes "New jam" and "Rebuild this jam".

A trunk bears its own weight, and an even share of the load of each trunk that lodged across it
later. One with nothing left to lean on runs aground on a rock, so nothing ever collapses. Notes go
in steps, so a small change of load may leave one as it was. Pitch and darkness both stop rising at
2,300 kg. The eddy pauses while the tab is hidden.

## The rules

These are proved, for every jam. The files are in site/src.

| Rule | Where |
|-|-|
| Every note is in A minor pentatonic, and no two are a semitone or a tritone apart. | scale.stet |
| More load never gives a lower note or paler ink, and darker ink never goes with a lower note. | scale.stet |
| A trunk changes note only when its load changes. Each trunk that changes gets a slide, which goes the way its load went. | jam.stet |
| Any wedged trunk can be freed, and no other goes with it. So any order clears the jam. | jam.stet |
| A freed trunk joins the end of the eddy with its last note, and the trunks before it don't change. | jam.stet |
| Each trunk in the eddy has exactly one beat in every circuit, in the order they were freed. | eddy.stet |
| A wedged trunk bears at least its own weight, and the rocks bear exactly what the jam weighs. | loads.stet |

The claims that use a trunk's load assume that working it out doesn't overflow.

These are only tested:

- How a load is divided among its supports, and that trunks touch where they're drawn crossing.
- That the page draws, names and plays what the rules give it, and that links bring a tune back.
- That each synthesized note is at its pitch.
- That the eddy's clock drops and repeats no knock, and that a trunk meets the stone as it sounds.
- Brushing, holding and interrupted holds. It's proved only that the logger frees no trunk but the
  one that he's told is held.
- That a jam fills the circuit, and that each of the first sixty starts with six notes or more.

No test listens to Web Audio itself, which does the slides, the echo and the muting.

## Stet's parts

The page uses the starter's look, icons, dialog, tooltips and toasts. It leaves out
widgets/shortcuts, which runs a command when a key goes down, since these keys are held and let go.
