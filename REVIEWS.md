# Reviews

Since these reviews, bugs 1 to 3 have been fixed, and so have the double click and the toolbar that
hid trunks. The owner has kept bug 4 and the other gaps, which README.md gives as limits.

## 2027-01-08, at 92b2b84

Tried the built page in Chromium, with emulated touch, and logged what it sent to Web Audio:

- The ticket's seven cases, and a tap on each of a full score's names at three phone sizes.
- 420 random freeings, presses, changes of water and Backs, on 14 visits. The score, the loads, the
  order of knocks after each press, and reopened links were all right.
- Long, sliding, near-miss and two-finger presses, held Enter and Space, tooltips, taps on the edge
  of "Turn the sound on", and sixteen odd or huge values of `loads`.

No real phone, speaker or screen reader was tried, nor any other browser.

### Bugs

**1. If a held trunk comes loose while a note is being pressed, the wrong trunk is put back, or
none.**

- Input: open `?jam=5&freed=tq` at 1280 by 800, with a touch screen. Hold the Y key. Put a finger on
  E3, four fifths of the way along its button, and keep it still. Lift it once Y has come loose,
  which takes about 2.8 seconds. A tap of 0.3 seconds across that moment does the same.
- Right: Q is put back, and the address is `?jam=5&freed=ty`, as in the ticket's case 6. The ticket
  and README.md say that one press puts back its trunk however long it's held, and that a hold on
  another trunk carries on.
- Seen: **Y** is put back, Q stays in the tune, and the address is `?jam=5&freed=tq`.
- With a mouse on the middle of E3, or with a second finger holding Y in place of the key, nothing
  is put back, and the address is `?jam=5&freed=tqy`.
- All three also happen at 820 by 1180. At 360 by 640 only the mouse failed. A finger on the middle
  of the note worked at each size.

**2. A press can cost a trunk that's still drifting down its turn.** This one is small.

- Input: open `?jam=5&freed=tq`, and turn the sound on. Start to hold H 2.8 seconds after E3 knocks,
  so that it comes loose 5.75 seconds after that knock. Press E3 at once.
- Right: H knocks C3 in the coming circuit. README.md says of the other freed trunks, "None loses
  its turn". With no press, the knocks are A4 at 7.8 seconds, E3 at 8.3 and C3 at 8.8.
- Seen: A4 knocks alone at 7.8 seconds, and C3 is first heard at 16.3, a circuit later.

### Known gaps, for the owner to decide

- **A double click can put back two trunks, and one Back restores only one.** On `?jam=5&freed=tqh`
  at 1280 by 800, a double click near the right end of E3 leaves `freed=t`. Back gives `freed=th`.
- **Pressing a note after Back loses the tune that was ahead,** as README.md says "New jam" does.
  From `?jam=5&freed=tqh`, press "New jam", free a trunk, go Back and press E3. Forward then does
  nothing, and the new tune is gone.
- **A changed digit in `loads` changes the tune with no notice.** `?jam=5&loads=y204&freed=y` plays
  D3, and with `y904` it plays G4.
- **Very small windows cut things off.** At 280 by 653, the first and last names of
  `?jam=5&water=3&freed=cvxzbhfsagdtyeqwur` run off the screen. At 568 by 320, the notice of a
  damaged link to that tune covers the foot of the gauge's "Low".

## 2027-01-08, a second look, at 6b14918

Tried the built page in Chromium, where the review above didn't:

- 1,500 links on as many jams, 200 of them above 99,999, against a separate model of the loads that
  took its weights and crossings from native code. Every load and note agreed.
- 400 quick presses, keys and changes of water, following each trunk's rings and slides. None jumped
  or ended on a wrong note. A full tune kept its beat for 41 seconds, even at a quarter of the
  processor's speed.
- Dark mode, forced colors, 36 window sizes, and pinching the score.
- Keys and taps behind the help, taps on a toast that covers the score, keys after the focused
  button has gone, Back and Forward, leaving the page and returning, and 22 oddly written links.

Touch and forced colors were emulated. No real phone, speaker, screen reader or other browser was
tried. The code hasn't changed, so the two bugs above are still open.

### Bugs

**3. With a dark high-contrast theme, the trunks can hardly be seen.**

- Input: turn on forced colors with a dark theme, as Windows' contrast themes do. In Chromium's
  tools, emulate `forced-colors: active` and `prefers-color-scheme: dark`. Open
  `?jam=5&water=2&freed=tq` at 1280 by 800.
- Right: the trunks stand out from the river, and a heavier one looks darker. SPEC.md has them as
  black ink on white paper, and the page keeps that look in ordinary dark mode.
- Seen: the paper turns black and the ink stays black. The wedged trunks, the eddy and the streaks
  all but vanish, so no load can be told by its shade. The letters, rocks, logger and controls still
  show.
- With a light or a dark theme, the score also loses the lines that show each note's length.

**4. Back can fail to undo "New jam", and the jam that was left is lost.** This one is small, since
that jam is whole.

- Input: open `?jam=1234` in a new tab. Press "New jam" and then Back, eleven times over, as someone
  would who keeps preferring the jam that they have.
- Right: each Back returns to jam 1234. README.md says that Back undoes "New jam". Its exception is
  for ten untouched jams in a row, to keep a tune in the history, and here the history never holds
  more than two jams.
- Seen: the first ten do. The eleventh Back leaves the site, and jam 1234 is gone from the history.
  If the jam was itself reached by "New jam" from a tune, it's lost on the tenth.

### Known gaps, for the owner to decide

- **On a small phone that's on its side, the toolbar hides the ends of trunks.** README.md doesn't
  promise that it keeps clear of them. Of jams 0 to 99, it covers some ink in 7 at 740 by 360, in 22
  at 667 by 331, and in 56 at 568 by 320. At that last size, on `?jam=5&freed=cvx` with the sound
  on, the end of Y lies under "Rebuild this jam", so a tap there empties the tune, until Back. No
  trunk was as much as half covered, and taps on the ink that shows rang a trunk.
