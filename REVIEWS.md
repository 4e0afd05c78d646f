# Reviews

## 2027-01-08, at 92b2b84

Tried the built page in Chromium, with emulated touch, and logged what it sent to Web Audio:

- The ticket's seven cases, and a tap on each of a full score's names at three phone sizes.
- 420 random freeings, presses, changes of water and Backs, on 14 visits. The score, the loads, the
  order of knocks after each press, and reopened links were all right.
- Long, sliding, near-miss and two-finger presses, held Enter and Space, tooltips, taps on the edge
  of "Turn the sound on", and sixteen odd or huge values of `loads`.

No real phone, speaker or screen reader was tried, nor any other browser.

### Bugs

**1. If a held trunk comes loose while a note is being pressed, the wrong trunk is put back, or
none.**

- Input: open `?jam=5&freed=tq` at 1280 by 800, with a touch screen. Hold the Y key. Put a finger on
  E3, four fifths of the way along its button, and keep it still. Lift it once Y has come loose,
  which takes about 2.8 seconds. A tap of 0.3 seconds across that moment does the same.
- Right: Q is put back, and the address is `?jam=5&freed=ty`, as in the ticket's case 6. The ticket
  and README.md say that one press puts back its trunk however long it's held, and that a hold on
  another trunk carries on.
- Seen: **Y** is put back, Q stays in the tune, and the address is `?jam=5&freed=tq`.
- With a mouse on the middle of E3, or with a second finger holding Y in place of the key, nothing
  is put back, and the address is `?jam=5&freed=tqy`.
- All three also happen at 820 by 1180. At 360 by 640 only the mouse failed. A finger on the middle
  of the note worked at each size.

**2. A press can cost a trunk that's still drifting down its turn.** This one is small.

- Input: open `?jam=5&freed=tq`, and turn the sound on. Start to hold H 2.8 seconds after E3 knocks,
  so that it comes loose 5.75 seconds after that knock. Press E3 at once.
- Right: H knocks C3 in the coming circuit. README.md says of the other freed trunks, "None loses
  its turn". With no press, the knocks are A4 at 7.8 seconds, E3 at 8.3 and C3 at 8.8.
- Seen: A4 knocks alone at 7.8 seconds, and C3 is first heard at 16.3, a circuit later.

### Known gaps, for the owner to decide

- **A double click can put back two trunks, and one Back restores only one.** On `?jam=5&freed=tqh`
  at 1280 by 800, a double click near the right end of E3 leaves `freed=t`. Back gives `freed=th`.
- **Pressing a note after Back loses the tune that was ahead,** as README.md says "New jam" does.
  From `?jam=5&freed=tqh`, press "New jam", free a trunk, go Back and press E3. Forward then does
  nothing, and the new tune is gone.
- **A changed digit in `loads` changes the tune with no notice.** `?jam=5&loads=y204&freed=y` plays
  D3, and with `y904` it plays G4.
- **Very small windows cut things off.** At 280 by 653, the first and last names of
  `?jam=5&water=3&freed=cvxzbhfsagdtyeqwur` run off the screen. At 568 by 320, the notice of a
  damaged link to that tune covers the foot of the gauge's "Low".
