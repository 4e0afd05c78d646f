"""Measures a recording. It shares no code or table with the page."""
import cmath
import math
from array import array
from dataclasses import dataclass

# The semitones of A minor pentatonic, counted from C.
SCALE = {"C": 0, "D": 2, "E": 4, "G": 7, "A": 9}


def pitch_of(note):
    """A note's MIDI number. There's none for a note that's off the scale."""
    return SCALE[note[:-1]] + 12 * (int(note[-1]) + 1)


@dataclass
class Tape:
    left: array
    right: array
    rate: int

    def between(self, start, end):
        part = slice(round(start * self.rate), round(end * self.rate))
        assert 0 <= part.start < part.stop <= len(self.left), "that isn't on the tape"
        return Tape(self.left[part], self.right[part], self.rate)

    def peak(self):
        return max(map(abs, self.left + self.right))

    def pitch(self):
        """The strongest pitch from A1 to E6, as a MIDI number with a fraction."""
        assert self.peak() > 0.001, "there's nothing to hear"

        # Adding up eight samples at a time keeps those pitches, and is quicker to search.
        both = [left + right for left, right in zip(self.left, self.right)]
        wave = [sum(both[at : at + 8]) for at in range(0, len(both), 8)]
        wave = [sample * math.sin(math.pi * at / len(wave)) ** 2 for at, sample in enumerate(wave)]

        def strength(pitch):
            hertz = 440 * 2 ** ((pitch - 69) / 12)
            turn = cmath.exp(1j * math.tau * hertz * 8 / self.rate)
            total = 0
            for sample in wave:
                total = total * turn + sample
            return abs(total)

        rough = max((tenths / 10 for tenths in range(330, 881)), key=strength)
        return max((rough + cents / 100 for cents in range(-10, 11)), key=strength)
