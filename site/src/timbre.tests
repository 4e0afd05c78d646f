// How much of one pitch there is in the first quarter second of a sound.
fn strength_at(wave: [F32], hertz: F64) -> F64 {
  var real = 0.0, imaginary = 0.0
  for i in 0..8000 by 2 {
    angle = tau * hertz * F64(i) / sample_rate
    real += F64(wave[i]) * angle.cos()
    imaginary += F64(wave[i]) * angle.sin()
  }

  real.hypot(imaginary)
}

test "every sound is strongest at its own note" {
  note = each(Note.all)
  wave = strike(each(Voice.all), note)
  in_tune = strength_at(wave, note.hertz())
  for ratio in [0.5, 0.99, 1.01, 2.0, 3.0, 4.0] {
    expect strength_at(wave, note.hertz() * ratio) < in_tune
  }
}

test "every sound starts and ends in silence, is audible, and never clips" {
  wave = strike(each(Voice.all), each(Note.all))
  expect wave[0] == 0.0 and wave[wave.size - 1].abs() < 0.0001
  expect wave.any(sample => sample > 0.3) and wave.all(sample => sample.abs() < 1.0)
}

test "the echo dies away, and differs between the ears" {
  left = echo(8000.0, 0)
  expect left[left.size - 100..].all(sample => sample.abs() < 0.001)
  expect left != echo(8000.0, 1)
}
