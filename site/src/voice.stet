// What each name sounds like. There are no samples, so every sound is a tone, a hiss or both.

pub type Wave = sine | triangle | square

// The pitch falls from `from` to `to`, in hertz, and the sound dies away over `seconds`.
pub data Tone { wave: Wave, from: F64, to: F64, seconds: F64, volume: F64 }

// Noise in a band round `pitch`.
pub data Hiss { pitch: F64, seconds: F64, volume: F64 }

pub data Voice { tone: Tone? = none, hiss: Hiss? = none }

// A drum is always as long as it is, but a note rings for about as long as its step.
pub fn voice_for(name: Str, step_seconds: F64) -> Voice {
  // What follows a colon picks one of a drum's samples, and we have only one of each.
  bank = name.cut(':').0.lower_ascii()
  if drum(bank) is some(voice) { return voice }

  key = note_number(bank) else made_up_note(bank)
  pitch = 440.0 * 2.0.pow(F64(key - 69) / 12.0)
  seconds = (1.5 * step_seconds).clamp(0.15, 1.5)
  Voice { tone: Tone { wave: :triangle, from: pitch, to: pitch, seconds, volume: 0.4 } }
}

table drum(name: Str) -> Voice? {
  "bd" or "kick"          => Voice { tone: thump(150.0, 0.35, 1.0) }
  "sn" or "sd" or "snare" => Voice { tone: thump(330.0, 0.12, 0.4), hiss: hiss(2500.0, 0.2, 0.9) }
  "cp" or "clap"          => Voice { hiss: hiss(1200.0, 0.18, 1.4) }
  "hh" or "ch" or "hat"   => Voice { hiss: hiss(9000.0, 0.06, 0.4) }
  "oh" or "ho"            => Voice { hiss: hiss(8000.0, 0.3, 0.3) }
  "cr" or "rd"            => Voice { hiss: hiss(6000.0, 0.9, 0.25) }
  "lt"                    => Voice { tone: thump(240.0, 0.3, 0.7) }
  "mt"                    => Voice { tone: thump(340.0, 0.25, 0.6) }
  "ht"                    => Voice { tone: thump(480.0, 0.2, 0.6) }
  "rim" or "rs"           => Voice { tone: knock(1700.0, 0.04) }
  "cb"                    => Voice { tone: knock(560.0, 0.2) }
  else                    => none
}

fn thump(pitch: F64, seconds: F64, volume: F64) -> Tone {
  Tone { wave: :sine, from: pitch, to: pitch / 3.0, seconds, volume }
}

fn knock(pitch: F64, seconds: F64) -> Tone {
  Tone { wave: :square, from: pitch, to: pitch, seconds, volume: 0.15 }
}

fn hiss(pitch: F64, seconds: F64, volume: F64) -> Hiss { Hiss { pitch, seconds, volume } }

// The MIDI number of a note such as c, f#3 or eb5. Middle C is c4, or just c.
fn note_number(name: Str) -> Int? {
  [letter, ..] = name.bytes else return none
  if letter is not 'a'..='g' { return none }
  natural = [9, 11, 0, 2, 4, 5, 7][letter - 'a']
  (accidental, rest) = match name.bytes.get(1) {
    some('#' | 's') => (1, name[2..])
    some('b' | 'f') => (-1, name[2..])
    else => (0, name[1..])
  }

  octave = if rest.is_empty() { 4 } else { try rest.to_int() }
  if not 0 <= octave <= 8 { return none }
  12 * (octave + 1) + natural + accidental
}

// Any other name gets a note of the pentatonic scale, so that several sound well together.
fn made_up_note(name: Str) -> Int {
  scale = [60, 62, 64, 67, 69, 72, 74, 76, 79, 81]
  scale[name.bytes.sum(byte => Int(byte)) % scale.size]
}

expect ["c", "c4", "f#3", "fs3", "eb5", "a0"].map(note_number) == [60, 60, 54, 54, 75, 21]
expect ["", "h4", "bass", "c99", "ü", "aü"].all(name => note_number(name) is none)
expect voice_for("a5", 1.0).tone?.from == 880.0
expect voice_for("BD:3", 1.0) == voice_for("bd", 0.1)
expect voice_for("gabba", 1.0).tone is not none
