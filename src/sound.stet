// Plays a beat's voices as a WAV file, with a note for each step.
import error
import math { tau }
import ./beat { Voice }
import ./span { Span }

const sample_rate = 16_000
const step_samples = 2000
const fade_samples = 160
const rest_steps = 4  // These come between voices.
const loudness = 20_000.0

// A step's pitch is in Hz, and a silent step has none.
data Note { pitch: F64? }

spec fn is_note_for(note: Note, value: F64, scale: Span) -> Bool {
  match note.pitch {
    some(pitch) => scale.holds(value)
      and identical(pitch, 220.0 * 4.0.pow((value - scale.low) / (scale.high - scale.low)))
    none => not scale.holds(value)
  }
}

// Each voice has a note for each of its values, in order, and four silent steps follow all but the
// last.
spec fn is_score(notes: [Note], voices: [Voice], scale: Span) -> Bool {
  last = voices.last() else return notes.is_empty()
  start = notes.size - last.values.size
  start >= 0
    and (every step, value in last.values { is_note_for(notes[start + step], value, scale) })
    and if voices.size == 1 {
      start == 0
    } else {
      start >= 4
        and (every note in notes[start - 4..start] { note.pitch is none })
        and is_score(notes[..start - 4], voices[..voices.size - 1], scale)
    }
}

pub fn wav(voices: [Voice], scale: Span) -> List<u8> {
  // After its header, the file holds the voices' notes and nothing else.
  claim if succeeds {
    any score(_, _) returned notes {
      is_score(notes, voices, scale)
        and result.size >= 44
        and result[44..] == notes.flat_map(note => note.samples())
    }
  }

  notes = score(voices, scale)
  header(notes.size * step_samples * 2) + notes.flat_map(note => note.samples())
}

fn score(voices: [Voice], scale: Span) -> List<Note> {
  claim is_score(result, voices, scale)

  var notes = List<Note>()
  for i, voice in voices {
    if i > 0 { notes.grow_by(rest_steps, Note { pitch: none }) }
    notes.append(voice.values.map(value => note_for(value, scale)))
  }

  notes
}

fn note_for(value: F64, scale: Span) -> Note {
  claim is_note_for(result, value, scale)

  if not (scale.low <= value <= scale.high) { return Note { pitch: none } }
  Note { pitch: 220.0 * 4.0.pow(scale.share(value)) }
}

// Returns two bytes for each sample.
fn Note.samples(self) -> List<u8> {
  claim result.size == 4000
  claim if @pitch is none {
    every byte in result { byte == 0 }
  }

  pitch = @pitch else return List.filled(2 * step_samples, u8(0))
  var bytes = List<u8>()
  for i in 0..step_samples {
    fade = F64(min(min(i, step_samples - 1 - i), fade_samples)) / F64(fade_samples)
    wave = (tau * pitch * F64(i) / F64(sample_rate)).sin()
    sample = (loudness * fade * wave).round().to_int() else panic("a pitch is finite")
    bytes.put_le16(u16.wrap(sample))  // This is two's complement.
  }

  bytes
}

fn header(data_bytes: Int) -> List<u8> {
  claim if succeeds { result.size == 44 }

  riff_bytes = u32.of(36 + data_bytes) else fail error.other("a beat is too long for a WAV file")
  var bytes = List<u8>()
  bytes.extend("RIFF")
  bytes.put_le32(riff_bytes)
  bytes.extend("WAVEfmt ")
  bytes.put_le32(16)  // the size of this part
  bytes.put_le16(1)   // PCM
  bytes.put_le16(1)   // channels
  bytes.put_le32(sample_rate)
  bytes.put_le32(2 * sample_rate)  // bytes a second
  bytes.put_le16(2)                // bytes a sample
  bytes.put_le16(16)               // bits a sample
  bytes.extend("data")
  bytes.put_le32(u32(data_bytes))
  bytes
}
