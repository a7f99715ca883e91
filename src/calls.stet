// Synthesizes animal calls. A voice is a stack of harmonics on a gliding pitch, and two resonances
// of the mouth, called formants, turn it into vowels.
import math { tau }
import random
import ./sound { Sound }

pub type Call = moo | meow | chirp

const sample_rate = 48_000

// The animal's throat and mouth at one moment. The voice glides from each pose to the next.
type Pose { seconds: F64, pitch_hz: F64, loudness: F64, low_formant_hz: F64, high_formant_hz: F64 }

fn Pose.new(seconds: F64, pitch_hz: F64, loudness: F64, formants: (F64, F64)) -> Pose {
  Pose { seconds, pitch_hz, loudness, low_formant_hz: formants.0, high_formant_hz: formants.1 }
}

type Voice {
  poses: List<Pose>,
  harmonics: Size,
  vibrato_hz: F64,
  // How far the pitch swings with the vibrato, and how far it strays at random, as fractions of it.
  vibrato: F64,
  roughness: F64,
} where poses.size >= 2

fn Call.voice(self) -> Voice {
  match self {
    :moo => Voice {
      poses: moo_poses,
      harmonics: 32,
      vibrato_hz: 5.0,
      vibrato: 0.01,
      roughness: 0.06,
    }
    :meow => Voice {
      poses: meow_poses,
      harmonics: 14,
      vibrato_hz: 7.0,
      vibrato: 0.012,
      roughness: 0.02,
    }
    :chirp => Voice {
      poses: chirp_poses(),
      harmonics: 2,
      vibrato_hz: 65.0,
      vibrato: 0.03,
      roughness: 0.0,
    }
  }
}

// A closed "mm" swells into a bellow, and sinks back through "oo".
const moo_poses: List<Pose> = [
  Pose(0.0, 82.0, 0.0, (200.0, 500.0)),
  Pose(0.12, 90.0, 0.35, (220.0, 520.0)),
  Pose(0.42, 108.0, 0.5, (250.0, 600.0)),
  Pose(0.62, 152.0, 1.0, (480.0, 950.0)),
  Pose(1.3, 144.0, 0.95, (440.0, 860.0)),
  Pose(1.85, 118.0, 0.65, (330.0, 720.0)),
  Pose(2.2, 84.0, 0.0, (260.0, 600.0)),
]

// The vowels run "m-ee-ah-oo" while the pitch rises and falls.
const meow_poses: List<Pose> = [
  Pose(0.0, 440.0, 0.0, (450.0, 1800.0)),
  Pose(0.08, 500.0, 0.35, (520.0, 2400.0)),
  Pose(0.24, 720.0, 0.8, (950.0, 3400.0)),
  Pose(0.5, 760.0, 1.0, (1600.0, 2500.0)),
  Pose(0.85, 570.0, 0.7, (950.0, 1600.0)),
  Pose(1.1, 430.0, 0.0, (550.0, 1100.0)),
]

// Two rising tweets, and then a trill of five falling notes.
fn chirp_poses() -> List<Pose> {
  var poses = List<Pose>()
  for at in 0..2 {
    poses.extend(note(0.26 * F64(at), 0.14, [2300.0, 4600.0, 3700.0]))
  }

  for at in 0..5 {
    poses.extend(note(0.56 + 0.09 * F64(at), 0.06, [5200.0, 3900.0, 2700.0]))
  }

  poses
}

fn note(start: F64, length: F64, pitches: [F64; 3]) -> [Pose; 3] {
  beak = (3500.0, 5000.0)
  [
    Pose(start, pitches[0], 0.0, beak),
    Pose(start + length / 2.0, pitches[1], 1.0, beak),
    Pose(start + length, pitches[2], 0.0, beak),
  ]
}

fn Voice.pose_at(self, seconds: F64) -> Pose {
  next = @poses.partition_point(pose => pose.seconds <= seconds)
  (from, to) = (@poses[next - 1], @poses[next])
  part = (seconds - from.seconds) / (to.seconds - from.seconds)
  Pose {
    seconds,
    pitch_hz: glide(from.pitch_hz, to.pitch_hz, part),
    loudness: glide(from.loudness, to.loudness, part),
    low_formant_hz: glide(from.low_formant_hz, to.low_formant_hz, part),
    high_formant_hz: glide(from.high_formant_hz, to.high_formant_hz, part),
  }
}

// Starts and ends gently.
fn glide(from: F64, to: F64, part: F64) -> F64 {
  from + (to - from) * part * part * (3.0 - 2.0 * part)
}

// The pitch strays to a new value every 2 ms.
const samples_per_stray = sample_rate / 500

// A call is the same every time, so it's synthesized when the program is built.
pub fn Call.sound(self) -> read Sound {
  match self {
    :moo => moo_sound
    :meow => meow_sound
    :chirp => chirp_sound
  }
}

const moo_sound = Call.moo.synthesize()
const meow_sound = Call.meow.synthesize()
const chirp_sound = Call.chirp.synthesize()

fn Call.synthesize(self) -> Sound {
  voice = @voice()
  length = voice.poses[voice.poses.size - 1].seconds
  var samples = List<F32>(), rng = random.new(1), phase = 0.0, stray = 0.0
  loop {
    seconds = F64(samples.size) / F64(sample_rate)
    if seconds >= length { return Sound { rate: sample_rate, samples } }
    if samples.size % samples_per_stray == 0 { stray = voice.roughness * (2.0 * rng.float() - 1.0) }

    pose = voice.pose_at(seconds)
    samples.push(F32(pose.sample(phase, voice.harmonics)))
    bend = 1.0 + stray + voice.vibrato * (tau * voice.vibrato_hz * seconds).sin()
    phase += tau * pose.pitch_hz * bend / F64(sample_rate)
  }
}

// The harmonics' weights are scaled to add up to the loudness, so a sample can't pass full scale.
fn Pose.sample(self, phase: F64, harmonics: Size) -> F64 {
  // Each harmonic's sine follows from those of the two below it.
  twice_cosine = 2.0 * phase.cos()
  var sine = phase.sin(), sine_below = 0.0, total = 0.0, total_weight = 0.0
  for harmonic in 1..=harmonics {
    hz = F64(harmonic) * @pitch_hz
    weight =
      (formant_gain(hz, @low_formant_hz) + formant_gain(hz, @high_formant_hz)) / F64(harmonic)
    total += weight * sine
    total_weight += weight
    (sine, sine_below) = (twice_cosine * sine - sine_below, sine)
  }

  @loudness * total / total_weight
}

// The gain halves at a fifth of the center's frequency away from it.
fn formant_gain(hz: F64, center_hz: F64) -> F64 {
  width_squared = (center_hz / 5.0).powi(2)
  width_squared / (width_squared + (hz - center_hz) * (hz - center_hz))
}
