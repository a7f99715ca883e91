// Several sounds that share a rate and a toy's flash.
import ./bank
import ./contest { Results }
import ./flash { Length, Limits }
import ./pulses { PulseRate }
import ./recording { Recording }
import ./sound { Volume }
import ./sound_model { levels_of }

pub const max_sounds = 10_000

pub data Part { name: Text, recording: Recording }
pub data Packed { name: Text, results: Results }
pub data Pack { rate: PulseRate, sounds: List<Packed> }

// Names a sound after its file. The name can be part of a C identifier.
pub fn name_of(path: Str) -> Text {
  file = path.split('/').filter(part => not part.is_empty()).last() else path
  (stem, extension) = file.cut_last('.')
  var name = ""
  for byte in (if extension is none or stem.is_empty() { file } else { stem }).bytes {
    if byte.is_letter() or byte.is_digit() {
      name.push(byte.lower_ascii())
    } else if not name.ends_with("_") {
      name.push('_')
    }
  }

  name
}

pub fn first_repeat(names: [Text]) -> Text? {
  claim if result is none {
    every at, name in names { not names[..at].has(name) }
  }

  var seen = Set<Text>()
  for name in names {
    if seen.has(name) { return name }
    seen.add(name)
  }

  none
}

pub fn Part.length(self) -> Length {
  claim result.samples == @recording.signal().all_samples().size
  claim result.rate == @recording.signal().rate

  signal = @recording.signal()
  Length { samples: signal.size(), rate: signal.rate }
}

pub fn Packed.bytes(self) -> Int { 4 * @results.winning_pulses.size }
pub fn Pack.bytes(self) -> Int { @sounds.sum(packed => packed.bytes()) }

// These are the scores and the pulses that the part gets alone.
spec fn is_packed(part: Part, packed: Packed, rate: PulseRate, volume: Volume) -> Bool {
  signal = part.recording.signal()
  packed.name == part.name
    and packed.results.are_exact(levels_of(signal.all_samples(), signal.rate, rate, volume), rate)
}

// Holds a contest for each part. Returns none if they don't fit.
pub fn build(parts: [Part], limits: Limits, volume: Volume) -> Pack? {
  spec lengths = parts.map(part => part.length())
  claim if result is some(pack) { flash.is_best(limits, lengths, pack.rate) }
  claim if result is none {
    every rate in 100_000..=limits.top_rate {
      if flash.is_allowed(limits, rate) { flash.total_bytes(lengths, rate) > limits.fit }
    }
  }

  claim if result is some(pack) {
    pack.sounds.size == parts.size and every at, part in parts { pack.sounds[at].name == part.name }
  }

  claim if result is some(pack) and bank.cores_are_faithful() {
    pack.sounds.size == parts.size
      and every at, part in parts { is_packed(part, pack.sounds[at], pack.rate, volume) }
  }

  // The pulses themselves fit, and take just the room that the rate was chosen by.
  claim if result is some(pack) and bank.cores_are_faithful() {
    spec bytes = pack.sounds.sum(packed => 4 * packed.results.winning_pulses.size)
    bytes <= limits.fit and bytes == flash.total_bytes(lengths, pack.rate)
  }

  rate = try limits.best_rate(parts.map(part => part.length()))
  var sounds = List<Packed>()
  for done, part in parts {
    invariant sounds.size == done and every at in 0..done { sounds[at].name == parts[at].name }
    invariant if bank.cores_are_faithful() {
      every at in 0..done { is_packed(parts[at], sounds[at], rate, volume) }
    }

    invariant if bank.cores_are_faithful() {
      sounds.sum(packed => 4 * packed.results.winning_pulses.size)
        == flash.total_bytes(lengths[..done], rate)
    }

    results = contest.hold_on(part.recording.signal(), rate, volume)
    sounds.push(Packed { name: part.name, results })
  }

  Pack { rate, sounds }
}
