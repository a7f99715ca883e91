// Several sounds that share a rate and a toy's flash.
import ./contest { Results }
import ./flash { Length, Limits }
import ./pulses { PulseRate }
import ./sound { Volume }
import ./wav

pub data Part { name: Text, recording: wav.Recording }
pub data Packed { name: Text, results: Results }
pub data Pack { rate: PulseRate, sounds: List<Packed> }

// Names a sound after its file. The name can be part of a C identifier.
pub fn name_of(path: Str) -> Text {
  file = path.split('/').filter(part => not part.is_empty()).last() else path
  (stem, extension) = file.cut_last('.')
  var name = ""
  for byte in (if extension is none or stem.is_empty() { file } else { stem }).bytes {
    if byte.is_letter() or byte.is_digit() {
      name.push(byte.lower_ascii())
    } else if not name.ends_with("_") {
      name.push('_')
    }
  }

  name
}

pub fn first_repeat(names: [Text]) -> Text? {
  var seen = Set<Text>()
  for name in names {
    if seen.has(name) { return name }
    seen.add(name)
  }

  none
}

pub fn Part.length(self) -> Length {
  signal = @recording.signal()
  Length { samples: signal.size(), rate: signal.rate }
}

pub fn Packed.bytes(self) -> Int { 4 * @results.winning_pulses.size }
pub fn Pack.bytes(self) -> Int { @sounds.sum(packed => packed.bytes()) }

// Holds a contest for each part. Returns none if they don't fit.
pub fn build(parts: [Part], limits: Limits, volume: Volume) -> Pack? {
  rate = try limits.best_rate(parts.map(part => part.length()))
  var sounds = List<Packed>()
  for part in parts {
    results = contest.hold_on(part.recording.signal(), rate, volume)
    sounds.push(Packed { name: part.name, results })
  }

  Pack { rate, sounds }
}
