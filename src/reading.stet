// Gets the sounds that the command line names, or refuses the run before any contest is held.
import cli
import ./calls { Call }
import ./flash { Fit, Limits }
import ./guarding { Guard, with_guard }
import ./outputs { Outputs, taken_names }
import ./pack { Part }
import ./pulses { PulseRate }
import ./recording { Recording }
import ./refusal { Refusal }
import ./trimming { Trim }

pub fn read_alone(path: Path, folder: Path, rate: PulseRate, trim: Trim?) -> Recording {
  with_guard(Outputs { folder, kind: :alone }, (edit guard) => {
    recording = guard.open(path, none, trim)
    if recording.signal().size_at(rate) > pulses.max_pulses {
      fail Refusal.bad_input("the recording is too long for a pulse file")
    }

    recording
  })
}

// One of a pack's sounds, before it's read. The argument is a call's name or a recording's path.
pub data Listed { name: Text, argument: cli.File }

pub fn Listed.new(argument: cli.File) -> Listed {
  Listed { name: pack.name_of(argument.text()), argument }
}

// Returns all of the sounds, which fit at the lowest rate.
pub fn read_parts(sounds: [Listed], outputs: Outputs, limits: Limits, trim: Trim?) -> List<Part> {
  if sounds.size > pack.max_sounds { fail Refusal.bad_input("too many sounds") }
  lowest_rate = limits.lowest_rate() else fail Refusal.bad_input("no rate divides the clock")
  if pack.first_repeat(sounds.map(sound => sound.name)) is some(name) {
    fail Refusal.bad_input("two sounds are named {name}")
  }

  if outputs.own_names().first_where(name => taken_names.has(name)) is some(name) {
    fail Refusal.bad_input("the name {name} is taken")
  }

  with_guard(outputs, (edit guard) => open_all(sounds, edit guard, limits.fit, lowest_rate, trim))
}

// Refuses sounds that take more than `fit` bytes at `rate`.
fn open_all(
  sounds: [Listed],
  edit guard: Guard,
  fit: Fit,
  rate: PulseRate,
  trim: Trim?,
) -> List<Part> {
  proved require guard.is_unused()

  var parts = List<Part>(), needed = 0
  for done, sound in sounds {
    invariant needed > fit
      or (parts.size == done and every at, part in parts { part.name == sounds[at].name })
    invariant guard.is_reliable()

    part = Part { name: sound.name, recording: sound.open(edit guard, trim) }
    needed += part.length().bytes_at(rate)

    // Once they can't fit, the rest are only checked and counted, since they may be huge.
    if needed <= fit { parts.push(part) }
  }

  if needed > fit {
    fail Refusal.bad_input("the sounds need at least {needed.with_commas()} bytes")
  }

  parts
}

fn Listed.open(self, edit guard: Guard, trim: Trim?) -> Recording {
  if Call.from_name(@argument.text()) is some(call) { return :decoded(call.sound()) }

  guard.open(@argument.path(), @name, trim) catch Refusal(:bad_input(message)) {
    fail Refusal.bad_input("{@name}: {message}")
  }
}
