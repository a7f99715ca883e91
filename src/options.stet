// The command line. The comments on `Options` and `Source` are printed by `--help`.
import cli
import ./flash { ClockRate, Fit, Limits }
import ./pulses { PulseRate }
import ./sound { Volume }
import ./trimming { Trim }

// Turns an animal call into on-off pulses for a toy buzzer.
pub data Options {
  source: Source,
  out: cli.File,  // the folder for the pulses and their preview
  rate: PulseRate = 384_000,  // pulses per second, or for pack, the most
  volume: Volume = 50,  // the sound's peak, as a percentage of the buzzer's swing
  trim: Trim?,  // cut off a recording's ends that are under this percentage of its peak
  fit: Fit?,  // for pack, the most bytes that the pulses may take
  clock: ClockRate?,  // for pack, the chip's clock, which the rate has to divide
  each: Bool,  // for pack, also save each sound's preview as NAME.wav
}
  where source is :pack(_) or (fit is none and clock is none),
    "--fit and --clock are only for pack",
    source is :pack(_) or not each, "--each is only for pack"

pub type Source =
  | moo                  // synthesize a cow
  | meow                 // synthesize a cat
  | chirp                // synthesize a bird
  | file(wav: cli.File)  // read a WAV file
  | pack(sound: Sounds)  // fit calls and WAV files into sounds.h

pub type Sounds = List<cli.File> where it.size > 0

pub Options is cli.Cli {
  source as "COMMAND",
  out as "-o --out FOLDER",
  trim as "--trim P",
  fit as "--fit BYTES",
  clock as "--clock HZ"
}

// A Path that ends in `/.` turns invalid when a slash is added, so that ending is left off.
pub fn Options.folder(self) -> Path {
  var name = @out.text()
  while name.strip_suffix("/.") is some(shorter) { name = shorter }
  size = if name.is_empty() { "/".size } else { name.size }
  "{@out.setting().part_at(0, size) else panic("it's cut at a slash")}"
}

pub fn Options.limits(self) -> Limits {
  Limits { fit: @fit else flash.max_fit, top_rate: @rate, clock: @clock }
}
