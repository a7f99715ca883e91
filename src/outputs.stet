// The names of the files that a run saves.

// Every run saves its pulses and their preview. A pack with `--each` also saves the own preview of
// each sound that it names.
pub type Kind = alone | packed | packed_each(names: List<Text>)

pub data Outputs { folder: Path, kind: Kind }

// These sounds' own previews would replace sounds.wav, or the preview of a pulses.bin.
pub const taken_names: List<Text> = ["sounds", "preview"]

// The sounds that get a preview of their own.
pub fn Outputs.own_names(self) -> [Text] {
  if @kind is :packed_each(names) { names } else { [] }
}

pub fn Outputs.pulses_path(self) -> Path {
  if @kind is :alone { "{@folder}/pulses.bin" } else { "{@folder}/sounds.h" }
}

pub fn Outputs.pulses_name(self) -> Text {
  "{@pulses_path().name() else panic("the path ends in a name")}"
}

pub fn Outputs.preview_path(self) -> Path {
  if @kind is :alone { "{@folder}/preview.wav" } else { "{@folder}/sounds.wav" }
}

pub fn Outputs.own_path(self, name: Str) -> Path { "{@folder}/{name}.wav" }

// With the slash, the folder itself is locked.
pub fn Outputs.lock_path(self) -> Path { "{@folder}/" }
