// The contents of sounds.h and sounds.wav, which README.md describes.
import ./pack { Pack }
import ./preview { preview_rate }
import ./wav

const words_per_line = 4
const hex_digits = "0123456789abcdef"

// The samples of silence between two previews.
const gap = 12_000

pub fn c_header(pack: Pack) -> Text {
  var text = """
    /* Made by buzzer. A byte has eight pulses, with the highest bit first. 1 is on. */
    #ifndef BUZZER_SOUNDS_H
    #define BUZZER_SOUNDS_H

    #define BUZZER_RATE {pack.rate}

    #ifndef BUZZER_FLASH
    #define BUZZER_FLASH
    #endif

    """

  for packed in pack.sounds {
    text.add(
      "\nstatic const unsigned char buzzer_{packed.name}[{packed.bytes()}] BUZZER_FLASH = \{"
    )
    for at, word in packed.results.winning_pulses {
      if at % words_per_line == 0 { text.add("\n ") }
      for byte in word.be_bytes() { add_byte(edit text, byte) }
    }

    text.add("\n};\n")
  }

  text.add("\n#endif\n")
  text
}

fn add_byte(edit text: Text, byte: u8) {
  text.add(" 0x")
  text.push(hex_digits[byte / 16])
  text.push(hex_digits[byte % 16])
  text.push(',')
}

pub fn previews(pack: Pack) -> List<u8> {
  header_size = wav.header(preview_rate, 0).size
  var samples = List<u8>()
  for at, packed in pack.sounds {
    if at > 0 { samples.grow_by(2 * gap, 0) }
    samples.extend(preview.encode(packed.results.winning_pulses, pack.rate)[header_size..])
  }

  wav.header(preview_rate, samples.size / 2) + samples
}
