import ./contest
import ./pack { Packed }
import ./plain
import ./pulses { frame_size }
import ./signals { Stored }
import ./sound { Sound }

// With no shapers, thresholding wins, so the pulses are these words.
fn packed_as(name: Str, train: [u32]) -> Packed {
  frames = train.map(word => {
    var frame = [i16(-1); frame_size]
    for at in 0..frame_size {
      if word & (u32(0x8000_0000) >> at) != 0 { frame[at] = 1 }
    }

    frame
  })

  Packed { name, results: contest.hold(Stored { frames }, [], 250_000) }
}

test "the header has each sound's bytes, in order" {
  sounds = [packed_as("moo", [0x0123_4567, 0x89ab_cdef, 0, 1, 0xff00_0000]), packed_as("2", [0x80])]
  expect c_header(Pack { rate: 250_000, sounds }) == """
    /* Made by buzzer. A byte has eight pulses, with the highest bit first. 1 is on. */
    #ifndef BUZZER_SOUNDS_H
    #define BUZZER_SOUNDS_H

    #define BUZZER_RATE 250000

    #ifndef BUZZER_FLASH
    #define BUZZER_FLASH
    #endif

    static const unsigned char buzzer_moo[20] BUZZER_FLASH = \{
      0x01, 0x23, 0x45, 0x67, 0x89, 0xab, 0xcd, 0xef, 0x00, 0x00, 0x00, 0x00, 0x00, 0x00, 0x00, 0x01,
      0xff, 0x00, 0x00, 0x00,
    };

    static const unsigned char buzzer_2[4] BUZZER_FLASH = \{
      0x00, 0x00, 0x00, 0x80,
    };

    #endif

    """
}

test "the previews have silence between them, and none around them" {
  trains: List<List<u32>> = [[0xffff_0000, 0x1234_5678], [0xf0f0_f0f0], [1, 2, 3]]
  chosen = trains[..each(1..=3)]
  heard = chosen.map(train => plain.preview(train, 250_000).samples)
  samples = heard.join(List.filled(12_000, F32(0)))
  sounds = chosen.map(train => packed_as("moo", train))
  expect previews(Pack { rate: 250_000, sounds }) == wav.encode(Sound { rate: 48_000, samples })
}
