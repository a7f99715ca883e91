import ./sound { Sound }

test "a recording is named after its file" {
  (path, name) = each(
    ("takes/Big Dog - 2.wav", "big_dog_2"),
    ("moo", "moo"),
    ("../v1.2/Moo", "moo"),
    ("a.b.WAV", "a_b"),
    ("dog.", "dog"),
    ("(a)__b!.wav", "_a_b_"),
    ("Käse é.wav", "k_se_"),
    ("takes/", "takes"),
    ("takes/.wav", "_wav"),
    ("/dev/fd/63", "63"),
  )
  expect name_of(path) == name
}

test "any name is fit for C" (path: Text) {
  name = name_of(path)
  expect name.bytes.all(byte => byte is 'a'..='z' | '0'..='9' | '_')
  expect not name.contains("__") and name.is_empty() == path.is_empty()
}

test "the first repeat is the first name that has been seen before" {
  expect first_repeat(["a", "b", "b", "a"]) == "b"
  expect first_repeat(["a", "b", "ab"]) is none
}

fn tone_part(name: Str, size: Size, rate: Int) -> Part {
  samples = List.filled_by(size, at => (F32(at) / 2.0).cos())
  Part { name, recording: :decoded(Sound { rate, samples }) }
}

test "a pack's real pulses fit, and wouldn't at the next rate" {
  parts = [tone_part("low", 9, 8000), tone_part("high", 50, 44_100)]
  limits = Limits { fit: each(32, 47, 60), top_rate: 384_000, clock: none }
  pack = build(parts, limits, 50) else panic("they fit")
  expect pack.sounds.map(packed => packed.name) == ["low", "high"]
  expect pack.bytes() <= limits.fit

  roomy = Limits { fit: flash.max_fit, top_rate: pack.rate + 1, clock: none }
  expect (build(parts, roomy, 50) else panic("they fit")).bytes() > limits.fit
  expect build(parts, Limits { ..limits, fit: 31 }, 50) is none
}
