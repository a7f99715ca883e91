const moo = Length { samples: 105_600, rate: 48_000 }
const meow = Length { samples: 52_800, rate: 48_000 }
const chirp = Length { samples: 47_040, rate: 48_000 }

fn limits_of(fit: Fit, clock: ClockRate? = none, top_rate: PulseRate = 384_000) -> Limits {
  Limits { fit, top_rate, clock }
}

test "the rate is the highest that fits and divides the clock" {
  expect limits_of(max_fit).best_rate([moo, meow, chirp]) == 384_000
  expect limits_of(65_536).best_rate([chirp, meow]) == 252_048
  expect limits_of(100_000, 16_000_000).best_rate([moo, chirp]) == 250_000
  expect limits_of(99_380, 16_000_000).best_rate([moo, chirp]) == 250_000
  expect limits_of(99_379, 16_000_000).best_rate([moo, chirp]) == 200_000
  expect limits_of(max_fit, 1_000_000_000, 1_000_000).best_rate([moo]) == 1_000_000
}

test "nothing fits in less than the lowest rate needs" {
  expect bytes_needed([moo, meow, chirp], 100_000) == 53_504
  expect limits_of(53_504).best_rate([moo, meow, chirp]) == 100_000
  expect limits_of(53_503).best_rate([moo, meow, chirp]) is none
  expect limits_of(53_504, 100_003).best_rate([moo, meow, chirp]) is none
}

test "each sound is padded by itself" {
  click = Length { samples: 1, rate: 1_000_000 }
  expect limits_of(12).best_rate([click, click, click]) == 384_000
  expect limits_of(11).best_rate([click, click, click]) is none
}

test "a clock may allow one rate, or none" {
  expect limits_of(4).lowest_rate() == 100_000
  expect limits_of(4, 100_003, 100_003).lowest_rate() == 100_003
  expect limits_of(4, 100_003, 100_002).lowest_rate() is none
  expect limits_of(4, 999_999_937, 1_000_000).lowest_rate() is none
}
