// `collision_percent` takes every error to be as likely as any other, and a narrower spread would
// make predictions better than they say they are. Each pair should come up about 100 times.
test "noise is spread evenly over every offset error and drift error, in every pairing" {
  var rng = random.new(1), counts = Map<(Int, Int), Int>()
  for _ in 0..51 * 17 * 100 {
    noise = draw_noise(edit rng)
    counts.increment((noise.offset_m, noise.drift_m_per_hour))
  }

  for offset_m in -25..=25 {
    for drift_m_per_hour in -8..=8 {
      expect counts.get((offset_m, drift_m_per_hour)) is some(count) and 50 <= count <= 150
    }
  }
}
