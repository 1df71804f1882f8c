import server/scenarios { wait }
import ./main { with_server }
import ./scenes { create_game, sign_up, start_duel }

// `collision_percent` takes every error to be as likely as any other, and a narrower spread would
// make predictions better than they say they are. Each pair should come up about 100 times.
test "noise is spread evenly over every offset error and drift error, in every pairing" {
  var rng = random.new(1), counts = Map<(Int, Int), Int>()
  for _ in 0..51 * 17 * 100 {
    noise = draw_noise(edit rng)
    counts.increment((noise.offset_m, noise.drift_m_per_hour))
  }

  for offset_m in -25..=25 {
    for drift_m_per_hour in -8..=8 {
      expect counts.get((offset_m, drift_m_per_hour)) is some(count) and 50 <= count <= 150
    }
  }
}

// The true miss here is 0, so noise that was missing or repeated would give the same number each
// time.
test "each sweep draws new noise, whether the hour is skipped to or comes by itself"
    with scenarios {
  with_server(() => {
    (ida, ann, _) = start_duel()
    is_skipped = each(true, false)
    var errors = Set<Int>()
    for sweep in 1..=7 {
      if is_skipped { ida.skip(6 * sweep) } else { wait(361m, jumps: 10) }
      seen = ann.get("warnings")
      expect seen.int_at("hour") == 6 * sweep and seen.body == ann.get("warnings").body
      errors.add(seen.int_at("warnings.0.predicted_miss_m"))
    }

    expect errors.size >= 4
  })
}

type Measured = on_placing | in_a_skip | by_the_clock

// Twenty games are set up alike, with a true miss of 0 at hour 48, so a prediction is all error.
test "every kind of fix is out in both position and drift, by an amount that can't be foreseen"
    with scenarios {
  with_server(() => {
    instructor = sign_up("ida")
    seats = List.filled_by(20, _ => create_game(instructor))
    for ida in seats {
      expect ida.place("a", none, "polar").status() == 201
      expect ida.place("b", none, "low").status() == 201
      expect ida.start().status() == 200
    }

    measured = each(Measured.all)
    match measured {
      :on_placing => {}
      :in_a_skip => for ida in seats { ida.skip(6) }
      :by_the_clock => wait(361m, jumps: 10)
    }

    hours_left = if measured is :on_placing { 48 } else { 42 }
    warned = seats.map(ida => ida.get("warnings"))
    expect warned.all(it => it.int_at("warnings.0.uncertainty_m") == 50 + 16 * hours_left)

    errors = warned.map(it => it.int_at("warnings.0.predicted_miss_m"))
    expect Set.of(errors).size >= 15
    expect errors.count(error => error > 100) >= 10  // Position alone gives at most 50 m.
    expect errors.count(error => error % hours_left != 0) >= 15  // Drift alone gives a multiple.
  })
}
