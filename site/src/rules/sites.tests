import ./example { example_plan }

test "a mix is the average of its sources, exactly" {
  expect Mix { coal: 100 }.intensity() == 820
  expect Mix { gas: 50, wind: 50 }.intensity() == 250.5

  // 820 + 980 + 690 + 192 + 190 + 360 + 360 + 440 is 4,032.
  everything = Mix {
    coal: 1,
    gas: 2,
    biomass: 3,
    solar: 4,
    geothermal: 5,
    hydro: 15,
    nuclear: 30,
    wind: 40,
  }

  expect everything.intensity() == 40.32
  expect Source.all.map(source => Int(everything.share(source))) == [1, 2, 3, 4, 5, 15, 30, 40]
}

test "each source has the IPCC's median" {
  expect Source.all.map(source => "{source.label} {source.grams}").join(", ")
    == "Coal 820, Gas 490, Biomass 230, Solar 48, Geothermal 38, Hydro 24, Nuclear 12, Wind 11"
}

test "a site moves from one mix to the other in equal steps, and then stays there" {
  site = Site {
    name: "Valley",
    pue: 1.2,
    now: Supply { year: 2027, mix: Mix { coal: 100 } },
    later: Supply { year: 2030, mix: Mix { gas: 100 } },
  }

  by_year = List.filled_by(6, i => site.intensity_in(2026 + i))
  expect by_year == [820, 820, 710, 600, 490, 490]
}

test "a grid can get dirtier, and a year between the mixes is rounded to a hundredth, halves up" {
  site = Site {
    name: "Ridge",
    pue: 1,
    now: Supply { year: 2027, mix: Mix { wind: 100 } },
    later: Supply { year: 2035, mix: Mix { hydro: 100 } },
  }

  // The steps are of 1.625 g.
  expect List.filled_by(9, i => site.intensity_in(2027 + i))
    == [11, 12.63, 14.25, 15.88, 17.5, 19.13, 20.75, 22.38, 24]
}

test "on a grid that gets cleaner, a year goes to the nearest hundredth too, and a half still goes up" {
  // The steps are of 0.485 g, so 2028 is 24.255 and 2030 is 23.285.
  sweden = example_plan().sites["sweden"]
  expect [2027, 2028, 2030, 2035].map(year => sweden.intensity_in(year))
    == [24.74, 24.26, 23.29, 20.86]

  // The steps are of a third of a gram.
  thirds = Site {
    ..sweden,
    now: Supply { year: 2027, mix: Mix { nuclear: 100 } },
    later: Supply { year: 2030, mix: Mix { wind: 100 } },
  }

  expect [2028, 2029].map(year => thirds.intensity_in(year)) == [11.67, 11.33]
}
