test "a mix is the average of its sources, to the nearest gram" {
  expect Mix { coal: 100 }.intensity() == 820
  expect Mix { gas: 50, wind: 50 }.intensity() == 251

  // 820 + 980 + 690 + 192 + 190 + 360 + 360 + 440 is 4,032.
  everything = Mix {
    coal: 1,
    gas: 2,
    biomass: 3,
    solar: 4,
    geothermal: 5,
    hydro: 15,
    nuclear: 30,
    wind: 40,
  }

  expect everything.intensity() == 40
  expect Source.all.map(source => Int(everything.share(source))) == [1, 2, 3, 4, 5, 15, 30, 40]
}

test "each source has the IPCC's median" {
  expect Source.all.map(source => "{source.label} {source.intensity}").join(", ")
    == "Coal 820, Gas 490, Biomass 230, Solar 48, Geothermal 38, Hydro 24, Nuclear 12, Wind 11"
}

test "a site moves from one mix to the other in equal steps, and then stays there" {
  site = Site {
    name: "Valley",
    pue: 1.2,
    now: Supply { year: 2027, mix: Mix { coal: 100 } },
    later: Supply { year: 2030, mix: Mix { gas: 100 } },
  }

  by_year = List.filled_by(6, i => Int(site.intensity_in(2026 + i)))
  expect by_year == [820, 820, 710, 600, 490, 490]
}

test "a grid can get dirtier, and a year between the mixes is rounded to the nearest gram" {
  site = Site {
    name: "Ridge",
    pue: 1,
    now: Supply { year: 2027, mix: Mix { wind: 100 } },
    later: Supply { year: 2031, mix: Mix { hydro: 100 } },
  }

  // The steps are of 3.25 g.
  expect List.filled_by(5, i => Int(site.intensity_in(2027 + i))) == [11, 14, 18, 21, 24]
}
