fn at(text: Str) -> TimeOfDay { TimeOfDay.parse(text) else panic("that's a time") }

fn tariff(prefix: Number) -> Tariff {
  rates = [
    Band { from: at("08:00"), per_minute: 0.30 },
    Band { from: at("20:00"), per_minute: 0.10 },
  ]
  Tariff { prefix, first_step: 30, step: 6, rates }
}

test "the longest prefix wins, wherever it's listed" {
  tariffs = [tariff("52"), tariff("52951"), tariff("529")]
  expect tariff_for(tariffs, "5295100")?.prefix == "52951"
  expect tariff_for(tariffs, "5295")?.prefix == "529"
  expect tariff_for(tariffs, "152") is none
}

test "a band begins on the dot, and the last runs past midnight" {
  times = ["00:00", "07:59:59.999", "08:00", "19:59:59.999", "20:00", "23:59:59.999"]
  rates = times.map(text => tariff("52").price_at(at(text)).per_minute.units)
  expect rates == [1_000, 1_000, 3_000, 3_000, 1_000, 1_000]
}
