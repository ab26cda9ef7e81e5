// Finds a call's price from its destination and the time of day.
import json { Json }
import time { TimeOfDay }
import ./names { Number }
import ./pricing { PerMinute, Price, StepSeconds }

// A band lasts until the next one begins, and the day's last runs on past midnight.
pub data Band { from: TimeOfDay, per_minute: PerMinute }

type Bands = List<Band> where is_a_day(it), "must have at least one band, in order of time"

fn is_a_day(bands: [Band]) -> Bool {
  not bands.is_empty() and every i in 1..bands.size {
    bands[i - 1].from.ms_since_midnight() < bands[i].from.ms_since_midnight()
  }
}

pub data Tariff is Json { prefix: Number, first_step: StepSeconds, step: StepSeconds, rates: Bands }

// The longest prefix wins.
pub fn tariff_for(tariffs: [Tariff], number: Str) -> Tariff? {
  claim if result is some(chosen) { tariffs.has(chosen) and number.starts_with(chosen.prefix) }
  claim every tariff in tariffs {
    if number.starts_with(tariff.prefix) {
      result is some(chosen) and chosen.prefix.size >= tariff.prefix.size
    }
  }

  tariffs.filter(tariff => number.starts_with(tariff.prefix)).max_by(tariff => tariff.prefix.size)
}

pub fn Tariff.price_at(self, local_time: TimeOfDay) -> Price {
  begun = @rates.count(band => band.from.ms_since_midnight() <= local_time.ms_since_midnight())
  band = if begun == 0 { @rates[@rates.size - 1] } else { @rates[begun - 1] }
  Price { per_minute: band.per_minute, first_step: @first_step, step: @step }
}
