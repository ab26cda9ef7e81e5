const by_the_minute: Price = Price { per_minute: 0.10, first_step: 60, step: 60 }
const thirty_six: Price = Price { per_minute: 0.20, first_step: 30, step: 6 }
const by_the_second: Price = Price { per_minute: 0.0125, first_step: 1, step: 1 }

test "a step is billed in full from its first millisecond" {
  expect [0, 1, 60_000, 60_001].map(ms => by_the_minute.billed_seconds(ms)) == [60, 60, 60, 120]
  expect [30_000, 30_001, 36_000, 36_001].map(ms => thirty_six.cost(ms)) == [10, 12, 12, 14]
}

test "the total is rounded up once" {
  expect [1_000, 48_000, 48_001, 3_600_000].map(ms => by_the_second.cost(ms)) == [1, 1, 2, 75]
}
