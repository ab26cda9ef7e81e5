// What a call of a given length costs.

pub type Millis = Int where 0 <= it
pub type Cents = Int where 0 <= it

pub type Money = Decimal(2)  // Cents as people write them.
pub type Rate = Decimal(4)
pub type PerMinute = Rate where 0 <= it <= 100
pub type StepSeconds = Int where 1 <= it <= 3_600

// Talk is billed in whole steps, of which the first may have its own length, as in 60/60 or 30/6.
pub data Price { per_minute: PerMinute, first_step: StepSeconds, step: StepSeconds }

// The length of the steps that an answered call has begun. Answering begins the first.
pub fn Price.billed_seconds(self, talked: Millis) -> Int {
  claim result == seconds_begun(self, talked)

  // No step is billed before it begins, and none that has begun is left out.
  claim result >= @first_step and (result - @first_step) % @step == 0
  claim result * 1_000 >= talked
  claim result == @first_step or (result - @step) * 1_000 < talked

  after_first = talked - @first_step * 1_000
  if after_first <= 0 { return @first_step }
  @first_step + after_first.ceil_div(@step * 1_000) * @step
}

// A rate's unit is a hundredth of a cent for 60 seconds.
const rate_seconds_per_cent = 6_000

// The total is rounded up to a cent, once for the whole call and not for each step.
pub fn Price.cost(self, talked: Millis) -> Cents {
  claim result == exact_cost(self, talked)

  // Rounding never adds a whole cent.
  claim 0 <= result * 6_000 - seconds_begun(self, talked) * @per_minute.units < 6_000

  (@billed_seconds(talked) * @per_minute.units).ceil_div(rate_seconds_per_cent)
}

spec fn seconds_begun(price: Price, talked: Int) -> Int {
  later_steps = max(talked - price.first_step * 1_000, 0).ceil_div(price.step * 1_000)
  price.first_step + later_steps * price.step
}

pub spec fn exact_cost(price: Price, talked: Int) -> Int {
  (seconds_begun(price, talked) * price.per_minute.units).ceil_div(6_000)
}

// Hanging up sooner never costs more.
pub proof fn cost_never_falls(price: Price, shorter: Int, longer: Int) {
  require shorter <= longer
  claim 0 <= exact_cost(price, shorter) <= exact_cost(price, longer)
}

pub proof fn finishing_a_step_is_free(price: Price, talked: Int) {
  claim exact_cost(price, seconds_begun(price, talked) * 1_000) == exact_cost(price, talked)
}
