// Numbers with about 32 digits, each kept as the sum of two floats (double-double arithmetic).
//
// A zone's rate multiplies any error in where its edges are. With 16 digits, a precious zone that
// only borders on the polygon could seem to be worth more than all of it.

// `high` is the nearest float, and `low` is the rest.
pub data Wide { high: F64, low: F64 = 0.0 }

pub fn Wide.new(x: F64) -> Wide { Wide { high: x } }

fn exact_sum(a: F64, b: F64) -> Wide {
  high = a + b
  from_b = high - a
  Wide { high, low: (a - (high - from_b)) + (b - from_b) }
}

pub fn Wide.plus(self, other: Wide) -> Wide {
  sum = exact_sum(@high, other.high)
  exact_sum(sum.high, sum.low + (@low + other.low))
}

pub fn Wide.minus(self, other: Wide) -> Wide { @plus(Wide { high: -other.high, low: -other.low }) }

pub fn Wide.times(self, other: Wide) -> Wide {
  high = @high * other.high
  exact_sum(high, @high.mul_add(other.high, -high) + (@high * other.low + @low * other.high))
}

pub fn Wide.over(self, other: Wide) -> Wide {
  high = @high / other.high
  exact_sum(high, (other.high.mul_add(-high, @high) + (@low - high * other.low)) / other.high)
}

// Returns the number that's a fraction of the way from this one to the other.
pub fn Wide.mix(self, other: Wide, fraction: Wide) -> Wide {
  @plus(other.minus(self).times(fraction))
}

pub fn Wide.is_below(self, other: Wide) -> Bool {
  @high < other.high or (@high == other.high and @low < other.low)
}
