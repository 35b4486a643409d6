// The chart's scale. It goes by square roots, since on an even scale everything below the one
// percent line would be a sliver.
import ./amount { one_percent, whole }

pub const ticks: List<Int> = [0, 1, 10, 25, 50, 100].map(figure => figure * one_percent)

// How far along the scale an amount is, from 0 to 100.
pub fn position(amount: Int) -> F64 { ((F64(amount) / F64(whole)).sqrt() * 1000.0).round() / 10.0 }

expect ticks.map(position) == [0.0, 10.0, 31.6, 50.0, 70.7, 100.0]
