// The toy on the page, and all that changes it.
import ./patterns { Pattern }
import ./toy { Toy }

const beats_per_second: F32 = 15

pub var toy = Toy(:pumps)

pub fn advance(seconds: F32) { @toy.advance(seconds, seconds * beats_per_second) }

pub fn set_out(pattern: Pattern) { @toy = Toy(pattern, Random.below(1_000_000)) }
