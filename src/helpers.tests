// Shorthand that several files of tests share.
import ./reserves { Reserves }

pub fn amounts(legs: Int, back: Int, hands: Int) -> Reserves { Reserves { legs, back, hands } }
