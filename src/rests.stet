// What a rest between two rounds gives back.
import ./reserves { Muscle, Reserves }
import ./rules

pub const tended_gain = 16
pub const other_gain = 4
pub const most = 45

// What a dancer who has this much left really gains, since any excess is lost.
pub fn gain(left: Reserves, tended: Muscle) -> Reserves {
  claim every muscle: Muscle {
    left.in_muscle(muscle) + result.in_muscle(muscle)
      == rules.after_rest(left.in_muscle(muscle), muscle == tended)
  }

  Reserves {
    legs: gain_in_muscle(left.legs, tended is :legs),
    back: gain_in_muscle(left.back, tended is :back),
    hands: gain_in_muscle(left.hands, tended is :hands),
  }
}

fn gain_in_muscle(left: Int, is_tended: Bool) -> Int {
  min(if is_tended { tended_gain } else { other_gain }, most - left)
}

pub fn rested(left: Reserves, tended: Muscle) -> Reserves { left.plus(gain(left, tended)) }
