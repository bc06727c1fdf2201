// Amounts of strength in the three muscles. They measure both what a dancer has and what a step
// costs.

pub type Muscle = legs | back | hands

pub data Reserves { legs: Int = 0, back: Int = 0, hands: Int = 0 }

pub fn Reserves.of_muscle(muscle: Muscle, amount: Int) -> Reserves {
  match muscle {
    :legs => Reserves { legs: amount }
    :back => Reserves { back: amount }
    :hands => Reserves { hands: amount }
  }
}

pub fn Reserves.in_muscle(self, muscle: Muscle) -> Int {
  match muscle {
    :legs => @legs
    :back => @back
    :hands => @hands
  }
}

pub fn Reserves.total(self) -> Int { @legs + @back + @hands }

pub fn Reserves.plus(self, other: Reserves) -> Reserves {
  Reserves { legs: @legs + other.legs, back: @back + other.back, hands: @hands + other.hands }
}

pub fn Reserves.minus(self, other: Reserves) -> Reserves {
  Reserves { legs: @legs - other.legs, back: @back - other.back, hands: @hands - other.hands }
}

pub fn Reserves.covers(self, cost: Reserves) -> Bool {
  @legs >= cost.legs and @back >= cost.back and @hands >= cost.hands
}

pub fn Reserves.weakest(self) -> Muscle {
  claim every muscle: Muscle { @in_muscle(result) <= @in_muscle(muscle) }

  // Ties go to the legs, then the back, then the hands.
  claim result is :legs or @in_muscle(result) < @legs
  claim result is not :hands or @hands < @back

  if @legs <= min(@back, @hands) { :legs } else if @back <= @hands { :back } else { :hands }
}
