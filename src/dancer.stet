// One dancer's reserves. Only this module can change them.
import ./deals { Deal }
import ./reserves { Muscle, Reserves }
import ./steps { Danced, cost_of, listed_total }

pub type Dancer {
  pub readonly dealt: Deal,
  pub readonly left: Reserves,
  pub readonly shown: List<Danced>,
}
  // Nobody has danced a step that they lacked the reserves for.
  claim @left.legs >= 0 and @left.back >= 0 and @left.hands >= 0
  // Each step has cost exactly its listed amounts, and nothing else has changed a reserve.
  claim @left.legs == @dealt.legs - listed_total(@shown, :legs)
  claim @left.back == @dealt.back - listed_total(@shown, :back)
  claim @left.hands == @dealt.hands - listed_total(@shown, :hands)

pub fn Dancer.new(dealt: Deal) -> Dancer { Dancer { dealt, left: dealt, shown: [] } }

pub data TooTired { cost: Reserves, left: Reserves }

// Dances all of the steps, or none of them.
pub fn Dancer.perform(edit self, steps: [Danced]) {
  claim succeeds
    == every muscle: Muscle { listed_total(steps, muscle) <= (old @left).in_muscle(muscle) }
  claim if succeeds { @shown == old @shown + steps } else { identical(self, old self) }
  claim @dealt == old @dealt

  // Dancing never gives strength back.
  claim (old @left).covers(@left)

  cost = cost_of(steps)
  if not @left.covers(cost) { fail TooTired { cost, left: @left } }
  @left = @left.minus(cost)
  @shown.extend(steps)
}
