// One dancer's reserves. Only this module can change them.
import ./deals { Deal }
import ./reserves { Muscle, Reserves }
import ./rests
import ./rounds { Rounds }
import ./rules
import ./secrets { Secret }
import ./steps { Danced, Step, cost_of, listed_total }

pub type Dancer {
  pub readonly secret: Secret,
  pub readonly left: Reserves,
  pub readonly shown: Rounds,
}
  claim 0 <= @left.legs <= 45 and 0 <= @left.back <= 45 and 0 <= @left.hands <= 45
  // In no round has anybody danced a step that they lacked the reserves for.
  claim @secret.explains(@shown)
  // Each step has cost exactly its listed amounts, and only the rests have given any back.
  claim @left.legs == @secret.amount_left(@shown, :legs)
  claim @left.back == @secret.amount_left(@shown, :back)
  claim @left.hands == @secret.amount_left(@shown, :hands)

pub fn Dancer.new(dealt: Deal) -> Dancer {
  Dancer { secret: Secret { dealt }, left: dealt, shown: Rounds {} }
}

pub data TooTired { cost: Reserves, left: Reserves }

// Dances all of the steps, or none of them.
pub fn Dancer.perform(edit self, steps: [Danced]) {
  claim succeeds
    == every muscle: Muscle { listed_total(steps, muscle) <= (old @left).in_muscle(muscle) }
  claim if succeeds {
    @shown.current == old @shown.current + steps
  } else {
    identical(self, old self)
  }

  claim @secret == old @secret and @shown.earlier == old @shown.earlier

  // Dancing never gives strength back.
  claim (old @left).covers(@left)

  cost = cost_of(steps)
  if not @left.covers(cost) { fail TooTired { cost, left: @left } }
  @left = @left.minus(cost)
  @shown.current.extend(steps)
}

// Whether this is the dancer `was`, after one rest.
pub spec fn Dancer.has_rested(self, was: Dancer, tended: Muscle) -> Bool {
  @secret.dealt == was.secret.dealt
    and @secret.tended == was.secret.tended + [tended]
    and @shown.earlier == was.shown.earlier + [was.shown.current]
    and @shown.current.is_empty()
    and every muscle: Muscle {
      @left.in_muscle(muscle) == rules.after_rest(was.left.in_muscle(muscle), muscle == tended)
    }
}

pub fn Dancer.rest(edit self, tended: Muscle) {
  claim @has_rested(old self, tended)

  // A rest never takes strength away, and leaves enough to open with any step.
  claim @left.covers(old @left)
  claim every step: Step { @left.covers(step.cost()) }

  @secret.tended.push(tended)
  @left = rests.rested(@left, tended)
  @shown = @shown.after_rest()
  proof secrets.rest_is_explained(old @secret, @secret, old @shown, @shown)
}

// The dancer as they were at the end of an earlier round, before its rest.
pub fn Dancer.at_end_of(self, round: Size) -> Dancer {
  require round < @shown.current_round()

  claim result.secret.dealt == @secret.dealt and result.secret.tended == @secret.tended[..round]
  claim result.shown.earlier == @shown.earlier[..round]
  claim result.shown.current == @shown.earlier[round]

  secret = Secret { dealt: @secret.dealt, tended: @secret.tended[..round] }
  shown = Rounds { earlier: @shown.earlier[..round], current: @shown.earlier[round] }
  left = secret.reserves_left(shown) else panic("the dancer paid for every round")
  Dancer { secret, left, shown }
}

// The muscle that had least when the current round began.
pub fn Dancer.weak_spot(self) -> Muscle { @secret.weak_spot_after(@shown.earlier) }
