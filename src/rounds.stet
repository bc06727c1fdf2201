// The steps that one dancer has shown, round by round.
import ./steps { Danced }

// Each of the earlier rounds was followed by a rest. A round stays the current one until its rest
// has been had.
pub data Rounds { earlier: List<List<Danced>> = [], current: List<Danced> = [] }

pub fn Rounds.after_rest(take self) -> Rounds { Rounds { earlier: @earlier + [@current] } }

pub fn Rounds.rest_count(self) -> Size { @earlier.size }

// Rounds count from 0, and the current one follows the earlier ones.
pub fn Rounds.current_round(self) -> Size { @earlier.size }

pub spec fn Rounds.in_round(self, round: Int) -> [Danced] {
  if 0 <= round < @earlier.size { @earlier[round] } else { @current }
}

pub spec fn Rounds.step_count(self) -> Int { @earlier.sum(steps => steps.size) + @current.size }
