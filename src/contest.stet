// A duel with the computer dancing in it. Only this module can move for the computer, or change
// what it carries from one turn to the next.
import random
import ./computer
import ./duel { Duel, Floor, Move }
import ./reserves { Muscle }
import ./suspicion { Suspicion }
import ./view { View }

pub type Contest { pub readonly duel: Duel, pub readonly effort: Int, pub readonly rng: random.Rng }
  claim is_between_computers_turns(@duel.floor)
  claim every method { @effort == old @effort }
  claim every method { (old @duel.history).is_prefix_of(@duel.history) }
  // The computer makes just the moves, and tends just the muscles, that it decides on from its own
  // view. Nothing else chooses for it, or touches its generator.
  claim every method {
    earlier = old @duel.history.size
    if (old @duel.floor.stage) is :resting {
      if decide_rest(View(old @duel, :computer), old @effort, old @rng) returns decision {
        identical(@rng, decision.rng)
          and @duel.history.size == earlier
          and @duel.computer.has_rested(old @duel.computer, decision.tended)
      }
    } else if (old @duel.floor.turn) is :computer {
      if decide(View(old @duel, :computer), old @effort, old @rng) returns decision {
        identical(@rng, decision.rng)
          and @duel.history.size == earlier + decision.moves.size
          and every at, move in decision.moves { @duel.history[earlier + at].move == move }
      }
    } else {
      identical(@rng, old @rng) and @duel.history.size <= earlier + 1
    }
  }

// The computer never stops between its answer and its new step.
pub spec fn is_between_computers_turns(floor: Floor) -> Bool {
  floor.turn is :player or floor.stage is not :adding or floor.sequence.is_empty()
}

pub fn Contest.new(take duel: Duel, effort: Int, take rng: random.Rng) -> Contest {
  proved require is_between_computers_turns(duel.floor)

  Contest { duel, effort, rng }
}

pub fn Contest.move_player(edit self, move: Move) {
  proved require @duel.floor.turn is :player and @duel.floor.stage is not :resting

  @duel.play(move)
}

pub fn Contest.take_computers_turn(edit self) {
  proved require @duel.floor.turn is :computer and @duel.floor.stage is :answering | :adding

  // So the type's claim about this decision applies to every turn.
  claim decide(View(old @duel, :computer), old @effort, old @rng) returns _

  decision = decide(View(@duel, :computer), @effort, @rng)
  @rng = decision.rng
  play_turn(edit @duel, decision.moves) catch _ { panic("the computer only chooses legal moves") }
}

pub fn Contest.rest(edit self, player_tends: Muscle) {
  proved require @duel.floor.stage is :resting

  // So the type's claim about this decision applies to every rest.
  claim decide_rest(View(old @duel, :computer), old @effort, old @rng) returns _
  claim @duel.player.has_rested(old @duel.player, player_tends)

  // Whatever the player tends, the computer weighs their steps as the rest leaves them, and their
  // true secret. Those two decide the player's reserves.
  claim if @effort > 0 { Suspicion.new called and Suspicion.draw called }
  claim every Suspicion.new(shown) returned weighed {
    shown == @duel.player.shown and weighed.secrets.has(@duel.player.secret)
  }

  decision = decide_rest(View(@duel, :computer), @effort, @rng)
  @rng = decision.rng
  @duel.rest(player_tends, decision.tended)
}

fn play_turn(edit duel: Duel, moves: [Move]) {
  proved require duel.floor.turn is :computer and duel.floor.stage is :answering | :adding
  proved require is_between_computers_turns(duel.floor)
  proved require computer.is_legal_turn(moves, duel.floor.sequence, duel.computer.left)

  spec earlier = old duel.history

  claim succeeds
  claim before Duel.play(now, _) { now.floor.turn is :computer }
  claim is_between_computers_turns(duel.floor)
  claim earlier.is_prefix_of(duel.history) and duel.history.size == earlier.size + moves.size
  claim every at, move in moves { duel.history[earlier.size + at].move == move }

  // A turn is one move, or an answer and then a step.
  duel.play(moves[0])
  if moves is [_, added] { duel.play(added) }
}

// The moves of a turn, and the generator as choosing them left it.
data Decision { moves: List<Move>, rng: random.Rng }

fn decide(view: View, effort: Int, take rng: random.Rng) -> Decision {
  claim computer.is_legal_turn(result.moves, view.floor.sequence, view.left)

  moves = computer.take_turn(view, effort, edit rng)
  Decision { moves, rng }
}

// The muscle to tend, and the generator as choosing it left it.
data RestDecision { tended: Muscle, rng: random.Rng }

fn decide_rest(view: View, effort: Int, take rng: random.Rng) -> RestDecision {
  tended = computer.muscle_to_tend(view, effort, edit rng)
  RestDecision { tended, rng }
}
