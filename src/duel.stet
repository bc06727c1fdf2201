// The rules of a duel. The player's moves and the computer's all go through `Duel.play`, and their
// rests through `Duel.rest`.
import ./dancer { Dancer, TooTired }
import ./deals { Deal }
import ./reserves { Muscle, Reserves }
import ./rounds { Rounds }
import ./rules
import ./secrets { Secret }
import ./steps { Danced, Step, cost_of, least_difficulty, amount_after_paying }

pub const rounds_to_win = 2

pub type Side = player | computer

pub fn Side.other(self) -> Side {
  claim result != self

  if self is :player { :computer } else { :player }
}

// A turn is an answer and then an added step. A round opens with nothing to answer.
pub type Stage = answering | adding | resting | finished

pub type Move = answer(List<Step>) | add(Step) | yield

pub type Refusal =
  | wrong_stage
  | wrong_length(asked: Int)
  | wrong_difficulty(asked: Step, given: Step)
  | too_easy(least: Int)
  | too_tired(TooTired)

// All that's in plain sight, apart from the steps that were danced.
pub data Floor {
  turn: Side,
  stage: Stage = :adding,
  sequence: List<Step> = [],
  round_winners: List<Side> = [],
}

pub fn Floor.rounds_won(self, side: Side) -> Int { @round_winners.count(winner => winner == side) }

// One move as the audience saw it, with the floor before and after.
pub data Played { move: Move, was: Floor, now: Floor }

// The round that the move was made in, counting from 0.
pub fn Played.round(self) -> Size { @was.round_winners.size }

pub type Duel {
  pub readonly player: Dancer,
  pub readonly computer: Dancer,
  pub readonly floor: Floor,
  pub readonly history: List<Played> = [],
}
  // The duel is over just when somebody has won it, which takes three rounds at most.
  claim (@floor.stage is :finished)
    == (rules.has_won(@floor, :player) or rules.has_won(@floor, :computer))
  claim @floor.round_winners.size <= 3
  // Nobody is asked to answer nothing.
  claim if @floor.stage is :answering { not @floor.sequence.is_empty() }
  // Each dancer has had just one rest between each two rounds.
  claim @player.shown.rest_count() == rules.rounds_begun(@floor) - 1
  claim @computer.shown.rest_count() == rules.rounds_begun(@floor) - 1
  claim if @floor.stage is :resting { @floor.sequence.is_empty() }
  // Every move spends a step or a round, so a duel can't go on forever.
  claim @history.size
    <= @player.shown.step_count() + @computer.shown.step_count() + @floor.round_winners.size

pub fn Duel.new(player: Deal, computer: Deal, opener: Side) -> Duel {
  claim result.player.secret == Secret { dealt: player } and result.player.shown == Rounds {}
  claim result.computer.secret == Secret { dealt: computer } and result.computer.shown == Rounds {}
  claim result.floor == Floor { turn: opener, stage: :adding, sequence: [], round_winners: [] }
  claim result.history.is_empty()

  Duel { player: Dancer.new(player), computer: Dancer.new(computer), floor: Floor { turn: opener } }
}

pub fn Duel.dancer(self, side: Side) -> read Dancer {
  claim if side is :computer { identical(result, @computer) } else { identical(result, @player) }

  if side is :player { @player } else { @computer }
}

// Pairs each step of an answer with the one that it answers.
pub fn as_danced(sequence: [Step], answer: [Step]) -> List<Danced> {
  require answer.size == sequence.size

  claim is_record_of(result, sequence, answer)
  claim result == rules.answer_steps(sequence, answer)

  List.filled_by(answer.size, at => answer[at].in_answer_to(sequence[at]))
}

// Every step that differs from the sequence is recorded as a substitute, and no other is.
spec fn is_record_of(danced: [Danced], sequence: [Step], answer: [Step]) -> Bool {
  danced.size == answer.size == sequence.size and every at in 0..answer.size {
    danced[at].step == answer[at]
      and if answer[at] == sequence[at] {
        danced[at].role is :matching
      } else {
        danced[at].role == :replacing(sequence[at])
      }
  }
}

// Makes a move for the dancer whose turn it is.
pub fn Duel.play(edit self, move: Move) {
  spec mover = old @floor.turn
  spec asked = old @floor.sequence
  spec earlier = (old self).dancer(mover).shown.current

  // A move is accepted just when it's legal and the mover can pay for it.
  claim succeeds == rules.allows(move, old @floor, (old self).dancer(mover).left)
  claim if succeeds { rules.leads_to(move, old @floor, @floor) }
  claim if succeeds {
    @history == old @history + [Played { move, was: old @floor, now: @floor }]
  }

  // The history puts a move in the round that it's charged to.
  claim if succeeds {
    @history[@history.size - 1].round() == @dancer(mover).shown.current_round()
  }

  claim never panics
  claim terminates

  claim if fails { identical(self, old self) }
  claim identical(@dancer(mover.other()), (old self).dancer(mover.other()))
  claim @player.secret == old @player.secret and @computer.secret == old @computer.secret
  claim @dancer(mover).shown.earlier == (old self).dancer(mover).shown.earlier

  // A dancer is charged for the steps of the move, and for no others.
  claim if succeeds {
    shown = @dancer(mover).shown.current
    match move {
      :answer(answer) => shown.size >= earlier.size
        and shown[..earlier.size] == earlier
        and is_record_of(shown[earlier.size..], asked, answer)
      :add(step) => shown == earlier + [Danced { step, role: :added }]
      :yield => shown == earlier
    }
  }

  // The mover's reserves go down by the listed cost of those steps.
  claim if succeeds {
    had = (old self).dancer(mover).left
    has = @dancer(mover).left
    steps = rules.steps_of(move, asked)
    has.legs == amount_after_paying(had, steps, :legs)
      and has.back == amount_after_paying(had, steps, :back)
      and has.hands == amount_after_paying(had, steps, :hands)
  }

  // Nobody gets through a sequence with easier steps.
  claim if succeeds and move is :answer(answer) {
    answer.size == asked.size
      and every at in 0..asked.size { answer[at].difficulty == asked[at].difficulty }
  }

  // The reason for a refusal owes nothing to the other dancer's reserves.
  claim if fails reason {
    refusal(move, old @floor, (old self).dancer(mover).left) == reason
  }

  // Nobody is ever stuck in a round.
  claim if move is :yield and (old @floor.stage) is :answering | :adding { succeeds }

  if refusal(move, @floor, @dancer(@floor.turn).left) is some(reason) { fail reason }
  was = @floor
  match move {
    :answer(answer) => @answer(answer)
    :add(step) => @add(step)
    :yield => @yield_round()
  }

  @history.push(Played { move, was, now: @floor })
}

// Both dancers rest at once, and the next round begins. The history is public, so it leaves this
// out.
pub fn Duel.rest(edit self, player_tends: Muscle, computer_tends: Muscle) {
  proved require @floor.stage is :resting

  claim @player.has_rested(old @player, player_tends)
  claim @computer.has_rested(old @computer, computer_tends)
  claim @floor == Floor { ..old @floor, stage: :adding } and @history == old @history

  @player.rest(player_tends)
  @computer.rest(computer_tends)
  @floor.stage = :adding
}

// Why a dancer who has this much left can't make a move, or none if they can.
pub fn refusal(move: Move, floor: Floor, left: Reserves) -> Refusal? {
  claim (result is none) == rules.allows(move, floor, left)

  sequence = floor.sequence
  match (floor.stage, move) {
    (:answering, :answer(answer)) => {
      if answer.size != sequence.size { return :wrong_length(sequence.size) }
      for at, given in answer {
        if not given.answers(sequence[at]) { return :wrong_difficulty(sequence[at], given) }
      }

      shortfall(as_danced(sequence, answer), left)
    }
    (:adding, :add(step)) if not step.can_follow(sequence) =>
      :too_easy(least_difficulty(sequence.size))
    (:adding, :add(step)) => shortfall([Danced { step, role: :added }], left)
    (:answering | :adding, :yield) => none
    else => :wrong_stage
  }
}

fn shortfall(steps: [Danced], left: Reserves) -> Refusal? {
  cost = cost_of(steps)
  if left.covers(cost) { none } else { :too_tired(TooTired { cost, left }) }
}

fn Duel.answer(edit self, answer: [Step]) {
  proved require @floor.stage is :answering

  @perform(as_danced(@floor.sequence, answer))
  @floor.sequence = answer
  @floor.stage = :adding
}

fn Duel.add(edit self, step: Step) {
  proved require @floor.stage is :adding

  @perform([Danced { step, role: :added }])
  @floor.sequence.push(step)
  @floor.stage = :answering
  @floor.turn = @floor.turn.other()
}

fn Duel.perform(edit self, steps: [Danced]) {
  edit dancer = if @floor.turn is :player { @player } else { @computer }
  dancer.perform(steps) catch _ { panic("a move that can't be paid for is refused") }
}

// The dancer who yields keeps the turn, and so opens the next round.
fn Duel.yield_round(edit self) {
  proved require @floor.stage is :answering | :adding

  winner = @floor.turn.other()
  @floor.round_winners.push(winner)
  @floor.sequence.clear()
  @floor.stage = if @floor.rounds_won(winner) == rounds_to_win { :finished } else { :resting }
}
