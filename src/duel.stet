// The rules of a duel. The player's moves and the computer's all go through `Duel.play`.
import ./dancer { Dancer, TooTired }
import ./deals { Deal }
import ./rules
import ./steps { Danced, Step, least_difficulty }

pub const rounds_to_win = 2

pub type Side = player | computer

pub fn Side.other(self) -> Side {
  claim result != self

  if self is :player { :computer } else { :player }
}

// A turn is an answer and then an added step. A round opens with nothing to answer.
pub type Stage = answering | adding | finished

pub type Move = answer(List<Step>) | add(Step) | yield

pub type Refusal =
  | wrong_stage
  | wrong_length(asked: Int)
  | wrong_difficulty(asked: Step, given: Step)
  | too_easy(least: Int)
  | too_tired(TooTired)

// All that's in plain sight, apart from the steps that were danced.
pub data Floor {
  turn: Side,
  stage: Stage = :adding,
  sequence: List<Step> = [],
  round_winners: List<Side> = [],
}

pub fn Floor.rounds_won(self, side: Side) -> Int { @round_winners.count(winner => winner == side) }

pub type Duel {
  pub readonly player: Dancer,
  pub readonly computer: Dancer,
  pub readonly floor: Floor,
}
  // The duel is over just when somebody has won it, which takes three rounds at most.
  claim (@floor.stage is :finished)
    == (rules.has_won(@floor, :player) or rules.has_won(@floor, :computer))
  claim @floor.round_winners.size <= 3
  // Nobody is asked to answer nothing.
  claim if @floor.stage is :answering { not @floor.sequence.is_empty() }

pub fn Duel.new(player: Deal, computer: Deal, opener: Side) -> Duel {
  claim result.player.dealt == player and result.player.shown.is_empty()
  claim result.computer.dealt == computer and result.computer.shown.is_empty()
  claim result.floor == Floor { turn: opener, stage: :adding, sequence: [], round_winners: [] }

  Duel { player: Dancer.new(player), computer: Dancer.new(computer), floor: Floor { turn: opener } }
}

pub fn Duel.dancer(self, side: Side) -> read Dancer {
  claim if side is :computer { identical(result, @computer) } else { identical(result, @player) }

  if side is :player { @player } else { @computer }
}

// Pairs each step of an answer with the one that it answers.
pub fn as_danced(sequence: [Step], answer: [Step]) -> List<Danced> {
  require answer.size == sequence.size

  claim is_record_of(result, sequence, answer)

  List.filled_by(answer.size, at => answer[at].in_answer_to(sequence[at]))
}

// Every step that differs from the sequence is recorded as a substitute, and no other is.
spec fn is_record_of(danced: [Danced], sequence: [Step], answer: [Step]) -> Bool {
  danced.size == answer.size == sequence.size and every at in 0..answer.size {
    danced[at].step == answer[at]
      and if answer[at] == sequence[at] {
        danced[at].role is :matching
      } else {
        danced[at].role == :replacing(sequence[at])
      }
  }
}

// Makes a move for the dancer whose turn it is.
pub fn Duel.play(edit self, move: Move) {
  spec mover = old @floor.turn
  spec asked = old @floor.sequence
  spec earlier = (old self).dancer(mover).shown

  // A move is accepted just when it's legal and the mover can pay for it.
  claim succeeds == rules.allows(move, old @floor, (old self).dancer(mover).left)
  claim if succeeds { rules.leads_to(move, old @floor, @floor) }
  claim never panics
  claim terminates

  claim if fails { identical(self, old self) }
  claim identical(@dancer(mover.other()), (old self).dancer(mover.other()))
  claim @player.dealt == old @player.dealt and @computer.dealt == old @computer.dealt

  // A dancer is charged for the steps of the move, and for no others.
  claim if succeeds {
    shown = @dancer(mover).shown
    match move {
      :answer(answer) => shown.size >= earlier.size
        and shown[..earlier.size] == earlier
        and is_record_of(shown[earlier.size..], asked, answer)
      :add(step) => shown == earlier + [Danced { step, role: :added }]
      :yield => shown == earlier
    }
  }

  // Nobody gets through a sequence with easier steps.
  claim if succeeds and move is :answer(answer) {
    answer.size == asked.size
      and every at in 0..asked.size { answer[at].difficulty == asked[at].difficulty }
  }

  // Nobody is ever stuck.
  claim if move is :yield and (old @floor.stage) is not :finished { succeeds }

  match (@floor.stage, move) {
    (:answering, :answer(answer)) => @answer(answer)
    (:adding, :add(step)) => @add(step)
    (:answering | :adding, :yield) => @yield_round()
    else => fail Refusal.wrong_stage
  }
}

fn Duel.answer(edit self, answer: [Step]) {
  proved require @floor.stage is :answering

  sequence = @floor.sequence
  if answer.size != sequence.size { fail Refusal.wrong_length(sequence.size) }
  for at, given in answer {
    if not given.answers(sequence[at]) { fail Refusal.wrong_difficulty(sequence[at], given) }
  }

  @perform(as_danced(sequence, answer))
  @floor.sequence = answer
  @floor.stage = :adding
}

fn Duel.add(edit self, step: Step) {
  proved require @floor.stage is :adding

  if not step.can_follow(@floor.sequence) {
    fail Refusal.too_easy(least_difficulty(@floor.sequence.size))
  }

  @perform([Danced { step, role: :added }])
  @floor.sequence.push(step)
  @floor.stage = :answering
  @floor.turn = @floor.turn.other()
}

fn Duel.perform(edit self, steps: [Danced]) {
  edit dancer = if @floor.turn is :player { @player } else { @computer }
  dancer.perform(steps) catch e { fail Refusal.too_tired(e) }
}

// The dancer who yields keeps the turn, and so opens the next round.
fn Duel.yield_round(edit self) {
  proved require @floor.stage is not :finished

  winner = @floor.turn.other()
  @floor.round_winners.push(winner)
  @floor.sequence.clear()
  @floor.stage = if @floor.rounds_won(winner) == rounds_to_win { :finished } else { :adding }
}
