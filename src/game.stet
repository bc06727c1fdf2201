// One sitting: the player's lines go in, and the lines to print come out.
part proofs/no_peeking

import random
import ./answers
import ./commands
import ./computer
import ./contest { Contest }
import ./deals
import ./duel { Duel, Move, Side }
import ./reserves { Muscle, Reserves }
import ./rules
import ./screen { Objection }
import ./view { View }

pub type Game { contest: Contest, has_quit: Bool = false }
  // A new contest could bring a new generator, chosen by peeking.
  claim every method { Contest.new never called }

pub fn Game.new(seed: u32, effort: Int = computer.full_effort) -> Game {
  // The computer gets a generator of its own, and never the one that dealt the reserves.
  claim result.contest.effort == effort and identical(result.contest.rng, random.stream(seed, 1))
  claim result.contest.duel.history.is_empty() and not result.is_over()

  var dealer = random.stream(seed, 0)
  opener: Side = if dealer.below(2) == 0 { :player } else { :computer }
  duel = Duel(deals.draw(edit dealer), deals.draw(edit dealer), opener)
  Game { contest: Contest(duel, effort, random.stream(seed, 1)) }
}

pub fn Game.is_over(self) -> Bool { @has_quit or @contest.duel.floor.stage is :finished }

// Whether the player has something to decide, at a rest or on their own turn.
pub spec fn Game.awaits_player(self) -> Bool {
  duel = @contest.duel
  not @is_over()
    and (duel.floor.stage is :resting
      or (duel.floor.turn is :player and rules.has_a_dance(duel.floor, duel.player.left)))
}

// Whether this is the only move that the player has.
spec fn is_forced(move: Move, duel: Duel) -> Bool {
  move is :yield and not rules.has_a_dance(duel.floor, duel.player.left)
}

// The text ends with the closing table, made from this duel's dancers.
spec fn ends_with_reveal(text: Str, duel: Duel) -> Bool {
  any screen.reveal_all(player, rival) returned closing {
    player == duel.player and rival == duel.computer and text.ends_with(closing)
  }
}

pub fn Game.begin(edit self) -> Text {
  claim before Duel.play(now, move) { now.floor.turn is :computer or is_forced(move, now) }
  claim Duel.rest never called
  claim @has_quit == old @has_quit
  claim @is_over() or @awaits_player()
  claim if @is_over() { screen.reveal_all called } else { screen.reveal_all never called }
  claim if @is_over() { ends_with_reveal(result, @contest.duel) }

  var lines: List<Text> = [screen.welcome(), screen.round_heading(@contest.duel.floor)]
  @advance(edit lines)
  lines.join("\n")
}

pub fn Game.respond(edit self, line: Str) -> Text {
  // On the computer's turn, a line would move for it, and a refusal would name its reserves.
  require not @is_over()
  require @contest.duel.floor.turn is :player or @contest.duel.floor.stage is :resting
  proved require @awaits_player()

  spec was = old @contest.duel

  claim @is_over() or @awaits_player()
  claim if @is_over() { screen.reveal_all called } else { screen.reveal_all never called }
  claim if @is_over() { ends_with_reveal(result, @contest.duel) }

  // No move is made for the player but the one typed, or a yield when nothing else is left.
  claim before Duel.play(now, move) {
    now.floor.turn is :computer
      or is_forced(move, now)
      or (now.history.size == was.history.size
        and commands.parse(line, was.floor.sequence) returns :move(typed)
        and typed == move)
  }

  // No rest passes without the player's being asked.
  claim before Duel.rest(now, tended, _) {
    now.history.size == was.history.size
      and commands.parse(line, was.floor.sequence) returns :tend(typed)
      and typed == tended
  }

  // A move that's allowed is made, and at a rest the muscle that's named is tended. Any other line
  // changes nothing in the duel.
  claim if commands.parse(line, was.floor.sequence) returns :move(move)
      and rules.allows(move, was.floor, was.player.left) {
    @contest.duel.history.get(was.history.size) is some(played) and played.move == move
  } else if was.floor.stage is :resting
      and commands.parse(line, was.floor.sequence) returns :tend(muscle) {
    @contest.duel.player.secret.tended == was.player.secret.tended + [muscle]
  } else {
    identical(@contest, old @contest)
  }

  // A recap is made from this duel's own records, and changes nothing at all.
  claim before screen.recap(history, player, rivals_shown) {
    history == was.history and player == was.player and rivals_shown == was.computer.shown
  }

  claim if commands.parse(line, was.floor.sequence) returns :recap { identical(self, old self) }

  // The game only ends when the duel is won, or the player quits.
  claim @is_over()
    == (@contest.duel.floor.stage is :finished
      or commands.parse(line, was.floor.sequence) returns :quit)

  var lines = List<Text>()
  @obey(line, edit lines) catch objection {
    return screen.refusal(objection, @contest.duel.floor.stage)
  }

  @advance(edit lines)
  lines.join("\n")
}

// Does what the line asks and tells of it, or fails with an Objection.
fn Game.obey(edit self, line: Str, edit lines: List<Text>) {
  proved require @contest.duel.floor.turn is :player or @contest.duel.floor.stage is :resting

  is_resting = @contest.duel.floor.stage is :resting
  command = commands.parse(line, @contest.duel.floor.sequence) catch e {
    fail Objection.mistyped(e)
  }

  match command {
    :move(_) if is_resting => fail Objection.refused_move(:wrong_stage)
    :move(move) => {
      @contest.move_player(move) catch e { fail Objection.refused_move(e) }
      lines.push(screen.narrate(@contest.duel.history[@contest.duel.history.size - 1]))
    }
    :tend(_) if not is_resting => fail Objection.tend_in_a_round
    :tend(muscle) => {
      lines.push(screen.narrate_rest(muscle, View(@contest.duel, :player)))
      @contest.rest(muscle)
    }
    :recap => {
      duel = @contest.duel
      lines.push(screen.recap(duel.history, duel.player, duel.computer.shown))
    }
    :list_steps => lines.push(screen.step_list())
    :help => lines.push(screen.help())
    :quit => @has_quit = true
  }
}

// Plays on, and then tells what happened and what comes next.
fn Game.advance(edit self, edit lines: List<Text>) {
  // Neither dancer is handed the other's view.
  claim before computer.take_turn(seen, _, _) { seen.side is :computer }
  claim before screen.prompt(seen) { seen.side is :player }
  claim @is_over() or @awaits_player()
  claim if @is_over() { screen.reveal_all called } else { screen.reveal_all never called }

  told = @contest.duel.history.size
  @play_on()
  lines.append(screen.narrate_untyped(@contest.duel.history[told..]))
  if @is_over() {
    lines.push(screen.outcome(@contest.duel.floor))
    lines.push(screen.reveal_all(@contest.duel.player, @contest.duel.computer))
  } else {
    lines.push(screen.prompt(View(@contest.duel, :player)))
  }
}

// Plays until the player has something to decide, or the game is over.
fn Game.play_on(edit self) {
  claim @is_over() or @awaits_player()
  claim (old @contest.duel.history).is_prefix_of(@contest.duel.history)
  claim if (old self).is_over() or (old self).awaits_player() { identical(self, old self) }

  while not @is_over() and @contest.duel.floor.stage is not :resting {
    invariant if (old self).is_over() or (old self).awaits_player() { identical(self, old self) }

    view = View(@contest.duel, @contest.duel.floor.turn)
    if view.side is :computer {
      @contest.take_computers_turn()
    } else if can_dance(view) {
      return
    } else {
      @contest.move_player(:yield) catch _ { panic("a dancer may always yield") }
    }
  }
}

fn can_dance(view: View) -> Bool {
  proved require view.floor.stage is :answering | :adding and view.left.covers(Reserves {})

  claim result == rules.has_a_dance(view.floor, view.left)

  if view.floor.stage is :answering {
    not answers.affordable(view.floor.sequence, view.left).is_empty()
  } else {
    not answers.additions(view.floor.sequence, view.left).is_empty()
  }
}
