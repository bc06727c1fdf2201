// One sitting: the player's lines go in, and the lines to print come out.
part secrecy

import random
import ./answers
import ./commands
import ./computer
import ./deals
import ./duel { Duel, Side }
import ./screen
import ./view { View }

pub type Game { duel: Duel, rng: random.Rng, effort: Int, has_quit: Bool = false }

pub fn Game.new(seed: u32, effort: Int = computer.full_effort) -> Game {
  // The computer gets a generator of its own, and never the one that dealt the reserves.
  var dealer = random.stream(seed, 0)
  opener: Side = if dealer.below(2) == 0 { :player } else { :computer }
  duel = Duel(deals.draw(edit dealer), deals.draw(edit dealer), opener)
  Game { duel, rng: random.stream(seed, 1), effort }
}

pub fn Game.is_over(self) -> Bool { @has_quit or @duel.floor.stage is :finished }

pub fn Game.awaits_player(self) -> Bool { not @is_over() and @duel.floor.turn is :player }

pub fn Game.begin(edit self) -> Text {
  claim @is_over() or @awaits_player()
  claim if @is_over() { screen.reveal_reserves called } else { screen.reveal_reserves never called }

  var lines: List<Text> = [screen.welcome(), screen.round_heading(@duel.floor)]
  @advance(edit lines)
  lines.join("\n")
}

pub fn Game.respond(edit self, line: Str) -> Text {
  // On the computer's turn, a line would move for it, and a refusal would name its reserves.
  require @awaits_player()
  proved require @awaits_player()

  claim @is_over() or @awaits_player()
  claim if @is_over() { screen.reveal_reserves called } else { screen.reveal_reserves never called }

  command = commands.parse(line, @duel.floor.sequence) catch e { return screen.mistake(e) }
  var lines = List<Text>()
  match command {
    :move(move) => {
      @duel.play(move) catch e { return screen.refusal(e, @duel.floor) }
      lines.push(screen.narrate(@duel.history[@duel.history.size - 1]))
    }
    :list_steps => lines.push(screen.step_list())
    :help => lines.push(screen.help())
    :quit => @has_quit = true
  }

  @advance(edit lines)
  lines.join("\n")
}

// Plays on, and then tells what happened and what comes next.
fn Game.advance(edit self, edit lines: List<Text>) {
  // Neither dancer is handed the other's view.
  claim before computer.take_turn(seen, _, _) { seen.side is :computer }
  claim before screen.prompt(seen) { seen.side is :player }
  claim @is_over() or @awaits_player()
  claim if @is_over() { screen.reveal_reserves called } else { screen.reveal_reserves never called }

  told = @duel.history.size
  @play_on()
  lines.append(screen.narrate_untyped(@duel.history[told..]))
  if @is_over() {
    lines.push(screen.outcome(@duel.floor))
    lines.push(screen.reveal_reserves(@duel.player, @duel.computer))
  } else {
    lines.push(screen.prompt(View(@duel, :player)))
  }
}

// Plays until the player has something to decide, or the game is over.
fn Game.play_on(edit self) {
  claim @is_over() or @awaits_player()
  claim (old @duel.history).is_prefix_of(@duel.history)

  while not @is_over() {
    view = View(@duel, @duel.floor.turn)
    if view.side is :computer {
      for move in computer.take_turn(view, @effort, edit @rng) {
        @duel.play(move) catch _ { panic("the computer only chooses legal moves") }
      }
    } else if can_dance(view) {
      return
    } else {
      @duel.play(:yield) catch _ { panic("a dancer may always yield") }
    }
  }
}

fn can_dance(view: View) -> Bool {
  if view.floor.stage is :answering {
    not answers.affordable(view.floor.sequence, view.left).is_empty()
  } else {
    not answers.additions(view.floor.sequence, view.left).is_empty()
  }
}
