// Everything that the player reads. Each function returns whole lines, and prints nothing. There's
// a part for each screen, and this file has the pieces that several of them share.
part screen/help, screen/narration, screen/prompts, screen/refusals, screen/recap, screen/finish

import ./answers
import ./commands { Mistake }
import ./dancer { Dancer }
import ./deals
import ./duel { Floor, Move, Played, Refusal, Side, Stage, as_danced, rounds_to_win }
import ./estimate
import ./reserves { Muscle, Reserves }
import ./rests
import ./rounds { Rounds }
import ./rules
import ./steps { Danced, Step, cost_of, is_cost_of, listed_total, substitutions_in }
import ./suspicion { Suspicion }
import ./view { View }
import ./wrapping { listing, wrapped }

// Amounts in legs, back and hands, as in "3/1/0".
fn slashed(amounts: Reserves) -> Text { "{amounts.legs}/{amounts.back}/{amounts.hands}" }

fn row(label: Str, cell: fn(Muscle) -> Text) -> Text {
  "  " + label.pad_end(28) + Muscle.all.map(muscle => cell(muscle).pad_start(8)).join("")
}

fn heading_row() -> Text { row("", muscle => muscle.name) }

fn reserves_row(label: Str, reserves: Reserves) -> Text {
  row(label, muscle => "{reserves.in_muscle(muscle)}")
}

fn estimate_row(label: Str, shown: Rounds) -> Text {
  proved require estimate.is_possible(shown)

  row(label, muscle => {
    range = estimate.range(shown, muscle)
    if range.least == range.most { "{range.least}" } else { "{range.least}-{range.most}" }
  })
}

fn score(floor: Floor) -> Text {
  "you {floor.rounds_won(:player)}, rival {floor.rounds_won(:computer)}"
}
