// What one dancer can see of a duel. The computer's moves and the player's screen are each made
// from a View, which has no place for the other dancer's reserves.
import ./duel { Duel, Floor, Side }
import ./estimate
import ./reserves { Reserves }
import ./rounds { Rounds }

pub data View { side: Side, left: Reserves, shown: Rounds, other_shown: Rounds, floor: Floor }

pub fn View.new(duel: Duel, side: Side) -> View {
  claim result.side == side
  claim result.left == duel.dancer(side).left and result.shown == duel.dancer(side).shown
  claim result.other_shown == duel.dancer(side.other()).shown

  // Real dancers showed these steps, so there's an estimate of each.
  claim estimate.is_possible(result.shown) and estimate.is_possible(result.other_shown)

  View {
    side,
    left: duel.dancer(side).left,
    shown: duel.dancer(side).shown,
    other_shown: duel.dancer(side.other()).shown,
    floor: duel.floor,
  }
}
