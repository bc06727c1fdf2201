// The reserves that a dancer may start with. Everyone knows these rules, but not the other's deal.
import random
import ./reserves { Reserves }

pub const total = 90
pub const weak_least = 8
pub const weak_most = 16
pub const strong_most = 45

pub fn is_deal(reserves: Reserves) -> Bool {
  weak_least <= min(reserves.legs, min(reserves.back, reserves.hands)) <= weak_most
    and max(reserves.legs, max(reserves.back, reserves.hands)) <= strong_most
    and reserves.total() == total
}

pub type Deal = Reserves where is_deal(it)

pub fn all() -> List<Deal> {
  claim every deal: Deal { result.has(deal) }

  var deals = List<Deal>()
  for legs in weak_least..strong_most + 1 {
    for back in weak_least..strong_most + 1 {
      invariant every deal: Deal {
        if deal.legs < legs or (deal.legs == legs and deal.back < back) { deals.has(deal) }
      }

      reserves = Reserves { legs, back, hands: total - legs - back }
      if is_deal(reserves) { deals.push(reserves) }
    }
  }

  deals
}

pub fn draw(edit rng: random.Rng) -> Deal {
  rng.choice(all()) else panic("the limits allow at least one deal")
}

test "every deal has one clear weak spot" {
  expect all().size == 3 * (9 + 10 + 11 + 12 + 13 + 14 + 15 + 16 + 17)
  for deal in all() {
    expect [deal.legs, deal.back, deal.hands].count(amount => amount < 29) == 1
  }
}
