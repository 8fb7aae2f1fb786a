// The people who keep gathering at the curbs.
import random { Rng }
import ./award { Stall }
import ./mind { Temper }
import ./road { Side }
import ./walker { Walker }

// The spots are far enough apart for a party to form at each.
const spots: List<F64> = [2.7, 6.5, 10.3, 14.1, 17.9, 21.7, 25.5, 29.3]
const errand_chance = 0.4
const farthest_errand = 13.0

// Returns someone new for this curb, or none if it's full.
pub fn newcomer(edit rng: Rng, side: Side, walkers: [Walker], tick: Int = 0) -> Walker? {
  claim if result is some(walker) { walker.turned_up == tick }

  on_pavement = walkers.filter(walker => {
    walker.home == side and walker.depth() < 0.0 and not walker.has_given_up
  })

  x = try rng.choice(spots.filter(spot => is_free(spot, on_pavement)))
  waiting = on_pavement.filter(walker => walker.mind.plan is :wait(_))
  temper = choose_temper(edit rng, waiting.map(walker => walker.mind.temper))
  stalls = Stall.all.filter(stall => stall.side != side and (stall.x - x).abs() < farthest_errand)
  errand = if rng.chance(errand_chance) { rng.choice(stalls) } else { none }
  Walker(temper, side, x, errand: errand, turned_up: tick)
}

fn is_free(spot: F64, walkers: [Walker]) -> Bool {
  walkers.all(walker => (walker.position().x - spot).abs() > 1.0)
}

// A curb is never left for long with nobody calm enough to lead the others.
fn choose_temper(edit rng: Rng, waiting: [Temper]) -> Temper {
  calm = waiting.count(temper => temper.is_calm)
  nervous = waiting.size - calm
  if nervous > 2 * calm or rng.chance(0.25) {
    if rng.chance(0.2) { :elder } else { :calm }
  } else {
    if rng.chance(0.5) { :freezer } else { :bolter }
  }
}
