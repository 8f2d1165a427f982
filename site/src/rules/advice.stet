// Picks the one thing that the player most needs to hear.
import ./building { dike_on_stump_price, dike_price, mill_price }
import ./forecast { Forecast }
import ./game { Game, decade_count }
import ./grid { Spot, all_spots, spots_where }
import ./water { Water }

pub type Advice =
  | close_a_ring
  | mend_the_dike
  | storm_would_drown(acres: Int)
  | connect_the_mill
  | build_a_mill
  | fields_sank(acres: Int)
  | still_too_deep(acres: Int)
  | fields_will_sink(acres: Int)
  | last_decade
  | gather_the_harvest
  | win_more_land

// Where rings meet they often trap a tile or two of water, which isn't worth a mill.
const largest_puddle = 2

pub fn advise(now: Game) -> Advice {
  // If the storm would flood a dry acre, only the sea that's in the fields already comes first.
  spec today = Water(now.tiles)
  spec is_sea_in = any spot: Spot { today.is_tidal(spot) and now.tiles[spot].age > 0 }
  claim (result is :storm_would_drown(_))
    == (not is_sea_in and any spot: Spot {
      today.is_drained(spot) and Water(now.after_storm().tiles).covers(spot)
    })

  // He asks for a ring while nothing is enclosed, if there's a dike's price or a mill to sell.
  spec is_all_open = every spot: Spot { now.tiles[spot].is_wall() or today.is_tidal(spot) }
  spec has_stump = any spot: Spot { now.tiles[spot].has_stump }
  spec has_means = now.purse >= 2 or (now.purse >= 1 and has_stump) or has_idle_mill(today)
  claim (result == :close_a_ring) == (not is_sea_in and is_all_open and has_means)

  // He never has a player with no ring wait, if there's anywhere that they could build a dike.
  claim if result == :gather_the_harvest and is_all_open {
    every spot: Spot { now.refusal(:dike, spot) is not none }
  }

  water = Water(now.tiles)
  drowning = spots_where(spot => water.is_tidal(spot) and now.tiles[spot].age > 0)
  if not drowning.is_empty() { return :mend_the_dike }
  at_risk = Forecast(now).lost_acres
  if not at_risk.is_empty() { return :storm_would_drown(at_risk.size) }
  if problem(now, water) is some(found) { return found }
  if now.decade == decade_count - 1 { return :last_decade }
  if now.purse < mill_price { :gather_the_harvest } else { :win_more_land }
}

fn is_anything_enclosed(water: Water) -> Bool {
  claim result == any spot: Spot { not water.tiles[spot].is_wall() and not water.is_tidal(spot) }

  not spots_where(spot => not water.tiles[spot].is_wall() and not water.is_tidal(spot)).is_empty()
}

fn cheapest_dike(now: Game) -> Int {
  if now.tiles.any(tile => tile.has_stump) { dike_on_stump_price } else { dike_price(1) }
}

fn has_idle_mill(water: Water) -> Bool {
  all_spots.any(spot => water.tiles[spot].work.is_mill and water.lift(spot) is none)
}

// An idle mill can be taken down, which pays for a dike or another mill.
fn can_pay(now: Game, water: Water, price: Int) -> Bool {
  now.purse >= price or has_idle_mill(water)
}

// What keeps land from being dry, if the player can pay to put it right. An open flat takes a dike,
// and all the rest take a mill.
fn problem(now: Game, water: Water) -> Advice? {
  if not is_anything_enclosed(water) {
    return if can_pay(now, water, cheapest_dike(now)) { :close_a_ring } else { none }
  }

  if not can_pay(now, water, mill_price) { return none }
  lakes = spots_where(spot => water.covers(spot) and not water.is_tidal(spot))
  has_land = not water.drained().is_empty()
  sunk = lakes.count(spot => now.tiles[spot].age > 0 and water.level(spot) > 0)
  if sunk > 0 { return :fields_sank(sunk) }
  if lakes.count(spot => water.level(spot) == 0) > (if has_land { largest_puddle } else { 0 }) {
    return if has_idle_mill(water) { :connect_the_mill } else { :build_a_mill }
  }

  sinking = now.sinking().size
  if sinking > 0 { return :fields_will_sink(sinking) }
  too_deep = lakes.count(spot => water.level(spot) > 0)
  if too_deep > 0 { :still_too_deep(too_deep) } else { none }
}
