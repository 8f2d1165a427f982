// Picks the one thing that the player most needs to hear.
import ./building { mill_price }
import ./game { Game, decade_count }
import ./grid { spots_where }
import ./water { Water }

pub type Advice =
  | close_a_ring
  | mend_the_dike
  | connect_the_mill
  | build_a_mill
  | fields_sank(acres: Int)
  | still_too_deep(acres: Int)
  | fields_will_sink(acres: Int)
  | last_decade
  | gather_the_harvest
  | win_more_land

pub fn advise(now: Game) -> Advice {
  water = Water(now.tiles)
  lakes = spots_where(spot => water.covers(spot) and not water.is_tidal(spot))
  has_idle_mill =
    grid.all_spots.any(spot => now.tiles[spot].work.is_mill and water.lift(spot) is none)
  if grid.all_spots.any(spot => water.is_tidal(spot) and now.tiles[spot].age > 0) {
    return :mend_the_dike
  }

  if lakes.is_empty() and water.drained().is_empty() { return :close_a_ring }

  // Whatever else is wrong, it takes a mill to put it right.
  if now.purse < mill_price and not has_idle_mill { return :gather_the_harvest }
  sunk = lakes.count(spot => now.tiles[spot].age > 0 and water.level(spot) > 0)
  if sunk > 0 { return :fields_sank(sunk) }
  if lakes.any(spot => water.level(spot) == 0) {
    return if has_idle_mill { :connect_the_mill } else { :build_a_mill }
  }

  sinking = now.sinking()
  if not sinking.is_empty() { return :fields_will_sink(sinking.size) }
  if not lakes.is_empty() { return :still_too_deep(lakes.size) }
  if now.decade == decade_count - 1 { :last_decade } else { :win_more_land }
}
