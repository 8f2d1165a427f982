// What this decade's storm would do, if the years passed now.
import ./farming
import ./game { Game }
import ./grid { Spot, spots_where }
import ./storm { Storm }
import ./water { Water, flooded }

// In a decade with no storm, nothing breaks or floods.
pub type Forecast {
  pub readonly storm: Storm?,
  pub readonly breaks: List<Spot>,
  pub readonly floods: List<Spot>,
  // The floods, without the broken dikes' own tiles.
  pub readonly lost_acres: List<Spot>,
  // The water that the storm leaves, which is what the harvest is paid on.
  pub readonly outcome: Water,
}

pub fn Forecast.new(now: Game) -> Forecast {
  spec today = Water(now.tiles)
  spec struck = Water(now.after_storm().tiles)
  claim result.outcome == struck
  claim every spot: Spot {
    result.floods.has(spot) == (not today.covers(spot) and struck.covers(spot))
      and result.lost_acres.has(spot) == (today.is_drained(spot) and struck.covers(spot))
      and result.breaks.has(spot)
        == (now.tiles[spot].work.is_dike and not struck.tiles[spot].work.is_dike)
  }

  claim result.lost_acres.is_empty()
    == every spot: Spot { not (today.is_drained(spot) and struck.covers(spot)) }

  before = Water(now.tiles)
  outcome = Water(now.after_storm().tiles)
  Forecast {
    storm: now.storm_due(),
    breaks: spots_where(spot => outcome.tiles[spot].work != now.tiles[spot].work),
    floods: flooded(before, outcome),
    lost_acres: spots_where(spot => before.is_drained(spot) and outcome.covers(spot)),
    outcome,
  }
}

// When ten years pass, exactly the tiles that the forecast or the arrows picked out go under, and
// none has both. Just the dikes that were picked out are lost, and the harvest shown is paid.
pub proof fn ten_years_go_as_foretold(now: Game, spot: Spot) {
  require not now.is_over()

  spec foretold = Forecast(now)
  spec next = now.after(:wait)
  claim (not Water(now.tiles).covers(spot) and Water(next.tiles).covers(spot))
    == (foretold.floods.has(spot) or now.sinking().has(spot))
  claim not (foretold.floods.has(spot) and now.sinking().has(spot))
  claim foretold.breaks.has(spot) == (next.tiles[spot].work != now.tiles[spot].work)
  claim next.purse == now.purse + farming.harvest(foretold.outcome)

  if now.after(:wait) returns _ and Forecast(now) returns _ and Water(next.tiles) returns _ {
    water.the_same_works_keep_the_same_levels(foretold.outcome, Water(next.tiles))
  }
}
