// When the storms come, and which dikes they break.
import ./fair_play { faces_open_water }
import ./grid { Spot, column_of, row_of, spot_at, spots_where }
import ./water { Water }

// A wind is named for where it comes from, and these are one step toward there.
pub table Wind | columns: i8 | rows: i8 {
  west         | -2          | 0
  northeast    | 1           | -1
  northwest    | -1          | -1
  southwest    | -1          | 1
}

pub data Storm { decade: Int, winds: List<Wind> }

pub const storms: List<Storm> = [
  Storm { decade: 3, winds: [:west] },
  Storm { decade: 6, winds: [:northeast] },
  Storm { decade: 9, winds: [:northwest, :southwest] },
]

// How many tiles of open water it takes to raise a wave that breaks a dike.
pub const fetch = 3

// The dikes that this storm would break, with the tide as it stands.
pub fn Storm.breaks(self, water: Water) -> List<Spot> {
  claim every spot: Spot {
    result.has(spot)
      == (water.tiles[spot].work is :dike | :mill_on_dike
        and any wind in @winds { faces_open_water(water.tiles, spot, wind.columns, wind.rows) })
  }

  spots_where(
    spot => water.tiles[spot].work is :dike | :mill_on_dike
      and @winds.any(wind => wind.has_a_run_at(water, spot))
  )
}

fn Wind.has_a_run_at(self, water: Water, spot: Spot) -> Bool {
  claim result == faces_open_water(water.tiles, spot, @columns, @rows)

  for away in 1..=fetch {
    // Beyond the map is open sea.
    upwind = spot_at(column_of(spot) + away * @columns, row_of(spot) + away * @rows) else continue
    if not water.is_tidal(upwind) { return false }
  }

  true
}
