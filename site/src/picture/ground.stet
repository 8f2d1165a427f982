// What lies inside the dikes. Every tile of the flat is always drawn both wet and dry, and a class
// says which shows, so that the style sheet can let the water come and go gradually.
import ../rules/farming
import ../rules/grid { Spot, spots_where }
import ../rules/land { spots_of }
import ../rules/water { Water }
import ./layout { center, hexagon, surface, variety }

// This reaches the middle of each neighbor, so it fills the gap between a tile and its dike.
const wide_hexagon = "M-24-34H24L48 0 24 34H-24L-48 0Z"

// A change spreads out from `origin`, a tile at a time.
pub view Ground(water: Water, origin: Spot) {
  live flat = spots_of(water.tiles, :flat)

  fn delay(spot: Spot) -> Int { 70 * grid.distance(spot, origin) }

  for spot in @flat {
    <path
      class="verge"
      class.shown={water.is_drained(spot)}
      style.transition-delay="{delay(spot)}ms"
      transform="translate({center(spot).pair()})"
      d={wide_hexagon}
    />
  }
  for spot in @flat {
    <g transform="translate({center(spot).pair()})">
      <path
        class="pond"
        class.shown={water.covers(spot) and not water.is_tidal(spot)}
        style.transition-delay="{delay(spot)}ms"
        d={wide_hexagon}
      />
    </g>
  }
  <Hollows water={water}/>
  for spot in @flat {
    at = surface(water, spot)
    <g
      class="plot"
      class.shown={water.is_drained(spot)}
      class.drowned={water.covers(spot) and water.tiles[spot].age > 0}
      style.transition-delay="{delay(spot)}ms"
      style.translate="{at.x}px {at.y}px"
    >
      <Plot spot={spot} depth={water.tiles[spot].depth} crop={farming.planted(water, spot)}/>
    </g>
  }
}

// Enclosed water is darker for each further mill that it would take to drain it.
view Hollows(water: Water) {
  for left in 2..=3 {
    hollow = spots_where(
      spot => not water.is_tidal(spot)
        and water.covers(spot)
        and water.tiles[spot].depth - water.level(spot) >= left
    )
    <path class="hollow" d={layout.outline(hollow)}/>
  }
}

view Plot(spot: Spot, depth: Int, crop: farming.Crop?) {
  live turn = "scale(1 0.818) rotate({60 + 60 * variety(spot, 2)})"

  <path class="bank" d="M-24 11 0 22 24 11v4L0 26.5-24 15Z"/>
  match crop {
    some(:field) => {
      <path class="soil field kind-{variety(spot, 5)}" d={hexagon}/>
      <path class="furrows" transform={@turn} d="M-16-13v26M-8-18v36M0-22v44M8-18v36M16-13v26"/>
    }
    some(:tulips) => {
      <path class="soil bed" d={hexagon}/>
      <g class="tulips kind-{variety(spot, 5)}" transform={@turn}>
        <path d="M-15-13v27M5-19v39"/>
        <path d="M-5-19v39M15-13v27"/>
      </g>
    }
    else => <path class="soil lawn" d={hexagon}/>
  }
  <path class="shade" d={hexagon} opacity={0.06 * F64(depth - 1)}/>
}
