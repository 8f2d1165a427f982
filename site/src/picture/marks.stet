// What's drawn over the map: the cursor, a move's preview, the storms' forecast and wrecks, and the
// guides to rings, depths, chains and sinking.
import ../rules/coast
import ../rules/grid { Spot }
import ../rules/land
import ../rules/plan { Plan }
import ../rules/water { Water }
import ./layout { hexagon, line_piece, surface }
import ./sprites { LiftBadge, Mill }

fn place(water: Water, spot: Spot) -> Text { "translate({surface(water, spot).pair()})" }

pub view Cursor(water: Water, spot: Spot) {
  <path class="cursor" transform={place(water, spot)} d={hexagon}/>
}

pub view SuggestedRing() {
  corners = grid.ring_around(coast.village, coast.first_ring_radius)

  <polygon class="suggestion" points={corners.map(spot => layout.center(spot).pair()).join(" ")}/>
}

pub view SinkingArrow(water: Water, spot: Spot) {
  <path class="sinking" transform={place(water, spot)} d="M-2.5 3h5v6h4.5L0 17-7 9h4.5Z"/>
}

// Unlike a flood mark, the forecast fills no tile, so the fields can still be read.
pub view StormMarks(water: Water, breaks: List<Spot>, floods: List<Spot>) {
  for spot in floods {
    <g class="forecast" transform={place(water, spot)}>
      <path class="edge" d={hexagon}/>
      <path class="drop" d="M-14-13q5 7 5 10a5 5 0 0 1-10 0q0-3 5-10"/>
    </g>
  }
  for spot in breaks {
    <g class="would-break" transform={place(water, spot)}>
      <circle r="12"/>
      <path class="bolt" d="M3-9-6 2h5l-2 7 9-11H1Z"/>
    </g>
  }
}

// The foam where a storm has just taken a dike.
pub view Wreck(water: Water, spot: Spot) {
  <g class="wreck" transform={place(water, spot)}>
    <ellipse class="foam" rx="20" ry="14"/>
    <path class="clods" d="M-9-3h3M2-6h2M7 3h2M-3 5h1"/>
  </g>
}

pub view Depths(water: Water) {
  for spot in land.spots_of(water.tiles, :flat) {
    if water.tiles[spot].work is :nothing | :ditch {
      <text class="depth" transform={place(water, spot)} y="6">{water.tiles[spot].depth}</text>
    }
  }
}

// The way that this tile's water takes to the sea.
pub view Chain(water: Water, spot: Spot) {
  mill = if water.lift(spot) is none { water.mill_for(spot) else return } else { spot }

  <path class="chain" d={sketch(water, water.chain_to(mill))}/>
}

// A tile that the sea would take has waves, and one that would only lose its chain a broken link.
pub view FloodMarks(water: Water, floods: List<Spot>, outcome: Water) {
  for spot in floods {
    is_tidal = outcome.is_tidal(spot)
    <g class="would-flood" class.unchained={not is_tidal} transform={place(water, spot)}>
      <path d={hexagon}/>
      if is_tidal {
        <path class="wave" d="M-12-5q4 5 8 0q4 5 8 0q4 5 8 0M-12 3q4 5 8 0q4 5 8 0q4 5 8 0"/>
      } else {
        <path class="link" d="M-5-5h-5a5 5 0 0 0 0 10h5M5-5h5a5 5 0 0 1 0 10h-5M2-11-2 11"/>
      }
    </g>
  }
}

pub view DrainMarks(water: Water, drains: List<Spot>) {
  for spot in drains {
    <path class="would-drain" transform={place(water, spot)} d={hexagon}/>
  }
}

pub view WorkMarks(water: Water, plan: Plan) {
  if plan.tool.draws_lines() {
    <path class="sketch sketch-{plan.tool.name}" d={sketch(water, plan.changes)}/>
  }
  for spot in plan.changes {
    <g transform={place(water, spot)}>
      if plan.tool == :mill {
        <g opacity="0.7"><Mill is_turning={false}/></g>
        <g transform="translate(16 3)"><LiftBadge lift={plan.outcome.lift(spot)}/></g>
      }
      if plan.tool == :remove { <path class="cross" d="M-8-8 8 8M8-8-8 8"/> }
    </g>
  }
}

fn sketch(water: Water, spots: [Spot]) -> Text {
  pieces = spots.map(spot => {
    joined = spots.filter(other => grid.touches(spot, other))
    line_piece(surface(water, spot), joined.map(other => surface(water, other)))
  })

  pieces.join("")
}
