import ../rules/grid { Spot, neighbors, spots_where, steps }
import ../rules/land { Land, spots_of }
import ../rules/water { Water }
import ./layout { center, line_piece, outline, surface }

// One line through all the dikes is stroked several times, from the foot up to the road on top.
pub view Dikes(tiles: Land) {
  live road = dike_line(tiles)
  live junction_path = junctions(tiles)
  live line = @road + @junction_path

  <g class="dikes">
    <path class="dike-shadow" d={@line}/>
    <path class="dike-foot" d={@line}/>
    <path class="dike-face" d={@line}/>
    <path class="dike-crest" d={@line}/>
    <path class="dike-junctions" d={@junction_path}/>
    <Stone tiles={tiles}/>
    <path class="dike-road" d={@road}/>
  </g>
}

// Stone covers its tile's share of the dike, and no more, so that a gap in it shows.
view Stone(tiles: Land) {
  <pattern id="masonry" width="12" height="14" patternUnits="userSpaceOnUse">
    <rect class="block" width="12" height="14"/>
    <path class="joints" d="M0 1h12M0 8h12M3 1v7M9 8v6M9 0v1"/>
  </pattern>
  for spot in spots_where(spot => tiles[spot].work.is_faced) {
    <circle class="faced" transform="translate({center(spot).pair()})" r="16"/>
  }
  <path class="facing" d={stone_line(tiles)}/>
}

pub fn dike_line(tiles: Land) -> Text {
  spots_where(spot => tiles[spot].work.is_dike).map(spot => share_of_dike(tiles, spot)).join("")
}

pub fn stone_line(tiles: Land) -> Text {
  spots_where(spot => tiles[spot].work.is_faced).map(spot => share_of_dike(tiles, spot)).join("")
}

fn share_of_dike(tiles: Land, spot: Spot) -> Text {
  line_piece(center(spot), neighbors(spot).filter(next => tiles[next].is_wall()).map(center))
}

// The triangles between three walls that touch, which the dikes' line would leave hollow.
pub fn junctions(tiles: Land) -> Text {
  var path = ""
  for spot in spots_where(spot => tiles[spot].is_wall()) {
    // Each is found from its first corner in reading order. No wall is on the rim.
    for side in 0..2 {
      corners: List<Spot> = [spot, spot + steps[side], spot + steps[side + 1]]
      if corners.all(corner => tiles[corner].is_wall()) {
        path += "M{corners.map(corner => center(corner).pair()).join(" ")}Z"
      }
    }
  }

  path
}

pub view HighGround(tiles: Land) {
  live dunes = spots_of(tiles, :dune)
  live mound = outline(spots_of(tiles, :village))

  <path class="dune-foot" d={outline(@dunes, is_natural: true)}/>
  <path class="dune" d={outline(@dunes, is_natural: true)}/>
  for spot in @dunes {
    <g transform="translate({center(spot).pair()}) scale({1.0 + 0.2 * F64(layout.variety(spot, 3))})">
      <path d="M-19 3Q-8-20 3-13T20 3Q0 9-19 3" fill="#faefc9"/>
      <path d="M3-13Q12-7 20 3Q12 6 3 6Q8-3 3-13" fill="#dcc48a"/>
      <path class="marram" d="M-11 6l-3-6m3 6v-8m0 8 3-6M9-7l-3-5m3 5v-7m0 7 3-5"/>
    </g>
  }
  <path class="mound-foot" d={@mound}/>
  <path class="mound" d={@mound}/>
}

pub view Ditches(water: Water) {
  live running = ditch_line(water, is_running: true)
  live stagnant = ditch_line(water, is_running: false)

  <g class="ditches">
    <path class="ditch-bank" d={@running + @stagnant}/>
    <path class="ditch stagnant" d={@stagnant}/>
    <path class="ditch running" d={@running}/>
  </g>
}

fn ditch_line(water: Water, is_running: Bool) -> Text {
  var line = ""
  for spot in spots_where(spot => water.tiles[spot].work.carries_water) {
    if (water.lift(spot) is not none) != is_running { continue }
    joined = neighbors(spot).filter(next => water.tiles[next].work.carries_water)
    line += line_piece(surface(water, spot), joined.map(next => surface(water, next)))
  }

  line
}

// Shows which way the water runs, and where it pours into the sea.
pub view Current(water: Water) {
  for spot in spots_where(spot => water.lift(spot) is not none) {
    [.., outlet, _] = water.chain_to(spot) else continue
    from = surface(water, spot)
    to = surface(water, outlet)
    <path class="current" d="M{from.pair()} {to.pair()}"/>
    if water.is_tidal(outlet) {
      <g transform="translate({from.toward(to, 0.7).pair()})">
        <ellipse class="outfall" rx="19" ry="12"/>
        <ellipse class="outfall" rx="19" ry="12"/>
      </g>
    }
  }
}
