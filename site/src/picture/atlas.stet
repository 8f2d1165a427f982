// The finished country, as a mapmaker of its day might have engraved and colored it.
import ../rules/coast
import ../rules/country { Ring }
import ../rules/game { year_of }
import ../rules/grid { spots_where }
import ../rules/land { Land }
import ./earthworks { dike_line, junctions, stone_line }
import ./labels { Label }
import ./layout { center, outline }
import ./sea { Boat }

pub view Atlas(tiles: Land, rings: List<Ring>, labels: List<Label>, chosen: Int?) {
  <svg
    class="atlas"
    viewBox="-30 -20 {layout.width + 60.0} {layout.height + 40.0}"
    role="img"
    aria-label="A map of your country, with its rings numbered in the order that they were won"
  >
    <Sheet/>
    <path
      class="shoals"
      d={outline(spots_where(spot => tiles[spot].ground != :open_sea), is_natural: true)}
    />
    <Ripples line={dike_line(tiles)}/>
    <Rings tiles={tiles} rings={rings} chosen={chosen}/>
    <path class="dike" d={dike_line(tiles) + junctions(tiles)}/>
    <path class="road" d={dike_line(tiles)}/>
    <path class="road junctions" d={junctions(tiles)}/>
    <path class="stones" d={stone_line(tiles)}/>
    <path class="dunes" d={outline(land.spots_of(tiles, :dune), is_natural: true)}/>
    for spot in land.spots_of(tiles, :dune) {
      <path class="hill" d="M{center(spot).pair()}m-11 4q8-16 16 0m-3-5q5-4 9 5"/>
    }
    <Village/>
    for spot in spots_where(spot => tiles[spot].work.is_mill) {
      <path
        class="mill"
        transform="translate({center(spot).pair()})"
        d="M-4 7-2-5h4L4 7ZM-8-14 8 2M8-14-8 2"
      />
    }
    <text class="sea-name" x="1000" y="708">"De Zuiderzee"</text>
    for label in labels { <RingLabel label={label}/> }
  </svg>
}

// A ring's margin carries its color out to the middle of its dikes. Where it has no dike, the
// margin is cut off at the water, or covered by the next ring.
view Rings(tiles: Land, rings: List<Ring>, chosen: Int?) {
  dry = spots_where(spot => tiles[spot].is_wall()) + rings.flat_map(ring => ring.spots)

  <clipPath id="dry"><path d={outline(dry)}/></clipPath>
  <g class="margins"><Tints rings={rings} chosen={chosen}/></g>
  <g class="lands"><Tints rings={rings} chosen={chosen}/></g>
}

view Tints(rings: List<Ring>, chosen: Int?) {
  for ring in rings {
    <path
      class="ring ring-{ring.decade}"
      class.dimmed={chosen is some(decade) and decade != ring.decade}
      d={outline(ring.spots)}
    />
    <path class="parcels parcels-{ring.decade % 3}" d={outline(ring.spots)}/>
  }
}

// A ring with no room for its name gets just its number. The list beside the map has the rest.
view RingLabel(label: Label) {
  rise = if label.has_name { 14 } else { 0 }

  <g class="ring-label" transform="translate({center(label.spot).pair()})">
    <circle cy={-rise} r="13"/>
    <text class="order" y={6 - rise}>"{label.number} "</text>
    if label.has_name {
      <text class="name" y="17">"{label.part.name()} "</text>
      <text class="year" y="32">{year_of(label.part.decade)}</text>
    }
  </g>
}

view Village() {
  <path class="mound" d={outline([coast.village])}/>
  <g class="church" transform="translate({center(coast.village).pair()}) scale(0.8)">
    <path d="M-10 11V-3l4-8 4 8v2H8l4 5v7ZM-6-11v-5m-2 2h4"/>
    <path class="openings" d="M-6 10V6M-6 0v-1M2 7V5M7 7V5"/>
  </g>
}

// Engravers drew the sea as lines that follow the shore. Each is the edge of a wide stroke.
view Ripples(line: Text) {
  for width in [96, 62, 36] {
    <path class="ripple" d={line} stroke-width={width}/>
    <path class="calm" d={line} stroke-width={width - 2}/>
  }
}

view Sheet() {
  for slant in 0..3 {
    <pattern
      id="parcels-{slant}"
      width="13"
      height="58"
      patternUnits="userSpaceOnUse"
      patternTransform="rotate({35 + 55 * slant})"
    >
      <path class="parcel" d="M1 0V58M0 1H13"/>
    </pattern>
  }
  <rect class="paper" x="-30" y="-20" width="100%" height="100%" rx="4"/>
  <rect class="frame" x="-18" y="-8" width={layout.width + 36.0} height={layout.height + 16.0}/>
  <g transform="translate(50 66) scale(1.3)"><Boat/></g>
  <g class="compass" transform="translate(58 650)">
    <circle r="32"/>
    for point in [1, 3, 5, 7, 0, 2, 4, 6] {
      <g transform="rotate({45 * point}) scale({if point % 2 == 0 { 1.0 } else { 0.65 }})">
        <path d="M0 0V-48L8-8Z" fill="#3b2f22"/>
        <path d="M0 0V-48L-8-8Z" fill="#faf5e8"/>
      </g>
    }
    <text y="-54">"N"</text>
  </g>
}
