import ../rules/grid { spots_where }
import ../rules/land { Land, spots_of }
import ./layout { center, hexagon, outline, variety }

// The flat as it shows through the water, which is paler where it's shallower.
pub view Sea(tiles: Land) {
  for depth in reverse 1..4 {
    shoal =
      spots_where(spot => tiles[spot].ground != :open_sea and min(tiles[spot].depth, 3) <= depth)
    <path class="shoal depth-{depth}" d={outline(shoal, is_natural: true)}/>
  }
  <path class="sandbank" d={outline(sandbanks(tiles), is_natural: true)}/>
  <path class="grid" d={grid_lines(tiles)}/>
  <path class="waves" d={waves(tiles)}/>
  <g transform="translate(70 70)"><Boat/></g>
  <g transform="translate(110 670) scale(-1 1)"><Boat/></g>
}

// The middles of the shallows, which show at low tide.
fn sandbanks(tiles: Land) -> List<grid.Spot> {
  spots_where(
    spot => tiles[spot].depth == 1
      and grid.neighbors(spot).count(next => tiles[next].depth == 1) > 4
  )
}

fn grid_lines(tiles: Land) -> Text {
  flat = spots_of(tiles, :flat)
  flat.map(spot => "M{center(spot).pair()}{hexagon}").join("")
}

fn waves(tiles: Land) -> Text {
  crests = spots_where(spot => tiles[spot].ground == :open_sea and variety(spot, 4) == 0)
  crests.map(spot => "M{center(spot).pair()}m-12 0q4 4 8 0q4 4 8 0q4 4 8 0").join("")
}

pub view Boat() {
  <g class="boat">
    <path d="M-26 7h48" stroke="#ffffff40" stroke-width="2" stroke-linecap="round"/>
    <path d="M-17-2q16 4 35-3q-2 11-9 11h-20q-5 0-6-8" fill="#4a3226"/>
    <path d="M0-4v-24l-9-6q-6 14-7 29z" fill="#c4603c"/>
    <path d="M2-4v-28q11 12 14 25z" fill="#f7efdc"/>
  </g>
}
