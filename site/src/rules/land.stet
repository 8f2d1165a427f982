import ./grid { Spot, spots_where, tile_count }

// Nothing can be built in the open sea or on high ground, and high ground never floods.
pub type Ground = open_sea | flat | dune | village

// A faced dike has stone on it.
pub table Work       | is_dike: Bool | is_faced: Bool | is_mill: Bool | carries_water: Bool {
  nothing            | false         | false          | false         | false
  dike               | true          | false          | false         | false
  ditch              | false         | false          | false         | true
  mill               | false         | false          | true          | true
  mill_on_dike       | true          | false          | true          | true
  faced_dike         | true          | true           | false         | false
  mill_on_faced_dike | true          | true           | true          | true
}

claim every work: Work {
  work.is_dike == (work is :dike | :mill_on_dike | :faced_dike | :mill_on_faced_dike)
    and work.is_faced == (work is :faced_dike | :mill_on_faced_dike)
    and work.is_mill == (work is :mill | :mill_on_dike | :mill_on_faced_dike)
    and work.carries_water == (work == :ditch or work.is_mill)
}

// What's left once the dike has gone.
pub fn Work.without_dike(self) -> Work {
  require @is_dike

  if @is_mill { :mill } else { :nothing }
}

pub const deepest = 5

// How many levels the ground lies below the sea.
pub type Depth = Int where 1 <= it <= deepest

pub data Tile {
  ground: Ground,
  depth: Depth = 1,
  work: Work = :nothing,
  // What a storm has left of a dike. It only makes the next dike here cheaper.
  has_stump: Bool = false,
  // How many decades in a row it has been dry.
  age: Int = 0,
  // The first decade that it spent dry, which decides the ring that it belongs to.
  won_in: Int? = none,
}

pub fn Tile.is_high_ground(self) -> Bool { @ground is :dune | :village }

// Whether this tile holds water back.
pub fn Tile.is_wall(self) -> Bool {
  claim result
    == (@ground is :dune | :village
      or @work is :dike | :mill_on_dike | :faced_dike | :mill_on_faced_dike)

  @is_high_ground() or @work.is_dike
}

// The tile at each spot of the map.
pub type Land = List<Tile> where it.size == tile_count

pub fn spots_of(tiles: Land, ground: Ground) -> List<Spot> {
  spots_where(spot => tiles[spot].ground == ground)
}
