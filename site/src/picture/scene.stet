import ../rules/farming
import ../rules/grid { Spot, spots_where }
import ../rules/water { Water }
import ./earthworks { Current, Dikes, Ditches, HighGround }
import ./ground { Ground }
import ./layout { surface, variety }
import ./sea { Sea }
import ./sprites { Cottage, Cow, LiftBadge, Mill, Stump, Village }

// The picture is a stack of layers, so that a turning sail doesn't repaint the fields under it.
view Layer(children: view(), is_foremost: Bool = false) {
  <svg
    class="layer"
    class.foremost={is_foremost}
    viewBox="0 0 {layout.width} {layout.height}"
    aria-hidden="true"
  >
    children()
  </svg>
}

pub view Scene(water: Water, origin: Spot) {
  <Layer><Sea tiles={water.tiles}/></Layer>
  <Layer>
    <Ground water={water} origin={origin}/>
    <Ditches water={water}/>
  </Layer>
  <Layer><Current water={water}/></Layer>
  <Layer>
    <Dikes tiles={water.tiles}/>
    <HighGround tiles={water.tiles}/>
  </Layer>
  <Layer>
    <Buildings water={water}/>
    <Stumps water={water}/>
  </Layer>
  <Layer is_foremost={true}><MillNumbers water={water}/></Layer>
}

type Figure = village | mill | cottage | cow

fn figure_at(water: Water, spot: Spot) -> Figure? {
  tile = water.tiles[spot]
  if tile.ground == :village { return :village }
  if tile.work.is_mill { return :mill }
  match try farming.planted(water, spot) {
    :cottage => :cottage
    :field if tile.age > 0 and water.is_drained(spot) and variety(spot, 5) == 0 => :cow
    else => none
  }
}

// Spots are in reading order, so nearer buildings are drawn over those behind them.
view Buildings(water: Water) {
  for spot in spots_where(spot => figure_at(water, spot) is not none) {
    figure = figure_at(water, spot) else continue
    at = surface(water, spot)
    <g class="figure" style.translate="{at.x}px {at.y}px">
      match figure {
        :village => <Village/>
        :cow => <Cow/>
        :cottage => <g class="cottage" class.awash={water.covers(spot)}>
          <Cottage kind={variety(spot, 3)}/>
        </g>
        :mill => <Mill is_turning={water.lift(spot) is not none}/>
      }
    </g>
  }
}

// These come after all the buildings, so that no mill, sail or cottage can hide one.
view Stumps(water: Water) {
  for spot in spots_where(spot => water.tiles[spot].has_stump) {
    at = surface(water, spot)
    <g class="stump" style.translate="{at.x}px {at.y}px"><Stump/></g>
  }
}

// These have a layer of their own, where no sail can pass in front of them.
view MillNumbers(water: Water) {
  for spot in spots_where(spot => water.tiles[spot].work.is_mill) {
    at = surface(water, spot)
    <g class="number" style.translate="{at.x + 16.0}px {at.y + 3.0}px">
      <LiftBadge lift={water.lift(spot)}/>
    </g>
  }
}
