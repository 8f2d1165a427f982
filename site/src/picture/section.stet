// A slice from the sea to one tile, in which each mill is a step of a staircase.
import ../rules/farming { Crop }
import ../rules/grid { Spot }
import ../rules/water { Water }
import ./sea { Boat }
import ./sprites { Cottage, Cow, Mill }

const width = 300.0
const height = 132.0
const sea_level = 48.0
const shore = 44.0

// The steps shrink to fit, however long the chain is.
data Stairs { count: Int }

fn Stairs.x(self, step: Int) -> F64 {
  shore + F64(step) * min(48.0, 150.0 / F64(max(@count - 1, 1)))
}

fn Stairs.y(self, level: Int) -> F64 { sea_level + F64(level) * 72.0 / F64(max(@count, 4)) }

pub view Section(water: Water, spot: Spot) {
  depth = water.tiles[spot].depth
  mills = water.level(spot)
  stairs = Stairs { count: max(depth, mills) }

  <svg class="section" viewBox="0 0 {width} {height}" aria-hidden="true">
    if water.is_tidal(spot) {
      <Block class="water" from={0.0} top={sea_level}/>
      <Block class="sand" from={0.0} top={stairs.y(depth)}/>
      <g transform="translate(110 {sea_level})"><Boat/></g>
    } else {
      <Polder stairs={stairs} depth={depth} mills={mills} crop={farming.planted(water, spot)}/>
      for step in 0..stairs.count {
        <Step stairs={stairs} step={step} has_mill={step < mills}/>
      }
    }
    <path class="sea-level" d="M0 {sea_level}H{width - 22.0}"/>
    <text x={width - 3.0} y={sea_level + 3.0}>"sea"</text>
    for level in 1..=depth {
      if stairs.count < 8 or level == depth {
        <text x={width - 3.0} y={stairs.y(level) + 3.0}>"−{level}"</text>
      }
    }
  </svg>
}

// Fills the picture from `top` down.
view Block(from: F64, top: F64, to: F64 = width - 22.0, ...rect) {
  <rect x={from} y={top} width={to - from} height={height - top} .../>
}

view Polder(stairs: Stairs, depth: Int, mills: Int, crop: Crop?) {
  from = stairs.x(max(mills - 1, 0))
  ground = stairs.y(depth) - 3.0

  <Block class="water" from={from} top={stairs.y(mills)}/>
  if mills < depth {
    <Block class="clay" from={from} top={ground}/>
  } else {
    <Block class="grass" from={from + 22.0} top={ground}/>
    <Block class="clay" from={from + 22.0} top={ground + 4.0}/>
    <g transform="translate({(from + width) / 2.0} {ground - 4.0})">
      match crop {
        some(:cottage) => <Cottage kind={0}/>
        some(:tulips) => for i in -2..=2 { <Tulip x={9 * i}/> }
        some(:field) => <g transform="translate(0 -2) scale(1.6)"><Cow/></g>
        none => {}
      }
    </g>
  }
}

view Tulip(x: Int) {
  <path d="M{x} 5v-9" stroke="#457a3c" stroke-width="1.5"/>
  <path d="M{x}-3q-4-1-3-8l3 3 3-3q1 7-3 8" fill="#e23b3b"/>
}

// One mill, and the water that it lifts into. A mill that's still needed is drawn faintly.
view Step(stairs: Stairs, step: Int, has_mill: Bool) {
  (x, y) = (stairs.x(step), stairs.y(step))

  if has_mill or step == 0 {
    <Block
      class="water"
      from={if step == 0 { 0.0 } else { stairs.x(step - 1) + 7.0 }}
      to={x}
      top={y}
    />
    <Block class="grass" from={x - 7.0} to={x + 7.0} top={y - 6.0}/>
    <Block class="clay" from={x - 7.0} to={x + 7.0} top={y - 2.0}/>
    <Block class="clay" from={0.0} to={x} top={y + (if step == 0 { 22.0 } else { 10.0 })}/>
    if has_mill {
      <Block class="clay" from={x} to={x + 23.0} top={stairs.y(step + 1) + 10.0}/>
    }
  }
  <g
    class={if has_mill { "built" } else { "wanted" }}
    transform="translate({x} {y - 7.0}) scale(0.6)"
  >
    <Mill is_turning={has_mill}/>
  </g>
}
