import random
import ../rules/storm { Storm, Wind }
import ./layout { Point }

const middle = Point { x: layout.width / 2.0, y: layout.height / 2.0 }

// How far the wind's course is turned, clockwise from due east.
table degrees(wind: Wind) -> Int {
  :west      => 0
  :northwest => 55
  :northeast => 125
  :southwest => -55
}

// The sky darkens once, and breakers and rain sweep over the map from each of the storm's winds.
pub view Gale(storm: Storm) {
  <svg
    class="gale"
    viewBox="0 0 {layout.width} {layout.height}"
    preserveAspectRatio="xMidYMid slice"
    aria-hidden="true"
  >
    for wind in storm.winds {
      <g class="wind-{wind.name}" transform="translate({middle.pair()}) rotate({degrees(wind)})">
        <path class="rain" d={scattered(500, "h70")}/>
        <path class="breakers" d={scattered(120, "q22 26 0 52")}/>
      </g>
    }
  </svg>
}

// Copies of a shape, over a band that's long enough to keep the map covered as it blows by.
fn scattered(count: Int, shape: Str) -> Text {
  var rng = random.new(1), path = ""
  for _ in 0..count {
    path += "M{rng.below(3000) - 2200} {rng.below(1400) - 700}{shape}"
  }

  path
}
