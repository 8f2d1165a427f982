// Things that stand up from the ground. Each is drawn with its foot at the origin.

pub view Mill(is_turning: Bool) {
  <g class="mill" class.turning={is_turning}>
    <ellipse class="shadow" cx="5" cy="4" rx="17" ry="6"/>
    <path d="M-12 2v-7h24v7q-12 6-24 0" fill="#a5523a"/>
    <path d="M-12-4Q-7-16-6-30H6Q7-16 12-4Q0 0-12-4" fill="#6a5540"/>
    <path d="M2-30h4Q7-16 12-4L4-2Z" fill="#4d3d2f"/>
    <path d="M-8-29q0-10 8-11q8 1 8 11z" fill="#2d5744"/>
    <path d="M-2.5 5v-8h5v8z" fill="#f7efdc"/>
    <g transform="translate(0 -31)">
      <g class="sails">
        for quarter in 0..4 {
          <g transform="rotate({90 * quarter + 45})">
            <path class="cloth" d="M0-7h7v-21h-7zM0-14h7M0-21h7"/>
            <path class="stock" d="M0 0v-29"/>
          </g>
        }
      </g>
      <circle r="2.4" fill="#d8452f"/>
    </g>
  </g>
}

pub view Cottage(kind: Int) {
  <g class="house kind-{kind}">
    <ellipse class="shadow" cx="3" cy="6" rx="18" ry="5"/>
    <circle cx="14" cy="-9" r="7" fill="#39713f"/>
    <circle cx="12.5" cy="-11" r="4.5" fill="#529150"/>
    <path class="wall" d="M-14 5v-10l7-10 7 10h13v9L0 7z"/>
    <path d="M0 7v-12h13v9z" fill="#0003"/>
    <path class="roof" d="M-7-16 7-18l8 12L0-3z"/>
    <path d="M-15-4l8-12 7 12" fill="none" stroke="#fff" stroke-width="1.4"/>
    <path d="M-11-3h3v4h-3zM-6-2h3v8h-3zM4-1h5v3h-5z" fill="#fff5d6"/>
  </g>
}

pub view Village() {
  <g transform="translate(-13 -3) scale(0.7)"><Cottage kind={0}/></g>
  <ellipse class="shadow" cx="8" cy="3" rx="18" ry="5"/>
  <path d="M3 3v-13h19v11z" fill="#b9694a"/>
  <path d="M3-9v-12h15l5 11z" fill="#49586b"/>
  <path d="M-6 4v-32h11v32z" fill="#cf8160"/>
  <path d="M-7.5-28-0.5-52 6.5-28z" fill="#49586b"/>
  <path d="M-2.5 4v-7q2-3 4 0v7zM9-6h2v5h-2zM15-6h2v5h-2z" fill="#493329"/>
  <circle cx="-0.5" cy="-21" r="2.7" fill="#fff5d6"/>
  <path d="M-0.5-51v-9l10 2.5-10 2.5" fill="#f58220" stroke="#f58220"/>
  <g transform="translate(-9 10) scale(0.6)"><Cottage kind={1}/></g>
}

pub view Cow() {
  <path d="M-4 0v4M3 0v4" stroke="#333" stroke-width="1.4"/>
  <rect
    x="-5.5"
    y="-5"
    width="10"
    height="6.5"
    rx="2.5"
    fill="#fff"
    stroke="#333"
    stroke-width="0.5"
  />
  <path d="M-3-5h4l-1 4h-3zM4-4h3l1 4h-4z" fill="#333"/>
}

// The snapped piles of a dike. They stand toward the front of the tile, at the foot of any mill.
pub view Stump() {
  <ellipse class="shadow" cx="-2" cy="11" rx="18" ry="5.5"/>
  for (x, y, height) in [(-13, 10, 13), (9, 13, 7), (-2, 14, 10)] key x {
    <g transform="translate({x} {y})">
      <path class="pile" d="M-4 0v{-height}l3 3 2-4 3 4V0q-4 3-8 0z"/>
      <path class="splinters" d="M-4 {-height}l3 3 2-4 3 4v2h-8z"/>
    </g>
  }
}

// The number of a mill in its chain, counted from the sea. An idle mill has none.
pub view LiftBadge(lift: Int?) {
  <g class="lift" class.idle={lift is none}>
    <circle r="8"/>
    <text y="4">
      if lift is some(number) { "{number}" } else { "!" }
    </text>
  </g>
}
