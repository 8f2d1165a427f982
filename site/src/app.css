.game { display: grid; grid-template: "map title" auto "map side" minmax(0, 1fr) / minmax(0, 1fr) 21.5rem; height: 100dvh }

header { grid-area: title; display: flex; align-items: center; padding: 14px 12px 8px 20px; background: var(--paper) }
h1 { flex: 1; margin: 0; color: var(--delft); font-size: 1.55rem; font-style: italic }

main { grid-area: map; display: grid; grid-template: minmax(0, 1fr) auto auto / minmax(0, 1fr); padding-bottom: 14px; overflow: hidden; background: var(--sea) }
.stage { display: grid; place-items: center; container-type: size }

aside { grid-area: side; display: flex; flex-direction: column; gap: 14px; padding: 0 20px 16px; overflow-y: auto; background: var(--paper) }

@media (width < 960px) {
  .game { grid-template: "title" auto "map" auto "side" 1fr / minmax(0, 1fr); height: auto; min-height: 100dvh }
  header { padding-block: 6px }
  .stage { height: min(80vw, 100dvh - 9rem) }
  aside { padding-top: 14px }
}
