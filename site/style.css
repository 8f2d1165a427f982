@import "stet/look";

@palette { color: #1d4788; gray: warm }

:root {
  --font-heading: "Iowan Old Style", "Palatino Linotype", Palatino, Georgia, "Liberation Serif", serif;
  --font-size: 15px;
  --delft: #1d4788;
  --sea: #245f82;
  --paper: #faf5e8;
  --rule: #ddd3ba;
  --faded: #675f4e;
  --alarm: #c2371f;
}

h2 { font-family: var(--font-heading) }

.game { display: grid; grid-template: "map title" auto "map side" minmax(0, 1fr) / minmax(0, 1fr) 21.5rem; height: 100dvh }

.game > header { grid-area: title; display: flex; align-items: center; padding: 14px 12px 8px 20px; background: var(--paper) }
h1 { flex: 1; margin: 0; color: var(--delft); font-size: 1.55rem; font-style: italic }

main { grid-area: map; display: grid; grid-template: minmax(0, 1fr) auto auto / minmax(0, 1fr); padding-bottom: 14px; overflow: hidden; background: var(--sea) }
.stage { position: relative; display: grid; place-items: center; container-type: size }

aside { grid-area: side; display: flex; flex-direction: column; gap: 14px; padding: 0 20px 16px; overflow-y: auto; background: var(--paper) }

.board { position: relative; width: min(100cqw, 100cqh * 1104 / 714); aspect-ratio: 1104 / 714; user-select: none; isolation: isolate }

.tray {
  display: flex;
  flex-wrap: wrap;
  justify-content: center;
  justify-self: center;
  margin-inline: 8px;
  border-radius: 14px;
  background: var(--paper);
  box-shadow: 0 4px 18px #06233855;
}

/* The rings run from warm to cool, oldest first. */
.ring-0 { --tint: #d9604c }
.ring-1 { --tint: #e7804f }
.ring-2 { --tint: #efa058 }
.ring-3 { --tint: #f2bf66 }
.ring-4 { --tint: #eeda7c }
.ring-5 { --tint: #cbd67e }
.ring-6 { --tint: #9fcb87 }
.ring-7 { --tint: #74bd9b }
.ring-8 { --tint: #66aeb8 }
.ring-9 { --tint: #7f9fd0 }

@media (height < 700px) { aside { gap: 6px; padding-bottom: 10px } }

@media (width < 960px) {
  .game { grid-template: "title" auto "map" auto "side" 1fr / minmax(0, 1fr); height: auto; min-height: 100dvh }
  .game > header { padding-block: 6px }
  .stage { height: min(78vw, 100dvh - 9rem) }
  aside { padding-top: 14px; overflow: visible }
}

@media (prefers-reduced-motion: reduce) {
  * { animation: none !important; transition: none !important }
}
