@import "stet/look";

@palette { color: #1d4788; gray: warm }

:root {
  --font-heading: "Iowan Old Style", "Palatino Linotype", Palatino, Georgia, "Liberation Serif", serif;
  --font-size: 15px;
  --delft: #1d4788;
  --sea: #245f82;
  --paper: #faf5e8;
  --rule: #ddd3ba;
  --faded: #675f4e;
  --alarm: #c2371f;
}

h2 { font-family: var(--font-heading) }

@media (prefers-reduced-motion: reduce) {
  * { animation: none !important; transition: none !important }
}
