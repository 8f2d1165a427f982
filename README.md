# Land Below the Sea

A game about winning a small country from a tidal flat. You have from 1600 to 1700, in ten turns. It ends with an old map of your land, whose rings are numbered and colored in the order that you won them.

It's a page of HTML and SVG, written in Stet. Stet's pages are experimental, and this one has only been tried in Chromium.

    stet run --watch    # serves it on port 8080, and needs Node 22.15 or later
    stet prove          # proves the claims
    stet test           # runs the tests, many of them in Chromium
    stet release        # writes the site to site/dist

## How to play

1. **Drag a ring of dikes.** Pale water is shallow and cheap. Dunes and the village are walls already.
2. **Put a mill on the dike.** It lowers the water inside by one level.
3. **To go deeper, dig a ditch from that mill to another.** A mill's number is how deep it drains. Mills can't stand side by side.
4. **Let ten years pass,** and spend the harvest. Tulips come up beside running ditches and mills, and then cottages along the walls.
5. **Keep it dry.** Land sinks a level every thirty years, and then needs another mill.

The Look tool shows every tile's depth, and drags the map when it's zoomed in. The keys 1 to 5 choose a tool, and on the map the arrows and Enter do what the pointer does. Any move can be undone until the page is reloaded. The browser keeps the game.

## The rules that it keeps

These are proved for every map and every move, in site/src/rules. The proofs cover calls that return: that the search always ends is only tested.

- **A basin drains only if it's fully enclosed.** No tile is dry if the sea has any way to it that doesn't cross a dike or high ground.
- **It also needs an unbroken chain of lifts to the sea.** Each dry tile has a mill in or beside its basin, and a line of ditches and mills from there to the sea, with a mill for every level that the tile lies below it. Such a chain does drain the tile, unless a shortcut bypasses too many of its mills.
- **No mill lifts more than one level.** A mill draws from at most one level below any sea, ditch or mill beside it. A ditch lifts nothing, and a basin stands at the level of the mill that drains it.
- **Exactly the tiles that would flood are picked out** before a dike is removed, or any other work is done: those that are above water now, and under it afterward. They include every dry field that the sea would have a way into. Drawing the marks, and waiting for an answer, are only tested.
- **A tile belongs to the ring of the first decade that it spent dry,** for good, and the rings are listed oldest first. Drawing them is only tested.
- Only dry land sinks, by one level at a time. The purse is never overdrawn, and refused work changes nothing.

Everything else is only tested. That includes which hexagons touch, the coasts, the prices, what grows and when it sinks, the advice, saving and undo, and what the page shows. The water is also compared with a plain model on generated maps. The animations and the looks have no tests.

## What the brief left open

- A basin has one water level, so a short chain uncovers its shallows and leaves a lake. A mill on an inner dike draws from both sides.
- Water settles at once. If an inner dike is removed, the two basins become one, with the better of their chains.
- A removed dike's own tile is marked if water would cover it. Tiles that are already under water aren't.
- Only a mill can take water across a dike. A mill is refunded when it's taken down, and nothing else is.
- Flooded land keeps its tulips and cottages if it's drained again before the decade ends.
- Nothing sinks past five levels, or in the last decade, when there would be no turn left to save it.
- A country is ranked by its last harvest. Land that's under water at the end is in no ring.
- A saved game is its seed and its moves, which are played again when it's opened. So changing a price or the coasts changes the games that people have saved.

## The code

In site/src, rules/ has the game, with no vars or views. Start with water.stet. picture/ draws it, and views/ has the controls. session.stet keeps the game, and hand.stet the stroke that's being made.

It uses Stet's look, icons, dialog, tooltips, shortcuts, extra/zoomable and extra/undo. It leaves out these parts:

- The question before a flood isn't a dialog, which would cover the marks, or a toast, which would go away unanswered.
- The list of rings isn't an extra/data_table. It's the key to the map, and its one order is the point of it.
