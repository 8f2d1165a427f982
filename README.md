# Land Below the Sea

A game about winning a small country from a tidal flat. You have from 1600 to 1700, in ten turns. It ends with an old map of your land, whose rings are numbered and colored in the order that you won them.

It's a page of HTML and SVG, written in Stet. Stet's pages are experimental, and this one has only been tried in Chromium.

    stet run --watch     # serves it on port 8080, and needs Node 22.15 or later
    stet prove           # proves the claims
    stet test            # runs the tests, many of them in Chromium
    stet test --scripts  # also checks the colors in screenshots, and needs Python 3
    stet release         # writes the site to site/dist

## How to play

1. **Drag a ring of dikes.** Pale water is shallow and cheap. Dunes and the village are walls already.
2. **Put a mill on the dike.** It lowers the water inside by one level.
3. **To go deeper, dig a ditch from that mill to another.** A mill's number is how deep it drains. Mills can't stand side by side.
4. **Let ten years pass,** and spend the harvest. Tulips come up beside running ditches and mills, and then cottages along the walls.
5. **Keep it dry.** Land sinks a level every thirty years, and then needs another mill.
6. **Stand the storms.** They come from the west in the 1630s, from the northeast in the 1660s, and from both northwest and southwest in the 1690s. Drag Stone along the dikes that are picked out, at ƒ5 each, or shelter them behind a dune or another dike.
7. **Build again on the stumps.** A dike that a storm breaks leaves a stump, and a dike on a stump costs ƒ1.

The Look tool shows every tile's depth, and drags the map when it's zoomed in. The keys 1 to 6 choose a tool, and on the map the arrows and Enter do what the pointer does. The last thousand moves can be undone, until the page is reloaded or another tab plays. If undoing or redoing a stroke would take a dike away and flood dry land, you're asked first. The browser keeps the game.

## Storms

- A dike is exposed if, for one of the storm's winds, the next three tiles straight upwind are all open to the tide. Beyond the map counts as open.
- The storm strikes first when its decade passes, and takes every exposed dike without stone. All are judged at once. Mills and ditches stay. The harvest, the rings, growing and sinking follow, on the land that's left. The playback shows each decade after its storm.
- A faced dike never breaks. Removing it takes its stone too, with no refund.
- The page names the next storm. With Stone in hand, the dikes that it would break are picked out. In its own turn they're picked out with any tool, along with the tiles that it would flood. The arrows and the harvest allow for it, and the reeve warns of it if dry acres are at risk.
- If it would flood a dry acre, letting those years pass asks the flood question, and so does redoing them. Undoing them is immediate.
- A golden republic takes a harvest of ƒ275. A game that was saved before there were storms has no storms or Stone to its end, and its golden republic takes ƒ340.

## Stumps

- Every dike that a storm breaks leaves a stump. One that you remove leaves none.
- A dike on a stump costs ƒ1, at any depth. It uses the stump up, and is then an ordinary dike without stone.
- A stump stays until then. Otherwise its tile is like any other: ditches and mills come and go there at their usual prices, crops grow, and Remove finds nothing on a bare one.
- The playing map shows every stump. While there's one, the hint on how to use Dike gives its price.
- A game that was begun before there were stumps has none to its end, since cheaper dikes would change its purse and its land. Its help says so.

## The rules that always hold

Besides the three in SPEC.md:

- Taking a dike away, by Remove or by undoing or redoing a stroke, never floods a dry acre until exactly the tiles that would flood have been marked and you've said yes, on that very game.
- When ten years pass, exactly the tiles that the forecast or the arrows picked out go under. No storm floods a dry acre until you've said yes, on that very game.
- A storm takes every exposed dike without stone, and nothing else that you built.
- A stump holds no water back, and shelters nothing.
- Only a storm leaves a stump, and each is good for just one dike at ƒ1.
- The price that the hint gives for a stroke is what you pay.
- A saved game always opens to the same land, purse and year that you left.
- A saved game outlasts a change of rules: it's always played by the rules that it was begun under. A save is a seed, its moves and the name of its rules. One that names none is from before the storms. Whoever changes a price, the coasts or any other rule of play has to keep today's rules for today's saves.

Saving has a limit: the last moves can be lost to a crash, or to two tabs that save at once. If the browser's storage is full, the page says so and play goes on unsaved. And the page as it was before the storms, in a tab that's been open since or after a rollback, knows nothing of them: it plays a new game's save without storms, or can't read it once it has stone. The page from between the storms and the stumps can't read a new game's save at all, so a move there replaces it, and keeps its text under the key "game.unread".

## What's proved, and what's tested

These are proved for every map and every move, in site/src/rules, site/src/picture/labels.stet and at the top of site/src/app.stet. The proofs cover calls that return. Working out the water is also proved to end, and never to panic.

- **A basin drains only if it's fully enclosed.** No tile is dry if the sea has any way to it that doesn't cross a dike or high ground. Every coast has open sea all around its rim, and inside that a tile touches just the six around it.
- **It also needs an unbroken chain of lifts to the sea.** Each dry tile has a mill in or beside its basin, and a line of ditches and mills from there to the sea, with a mill for every level that the tile lies below it. Such a chain does drain the tile, unless a shortcut bypasses too many of its mills.
- **No mill lifts more than one level.** A mill draws from at most one level below any sea, ditch or mill beside it. A ditch lifts nothing, and a basin stands at the level of the mill that drains it.
- **Exactly the tiles that would flood are picked out** before a dike is removed, or any other work is done: those that are above water now, and under it afterward. They include every dry field that the sea would have a way into. The tiles that the preview would work on and those that would drain are exact too, and its price is what the move takes from the purse. That the hint prints that price is only tested.
- **New work that floods is done only from the flood question,** while that's being asked, and only on the game that its marks were worked out for. No handler or task outside the question can do it, and the game that's passed on to be saved has just that one move more. A new game may be started at any time. That the marks and the question are drawn, that only "Let it flood" says yes, and that the game is then stored, unless another tab has changed it, are only tested.
- **So is undoing or redoing a stroke, if that takes a dike away and floods a dry acre.** The question is about that very step, and picks out exactly the tiles that it floods. Apart from redoing a storm, every other Undo and Redo happens at once, even one that floods, as a mill's can. That's only tested, and so is that a no leaves the same steps to undo and redo.
- **So are ten years whose storm would flood a dry acre,** whether they're new or redone. The question picks out exactly the storm's flood, on that very game. That other years pass at once, that undoing a storm does too, and the count of dikes in the question, are only tested.
- **A storm takes every exposed dike without stone, and changes nothing else but to leave their stumps.** It comes in just the three decades, from those winds, and each dike is judged by the tide as it stood before. The harvest, the rings and sinking go by the land that it leaves.
- **Only a storm leaves a stump, and each is good for just one dike at ƒ1.** Every dike that a storm breaks leaves one, except in a game from before the stumps, which never has any. It stays through every move until a dike is built on it, and is then gone. That dike takes ƒ1 at any depth and has no stone, and every other dike takes more.
- **A stump holds no water back, and shelters nothing.** With or without any stumps, the same tiles are tidal, wet and dry, and a storm breaks the same dikes. That a stump's tile is farmed as usual, and takes ditches and mills at their usual prices, is only tested.
- **When ten years pass, exactly the tiles that the forecast or the arrows picked out go under,** and no tile has both. Just the dikes in the forecast are lost, and the harvest that's paid is the one on the forecast's land. The reeve warns of a storm exactly when it's due and would flood a dry acre, unless the sea is in a field already. Which storm the page names, and so which dikes Stone picks out in earlier turns, is only tested.
- **A tile belongs to the ring of the first decade that it spent dry,** however many moves follow. The rings are listed oldest first, and none is empty. At the end, every dry tile is in exactly one. A ring is divided into its land in each basin, with none left out, and a label stands on a tile of the part that it's for. That each part gets one label, with the right number, clear of the others and the church, is only tested.
- **Only dry land sinks,** by one level after each thirty dry years in a row, within the limits given below. The arrows pick out exactly the land that would outlast any storm, and still be under water if ten years pass now. The year that the survey foretells is only tested.
- **A tool changes only the purse and what stands on the flat under its stroke,** and of the tools only Remove takes a dike or its stone away. Only Stone faces a dike, and only in a game with storms. Work on one tile never destroys a mill by building on it, or takes down a mill and its dike together. The purse is never overdrawn, and a stroke that's wholly refused changes nothing. Until the game ends, work on one tile is done and paid for unless it's off the flat, too dear, in the way of other work, a mill beside a mill, a removal of nothing, or stone for anything but an unfaced dike in a game with storms. A longer stroke does just that on each of its tiles in turn, so it skips one that's too dear and builds any cheaper ones beyond. Which tiles a drag passes over is only tested.
- **A saved game replays as its moves in order,** each of which keeps the rules for water, storms, rings, sinking and tools, even if the save was edited by hand. Every move is played by the rules that the save names, no move changes those, and every new game that's started from the page has storms and stumps. That a first visit's has them too, that a save which names no rules has neither, and the ranks, are only tested. The playback gets each decade as it stood after its storm.

No proof says what's drawn. Tests read back where the marks, the forecast, arrows, stone, stumps, fields, mills, rings, labels and church are, in a few games. test/colors.py checks in screenshots that just the tiles that the sea would flood are red, that those which lose their chain are violet, that the forecast leaves most of each field as it was, that no sail hides a mill's number, that no mill, ditch, crop or forecast hides a stump, that each tile of the last map has its own ring's color, and that junctions are solid on both maps.

Everything else is only tested. That includes the shape of the coasts, the other prices, what each tool leaves on a tile, what grows and what it pays, the rest of the advice, saving and undo, keeping the cursor in view, and playing in two tabs. The water and the storms are also compared with plain models on generated maps, and random strokes with a plain price list. Tests see when a storm is shown striking, but the animations and the rest of the looks have none.

## What the brief left open

- A basin has one water level, so a short chain uncovers its shallows and leaves a lake. A mill on an inner dike draws from both sides.
- Water settles at once. If an inner dike is removed, the two basins become one, with the better of their chains.
- A removed dike's own tile is marked if water would cover it. Tiles that are already under water aren't.
- In a flood question, the tiles that the sea takes look different from those that only lose their chain of mills. If there are both, it counts each.
- The reeve warns of a storm in its own turn only, so as not to drown out the advice of the decades before. The line that names the next storm always says how many dikes it would break.
- A storm's forecast and its question include the broken dikes' own tiles. The arrows stay during its question, and the dikes that Stone picks out don't.
- The rank that's shown during play goes by the harvest that would really be paid.
- A storm is shown striking for a few seconds, also on Redo and in the playback, but not after Undo or a reload.
- A stump is three snapped piles, drawn in front of whatever else is on its tile. The ending's Fields show them too, and its Rings don't. The Dike button gives the prices by depth alone.
- Taking a mill off a faced dike leaves the stone. If a game without Stone comes back while it's in hand, the tool is Dike.
- Pressing Undo or Redo during the flood question does what it would do without it: it asks, or takes a step that needs no question and puts the question away.
- After an arrow, Enter or Space on the map, the cursor's whole tile is in view. The map keeps its zoom, and it pans, or the page scrolls, only if that's needed. The zoom buttons move to the other side when the cursor gets under them.
- Half a second after the flood question appears, the map zooms out to show every mark. It doesn't zoom back in. For a storm, the page also scrolls back up to the map.
- A tab that has missed another's moves catches up at your next move, Undo, Redo or new game, and drops that step.
- A save that can't be read gives a new game, and the page says so until the next move or new game. That's when the old text is moved to the key "game.unread".
- Only a mill can take water across a dike. A mill is refunded when it's taken down, and nothing else is.
- Flooded land keeps its tulips and cottages if it's drained again before the decade ends.
- Nothing sinks past five levels, or in the last decade, when there would be no turn left to save it.
- A country is ranked by its last harvest. Land that's under water at the end is in no ring.
- The last map shows the village as a church, clear of every label.
- A ring has its number in each basin that it lies in at the end, on one of its own tiles. Its name appears once at most, where there's room. The list has every name.

## The code

In site/src, rules/ has the game, with no vars or views. Start with water.stet, and see fair_play.stet for what a move may do. picture/ draws it, and views/ has the controls. session.stet keeps the game, and hand.stet the stroke that's being made or the step that's being asked about. rules/breach.stet says which steps those are. rules/storm.stet has the storms, and rules/forecast.stet what one would do if the years passed now. rules/stumps.stet has the claims about stumps.

It uses Stet's look, icons, dialog, tabs, tooltips, shortcuts, extra/zoomable and extra/undo. It leaves out these parts:

- The question before a flood isn't a dialog, which would cover the marks, or a toast, which would go away unanswered.
- The list of rings isn't an extra/data_table. It's the key to the map, and its one order is the point of it.
