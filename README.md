# Land Below the Sea

A game about winning a small country from a tidal flat. You have from 1600 to 1700, in ten turns. It ends with an old map of your land, whose rings are numbered and colored in the order that you won them.

It's a page of HTML and SVG, written in Stet. Stet's pages are experimental, and this one has only been tried in Chromium.

    stet run --watch     # serves it on port 8080, and needs Node 22.15 or later
    stet prove           # proves the claims
    stet test            # runs the tests, many of them in Chromium
    stet test --scripts  # also checks the colors in screenshots, and needs Python 3
    stet release         # writes the site to site/dist

## How to play

1. **Drag a ring of dikes.** Pale water is shallow and cheap. Dunes and the village are walls already.
2. **Put a mill on the dike.** It lowers the water inside by one level.
3. **To go deeper, dig a ditch from that mill to another.** A mill's number is how deep it drains. Mills can't stand side by side.
4. **Let ten years pass,** and spend the harvest. Tulips come up beside running ditches and mills, and then cottages along the walls.
5. **Keep it dry.** Land sinks a level every thirty years, and then needs another mill.
6. **Stand the storms.** They come from the west in the 1630s, from the northeast in the 1660s, and from both northwest and southwest in the 1690s. Drag Stone along the dikes that are picked out, at ƒ5 each, or shelter them behind a dune or another dike.
7. **Build again on the stumps.** A dike that a storm breaks leaves a stump, and a dike on a stump costs ƒ1.

The Look tool shows every tile's depth, and drags the map when it's zoomed in. The keys 1 to 6 choose a tool, and on the map the arrows and Enter do what the pointer does. The last thousand moves can be undone, until the page is reloaded or another tab plays. If undoing or redoing a stroke would take a dike away and flood dry land, you're asked first. The browser keeps the game.

A drag with Dike, Ditch or Stone skips every tile that's wholly out of view, and leaves it out of the hint's price. Mill and Remove do nothing if they're let go outside the map. The map doesn't pan during a drag. A line that's drawn by the keys is built whole. Once a second finger is down, on the map or beside it, no tool does anything until every finger has lifted.

## Storms

- A dike is exposed if, for one of the storm's winds, the next three tiles straight upwind are all open to the tide. Beyond the map counts as open.
- The storm strikes first when its decade passes, and takes every exposed dike without stone. All are judged at once. Mills and ditches stay. The harvest, the rings, growing and sinking follow, on the land that's left. The playback's Fields show each decade after its storm.
- A faced dike never breaks. Removing it takes its stone too, with no refund.
- The page names the next storm. With Stone in hand, the dikes that it would break are picked out. In its own turn they're picked out with any tool, along with the tiles that it would flood. The arrows and the harvest allow for it, and the reeve warns of it if dry acres are at risk.
- If it would flood a dry acre, letting those years pass asks the flood question, and so does redoing them. Undoing them is immediate.
- A golden republic takes a harvest of ƒ275. A game that was saved before there were storms has no storms or Stone to its end, and its golden republic takes ƒ340.

## Stumps

- Every dike that a storm breaks leaves a stump. One that you remove leaves none.
- A dike on a stump costs ƒ1, at any depth. It uses the stump up, and is then an ordinary dike without stone.
- A stump stays until then. Otherwise its tile is like any other: ditches and mills come and go there at their usual prices, crops grow, and Remove finds nothing on a bare one.
- The playing map shows every stump. While there's one, the hint on how to use Dike gives its price.
- A game that was begun before there were stumps has none to its end, since cheaper dikes would change its purse and its land. Its help says so.

## The rules that always hold

Besides the three in SPEC.md:

- Taking a dike away, by Remove or by undoing or redoing a stroke, never floods a dry acre until exactly the tiles that would flood have been marked and you've said yes, on that very game.
- When ten years pass, exactly the tiles that the forecast or the arrows picked out go under. No storm floods a dry acre until you've said yes, on that very game.
- A storm takes every exposed dike without stone, and nothing else that you built.
- A stump holds no water back, and shelters nothing.
- Only a storm leaves a stump, and each is good for just one dike at ƒ1.
- A drag works only on tiles that you can see.
- The price that the hint gives for a stroke is what you pay.
- While there's room in storage, every move that the page carries out is saved.
- A saved game always opens to the same land, purse and year that you left.
- A saved game outlasts a change of rules: it's always played by the rules that it was begun under. A save is a seed, its moves and the name of its rules. One that names none is from before the storms. Whoever changes a price, the coasts or any other rule of play has to keep today's rules for today's saves.

Saving has a limit: the last moves can be lost to a crash, or to two tabs that save at once. If the browser's storage is full, the page says so and play goes on unsaved. Those moves are saved with the first step for which there's room, unless another tab has saved a game meanwhile, and then they give way to that. And the page as it was before the storms, in a tab that's been open since or after a rollback, knows nothing of them: it plays a new game's save without storms, or can't read it once it has stone. The page from between the storms and the stumps can't read a new game's save at all, so a move there replaces it, and keeps its text under the key "game.unread".

## Limits

- Rings colors the land that's kept at the end, from the decade when it was won, even in a decade that it spent under water. Fields shows each decade as it was.
- While the storage stays full, a notice that was dismissed doesn't come back.
- A drag cuts corners, with Stone too.
- The ending's buttons start a new game unasked, and Undo brings the country back only until a reload.
- On a small screen, Undo's question and the ending don't scroll to the map.

## What's proved, and what's tested

These rules are proved for every map and every move. The claims are in site/src/rules, site/src/picture/labels.stet and at the top of site/src/app.stet. They cover what the game works out, and not what the page shows.

**Water**

- **A basin drains only if it's fully enclosed.** No tile is dry if the sea can reach it without crossing a dike or high ground. Every coast has open sea all around it.
- **It also needs an unbroken chain of lifts to the sea.** A line of ditches and mills leads from each dry tile's basin to the sea, with a mill for every level of that tile's depth. Such a chain does drain the tile, unless a shortcut bypasses too many of its mills.
- **No mill lifts more than one level.** A ditch lifts nothing, and a basin stands at the level of the mill that drains it.

**Floods**

- **Exactly the tiles that would flood are picked out,** before a dike is removed or any other work is done. They're those that are above water now, and under it afterward.
- **The flood question comes first.** These three are done only from the question, and only on the game that its marks were worked out for:
  - work with a tool that floods any tile
  - undoing or redoing a stroke, if that takes a dike away and floods a dry acre
  - ten years, new or redone, whose storm floods a dry acre
- **When ten years pass, exactly the tiles that the forecast or the arrows picked out go under.** No tile has both. Just the dikes in the forecast are lost, and the harvest is paid on the land that the forecast leaves.

**Storms and stumps**

- **A storm takes every exposed dike without stone, and nothing else.** Storms come in just the three decades, from the winds given above, and judge all the dikes at once. The harvest, the rings and sinking go by the land that's left.
- **The reeve warns of a storm exactly when it's due and would flood a dry acre,** unless the sea is in a field already.
- **Only a storm leaves a stump.** Every dike that it breaks leaves one, except in a game from before the stumps. The stump stays until a dike is built on it.
- **A stump is good for just one dike at ƒ1,** at any depth. That dike has no stone, and every other dike costs more.
- **A stump holds no water back, and shelters nothing.**

**Tools**

- **The preview is exact:** the tiles that would be worked on, those that would drain, and what the move takes from the purse.
- **A tool changes only the purse and what stands under its stroke.** The purse is never overdrawn, and work that's refused changes nothing.
- **Of the tools, only Remove takes away a dike or its stone.** Only Stone faces a dike, and only in a game with storms. Work on one tile never builds over a mill, or takes down a mill and its dike together.
- **A stroke tries each of its tiles in turn.** Work that isn't refused is done and paid for, so a stroke skips a tile that's too dear and builds cheaper ones beyond. That work is refused only for a good reason, such as its price or a mill next door, is only tested.

**The first ring**

- **The reeve says to close a ring exactly when nothing is enclosed, and you can afford a dike or have an idle mill,** unless the sea is in a field. A dike takes ƒ2, or ƒ1 while there's a stump. Which mills he counts as idle is only tested.
- **While nothing is enclosed, he says to wait for the harvest only if no tile would take a dike.**

**The years, and saves**

- **Only dry land sinks,** by one level after each thirty dry years in a row. Nothing sinks past five levels, or in the last decade.
- **A tile belongs to the ring of the first decade that it spent dry.** At the end, every dry tile is in exactly one ring. The rings are listed oldest first, none is empty, and a label stands on its own ring's land.
- **A saved game replays as its moves in order,** by the rules that the save names. Each move keeps the rules above for water, storms, tools and years, even if the save was edited by hand.
- **Starting a new game gives one with storms and stumps.**

The proofs cover calls that return. Working out the water is also proved to end, and never to panic.

**Everything else is only tested.** The rules above depend on these parts:

- **What the page shows.** That means all drawing and wording, including the marks, the dotted line, the hint's price and the last map's labels. It also means that the forecast, the arrows and the playback are given the right game and decade. Tests read these back in a few games, and test/colors.py checks their colors in screenshots. The animations and the rest of the looks have no tests.
- **The controls:** which tiles a drag passes over and which of those are in view, that a second finger calls it off, that a double click stops at a dialog, that only "Let it flood" says yes, and that the cursor stays in view.
- **Undo and Redo:** that they lead only to games that you've had, and that a no leaves their steps as they were. An Undo or Redo that isn't listed under Floods happens at once, even if it floods, as undoing a mill can.
- **Saving:** that a move is stored, also after the storage has been full, that two tabs don't overwrite each other, and which rules a first visit or an old save gets.
- **The other rules of play:** the coasts' shapes, the other prices, what each tool leaves on a tile, what grows and what it pays, how a stump's tile is farmed and built on, the ranks, which storm is next, and the rest of the advice.

The water and the storms are also compared with plain models on generated maps, random strokes with a plain price list, and random drags with a plain model of what's in view. REVIEWS.md has what two reviews found, and what came of it.

## What the brief left open

- A basin has one water level, so a short chain uncovers its shallows and leaves a lake. A mill on an inner dike draws from both sides.
- Water settles at once. If an inner dike is removed, the two basins become one, with the better of their chains.
- A removed dike's own tile is marked if water would cover it. Tiles that are already under water aren't.
- In a flood question, the tiles that the sea takes look different from those that only lose their chain of mills. If there are both, it counts each.
- The dotted line shows whenever the reeve says to close a ring. With an idle mill he says so even on an empty purse, since the mill can be sold.
- The reeve warns of a storm in its own turn only, so as not to drown out the advice of the decades before. The line that names the next storm always says how many dikes it would break.
- A storm's forecast and its question include the broken dikes' own tiles. The arrows stay during its question, and the dikes that Stone picks out don't.
- The rank that's shown during play goes by the harvest that would really be paid.
- A storm is shown striking for a few seconds, also on Redo and in the playback, but not after Undo or a reload.
- A stump is three snapped piles, drawn in front of whatever else is on its tile. The ending's Fields show them too, and its Rings don't. The Dike button gives the prices by depth alone.
- Taking a mill off a faced dike leaves the stone. If a game without Stone comes back while it's in hand, the tool is Dike.
- For half a second after a click or tap closes a dialog, another at the same place does nothing. So it is after the flood question, if the page is scrolled.
- Pressing Undo or Redo during the flood question does what it would do without it: it asks, or takes a step that needs no question and puts the question away.
- The map is in view where it's inside both its frame and the window, and not under the zoom buttons or a storm's news. A drag goes by what's in view when it's let go.
- After an arrow, Enter or Space on the map, the cursor's whole tile is in view, except during a drag. The map keeps its zoom, and it pans, or the page scrolls, only if that's needed. The zoom buttons move to the other side when the cursor gets under them.
- Half a second after the flood question appears, the map zooms out to show every mark. It doesn't zoom back in. For a storm, the page also scrolls back up to the map.
- A tab that has missed another's moves catches up at your next move, Undo, Redo or new game, and drops that step. If the save was only cleared or damaged, a tab with unsaved moves keeps its game, and saves that.
- A save that can't be read gives a new game, and the page says so until the next move or new game. That's when the old text is moved to the key "game.unread".
- Only a mill can take water across a dike. A mill is refunded when it's taken down, and nothing else is.
- Flooded land keeps its tulips and cottages if it's drained again before the decade ends.
- Nothing sinks past five levels, or in the last decade, when there would be no turn left to save it.
- A country is ranked by its last harvest. Land that's under water at the end is in no ring.
- The last map shows the village as a church, clear of every label.
- A ring has its number in each basin that it lies in at the end, on one of its own tiles. Its name appears once at most, where there's room. The list has every name.

## The code

In site/src, rules/ has the game, with no vars or views. Start with water.stet, and see fair_play.stet for what a move may do. picture/ draws it, picture/sight.stet says what's in view, and views/ has the controls. session.stet keeps the game, and hand.stet the stroke that's being made or the step that's being asked about. rules/breach.stet says which steps those are. rules/storm.stet has the storms, and rules/forecast.stet what one would do if the years passed now. rules/stumps.stet has the claims about stumps.

It uses Stet's look, icons, dialog, tabs, tooltips, shortcuts, extra/zoomable and extra/undo. It leaves out these parts:

- The question before a flood isn't a dialog, which would cover the marks, or a toast, which would go away unanswered.
- The list of rings isn't an extra/data_table. It's the key to the map, and its one order is the point of it.
