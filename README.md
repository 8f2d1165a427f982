# Land Below the Sea

This is a game about winning a small country from a tidal flat, with dikes, ditches and windmills. You have ten turns, from 1600 to 1700. It ends with an old map of your land, whose rings are numbered and colored in the order that you won them.

It's a page of HTML and SVG, written in Stet. Stet's pages are experimental, and this one has only been tried in Chromium.

## Win your first land

With Stet and Node 22.15 or later, run this in the project's folder, and open http://127.0.0.1:8080.

    stet run --watch

A first visit begins on the first coast, with ƒ60 and Dike in hand.

1. Drag along the dotted line, all the way around the village. Its 18 dikes leave ƒ24, and the reeve, who advises you, says "Now lift the water out".
2. Choose Mill, and click the dike three tiles east of the village. That leaves ƒ9, and 18 acres come up dry.
3. Press "Let ten years pass". The harvest brings your purse to ƒ57.

Spend it on more rings, and on longer chains: dig a ditch inward from a mill, and put another mill at its end. Before the 1630s pass, drag Stone along the dikes that are picked out.

## What's proved, and what's only tested

Each subject below lists its proved rules first. Those hold for every map and every move. They cover what the game works out, in calls that return. Working out the water is also proved to end, and never to panic.

Everything else is only tested. That includes the coasts' shapes, and all that the page shows: the marks, the hint, the labels, and whether the forecast, the arrows and the playback are for the right game and decade. Tests read these back in a few games, and check their colors in screenshots. They also compare the water, the storms, strokes and drags with plain models, on random input. The animations and the rest of the looks have no tests.

    stet prove           # proves the claims
    stet test            # runs the tests, many of them in Chromium
    stet test --scripts  # also checks the colors, and needs Python 3
    stet release         # writes the site to site/dist

## The rules

These are the rules of a game that's begun today, and "Saving" says how older ones differ. A rule in **bold** must always hold, whatever else is changed.

### Water

These are proved:

- **A basin drains only if it's fully enclosed** by dikes, dunes or the village. Every coast has open sea all around it.
- **It also needs an unbroken chain of ditches and mills to the sea,** with a mill for every level of a tile's depth. Such a chain does drain the tile, unless a shortcut bypasses too many of its mills.
- **No mill lifts more than one level.** A ditch lifts nothing, and a basin stands at the level of the mill that drains it.

These are only tested:

- A mill's number is how deep it drains. A basin has one level, so a short chain uncovers its shallows and leaves a lake.
- Only a mill takes water across a dike. On an inner dike, it draws from both sides.
- Water settles at once. If an inner dike is removed, the two basins become one, with the better of their chains.

### Tools

These are proved:

- A stroke's preview has exactly the tiles that would be worked on, and those that would drain. **Its price, which the hint gives, is what you pay.**
- A tool changes only the purse and what stands under its stroke. The purse is never overdrawn, and refused work changes nothing.
- A stroke tries each tile in turn, and work that isn't refused is done and paid for. So it skips a tile that's too dear, and builds cheaper ones beyond.
- Of the tools, only Remove takes away a dike or its stone, and only Stone faces a dike. Work on one tile never builds over a mill, or takes down a mill together with its dike or stone.

These are only tested:

- Work is refused only for a good reason, such as its price or high ground. Mills can't stand side by side.
- A dike costs ƒ2, ƒ5 or ƒ12, by depth, and pale water is shallow. A ditch costs ƒ2, a mill ƒ15 and stone ƒ5.
- A mill is refunded when it's taken down, and nothing else is. A dike that's removed takes its stone with it.

### The flood question

These are proved:

- **Before a dike is removed, exactly the tiles that would flood are marked,** and so it is for any other work. They're the tiles that are above water now and under it afterward, which can include the dike's own.
- **These three wait until you've said yes, on the very game that was marked:**
  - work with a tool that floods any tile
  - undoing or redoing a stroke, if that takes a dike away and floods a dry acre
  - ten years, new or redone, whose storm floods a dry acre

These are only tested:

- Only "Let it flood" says yes.
- The tiles that the sea takes look different from those that only lose their chain. If there are both, the question counts each.
- Half a second after the question appears, the map zooms out, and it doesn't zoom back in. For a storm, the page also scrolls up to the map. Undo's question doesn't scroll, and a tool's question that Enter puts in the place of another tool's doesn't zoom out again.

### Years and harvests

These are proved:

- **When ten years pass, exactly the tiles that the storm's forecast or the arrows picked out go under.** No tile has both.
- Only dry land sinks, by one level after each thirty dry years in a row. Nothing sinks past five levels, or in the last decade.

These are only tested:

- Tulips come up beside running ditches and mills, and then cottages along the walls. Both pay more than a field. Flooded land keeps them if it's drained again before the decade ends.
- A country is ranked by its last harvest, and during play by the harvest that would really be paid. A golden republic takes ƒ275.

### Storms

These are proved:

- Storms come from the west in the 1630s, from the northeast in the 1660s, and from both northwest and southwest in the 1690s.
- A dike is exposed if, for one of the storm's winds, the next three tiles straight upwind are all open to the tide or beyond the map. So a dune or another dike is shelter.
- **A storm takes every exposed dike without stone, and nothing else that you built.** All are judged at once, and they're just the dikes in its forecast.
- It strikes first when its decade passes. The harvest, the rings, growing and sinking go by the land that's left.

These are only tested:

- The page names the next storm, and says how many dikes it would break. With Stone in hand, those are picked out.
- In the storm's own turn, they're picked out with any tool, along with the tiles that it would flood. Those include the broken dikes' own, as they do in its question. During a flood question these marks go, and the arrows stay.
- A storm is shown striking for a few seconds, also on Redo and in the playback, but not after Undo or a reload.

### Stumps

These are proved:

- **Only a storm leaves a stump.** Every dike that it breaks leaves one, which stays until a dike is built on it.
- **A stump is good for just one dike at ƒ1,** at any depth. That dike has no stone, and every other dike costs more.
- **A stump holds no water back, and shelters nothing.**

These are only tested:

- Its tile is otherwise like any other. Ditches and mills come and go there at their usual prices, crops grow, and Remove finds nothing on a bare one.
- Every stump is drawn as three snapped piles, in front of whatever else is on its tile. The ending shows them in Fields, but not in Rings.
- While there's one, the hint on how to use Dike gives its price. The Dike button goes by depth alone.

### The reeve

These are proved, though the first two give way if the sea is in a field:

- He warns of a storm exactly when it's due this turn and would flood a dry acre.
- He says to close a ring exactly when nothing is enclosed, and you can afford the cheapest dike or have an idle mill to sell.
- While nothing is enclosed, he says to wait for the harvest only if no tile would take a dike.

Which mills he counts as idle is only tested, and so is the rest of his advice. The dotted line shows whenever he says to close a ring.

### The ending

These are proved:

- A tile belongs to the ring of the first decade that it spent dry. At the end, every dry tile is in exactly one ring, and land under water is in none.
- The rings are listed oldest first, none is empty, and a label stands on its own ring's land.

These are only tested:

- A ring has its number in each basin that it lies in. Its name appears once at most, where there's room, and the list has every name. The village is a church, clear of every label.
- In the playback, Fields shows each decade as it was after its storm. Rings colors the land that's kept at the end from the decade when it was won, even in a decade that it spent under water.
- The ending's buttons start a new game unasked, and only Undo brings the country back. On a small screen, the ending doesn't scroll to its map.

### Controls

These are all only tested:

- The keys 1 to 6 choose a tool. On the map, the arrows and Enter do what the pointer does. Look shows every tile's depth, and drags the map when it's zoomed in.
- **A drag works only on tiles that you can see** when you let go. The map is in view where it's inside both its frame and the window, and not under the zoom buttons or a storm's news. Dike, Ditch and Stone skip each tile that's wholly out of view, and leave it out of the price. Mill and Remove do nothing if they're let go where the map isn't in view.
- A drag cuts corners, with Stone too, and the map doesn't pan during one. A line that's drawn by the keys is built whole.
- After an arrow, Enter or Space, the cursor's whole tile is in view, except during a drag or under a storm's news. The map keeps its zoom, and it pans, or the page scrolls, only if that's needed. The zoom buttons change sides when the cursor gets under them.
- Once a second finger is down, on the map or beside it, no tool does anything until every finger has lifted.
- For half a second after a click or tap closes a dialog, another at the same place does nothing. So it is after the flood question, if the page is scrolled.

### Undo and Redo

These are all only tested:

- The last thousand moves and new games can be undone, until the page is reloaded or another tab plays. Undo and Redo lead only to games that you've had.
- A step that needs no flood question happens at once, even if it floods, as undoing a mill can. So does undoing ten years.
- During a question, Undo and Redo do what they would without it: they ask, or take their step and put the question away. A no leaves their steps as they were.

### Saving

The browser keeps the game as a seed, its moves and the name of its rules. These are proved:

- A save replays as its moves in order, by the rules that it names. Each move keeps the proved rules of water, tools, years and storms, even if the save was edited by hand.
- Starting a new game gives one with storms and stumps. A game from before the storms never has storms or Stone, and one from before the stumps never has stumps.

These are only tested:

- **While there's room in storage, every move that the page carries out is saved.**
- **A saved game always opens to the same land, purse and year that you left.**
- **A saved game outlasts a change of rules.** Whoever changes a price, the coasts or any other rule of play has to keep today's rules for today's saves.
- A first visit gets today's rules, and a save that names none is from before the storms. There a golden republic takes ƒ340, and Stone in hand turns to Dike. The help says what an older game lacks.
- A tab that has missed another's moves catches up at your next move, Undo, Redo or new game, and drops that step.
- If the storage is full, the page says so, and play goes on unsaved. While it stays full, a notice that was dismissed doesn't come back. The moves are saved with the first step for which there's room, even if the save was cleared or damaged meanwhile.
- A save that can't be read gives a new game, and the page says so until the next move or new game. That moves the old text to the key "game.unread", and nothing on the page brings it back.

### What can be lost

- The last moves can be lost to a crash, or to two tabs that save at once.
- Moves that found the storage full are lost if you reload, or if another tab saves a game first.
- A tab that was left open on an older version of the page doesn't harm a newer game. It says that it can't save, and only the moves that you make in it are lost.
- Rolling the site back to an older version can lose a game, at your first move there. The version from before the storms takes the storms out of the save for good, which can change its land and purse. If the game has stone, that version can't read it, and the one from before the stumps can't read any of today's games. Both then replace it with a new game.

## The code

It's all in site/src. Most of the claims are in rules/, in picture/labels.stet and at the top of app.stet.

- rules/ has the game, with no vars or views. Start with water.stet, and see fair_play.stet for what a move may do.
- session.stet has the game that's shown, saving.stet stores it, and undoing.stet keeps Undo's history.
- hand.stet has the player's tool, stroke and flood question, and proposal.stet what they're about to do.
- picture/ draws the game, and its sight.stet says what's in view. views/ has the controls.
- The page tests are filed by subject, and share their games and steps through player.tests.

It uses Stet's look, icons, dialog, tabs, tooltips, shortcuts, extra/zoomable and extra/undo. The flood question isn't a dialog, which would cover the marks, or a toast, which would go away unanswered. The list of rings isn't an extra/data_table, since it's the key to the map, and its one order is the point of it.
