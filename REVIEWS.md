# Reviews

Five of the six bugs below have since been fixed. On the playback's Rings, the nine questions and the three looks, the owner decided that the game stays as it is, and README.md gives the limits.

## 2027-01-08, at d571520

I played the built page in Chromium, by mouse, keys and touch. A separate model, written for this review, followed 129 random games on six coasts and under all three sets of rules, with countries of up to 178 acres. Over some 10,000 steps, with Undo, Redo and reloads, it never disagreed on the purse, the hint's price, fields, flood marks, questions, forecast, arrows, stumps, harvest or rings.

I also tried damaged saves, a save of 10,000 moves (a move still takes under 0.2 s), full storage, two tabs, the two older pages, shortcuts behind a dialog, stumps under mills, crops, depths and the forecast, and pressing twice on screens from 360 to 1920 wide. I found no fault in the rules of play. The four bugs are in the page around them.

Each case is on the first coast. "The farm" is the one in TICKET.md: 1630, 18 acres and ƒ150.

### Bugs

**1. On a zoomed map, a drag that goes past the edge builds and removes out of view.**
- Input: in a new game on a phone of 390 by 664, zoom in three times. With Dike, slide a finger from the tile southeast of the village straight down to the middle of the tools, and lift it.
- Right: nothing is built on a tile that the player can't see. The owner called the same thing a fault for the keyboard, in the ticket "no dike goes unmarked, and nothing is built unseen".
- Seen: six dikes for ƒ28. Three of them, for ƒ22, are wholly below the map's edge, and the map doesn't move.
- A mouse does it too. At 1280 by 720, let the farm flood, zoom in three times, and choose Remove. Press on the mill beside the village, slide onto the side panel, and let go there. The other mill, which is out of view, is taken down.

**2. After storage has been full, a tab can stop saving for good, and say nothing more.**
- Input: on the farm, fill the browser's storage, face the ring with Stone, and dismiss the notice that it couldn't be saved. Free a megabyte. In a second tab, dig a ditch. Back in the first, let ten years pass, and then start a new game.
- Right: the first tab catches up at its next move and saves from then on, since there's room. README.md says that a tab that has missed another's moves does so "at your next move, Undo, Redo or new game".
- Seen: it goes on to 1640 and ƒ121, and then to the new game, with no notice. None of that is saved, and a reload gives the second tab's 1630 and ƒ148. With no second tab, saving does resume.

**3. The playback's Rings show drowned land as dry.**
- Input: let the farm flood, draw the ring again, and face all of it. Beside the village, put ditches to the northeast and west, and mills to the northwest and southwest. Let the years run out, and move the slider to the 1630s.
- Right: the 18 acres are shown as lost in that decade. README.md says that the playback shows each decade after its storm, and Fields does show no dry acre then.
- Seen: Rings, which is what the ending opens on, has the six dikes gone but paints all 18 acres as land, with the west side open to the sea.

**4. A stroke that a second finger has called off starts again with the next touch.**
- Input: in a new game on a phone, with Dike in hand, put two fingers on the map. Lift one, put it back, and spread them, as when trying to pinch. Or swipe with three fingers.
- Right: nothing is built. A second finger calls a stroke off, and a plain pinch does build nothing.
- Seen: the pinch cost ƒ4. A short swipe with three fingers built six dikes for ƒ12, in a zigzag between the fingers, and a wider one cost ƒ48. Undo takes them back.

### For the owner to decide

1. **Should a rollback be able to change a game's rules for good?** README.md gives the older pages as a limit. After a rollback to the page from before the storms, one move takes the rules out of a new game's save, and today's page then plays it with no storms. The page from before the stumps replaces the save with a new game. The old text is kept under another key, but nothing on the page brings it back. An older tab that had only been left open overwrote nothing, which is better than README.md says.
2. **Should Undo's flood question bring the map into view, as a storm's does?** On a phone that's scrolled down until the hint is at the top, it asks about "the 36 marked tiles" with the whole map off the screen, and takes a yes there.
3. **Should undoing a mill ask first?** Undoing the first ring's mill floods 18 acres at once, though Remove asks about the same mill. README.md says so, and Redo brings them back.
4. **Should the ending ask before it replaces a finished country?** "Try a new coast" doesn't, though New game does. Undo brings the country back, but after a reload it's gone.
5. **Should Stone cut corners, as Dike does?** On the farm, build dikes west and northwest of the west corner. Drag Stone from the ring out over both, and back to the west corner. It faces the ring but not those two, which are the ones with bolts, and the hint gives no reason. README.md doesn't mention that a drag cuts corners.

### What's called proved

In a scratch copy, I made each of these slips, and all 130 claims were still proved. README.md now says that these parts are only tested.

- `Game.refusal` refuses every tool but Dike. README.md had called it proved that work is done unless one of a list of reasons applies.
- A handler hands `session.step` the removal of a mill as if it were an Undo, which would flood land unasked. README.md had said that no handler outside the question could do that.
- The page works out its forecast from an earlier game, and the playback always asks for the first decade. The claims are about the functions, and not about what the page gives them.

## 2027-01-08, a second look, at a54339f

I looked where the review above didn't, mostly in the released page, in Chromium. Its bugs and questions aren't repeated here, and I didn't check what's called proved.

I read the reeve's advice in games that had gone wrong, and looked at what lies under a second press as a dialog closes, a storm asks or the game ends. That last part was on 19 screens, including phones held sideways. These showed no fault:

- 20,000 coasts, each of which is open to the tide at first, and gives 18 acres for the dotted ring and a mill
- Undo and Redo after 1,010 moves, which reach just the last thousand
- going Back to a page after another tab has played, and storage that's blocked or cleared
- shortcuts with Caps Lock or a Russian keyboard, held keys, and the focus around the ending
- turning a phone during a question, dark mode, forced colors, and the longest hints on narrow screens

I found two small bugs, and neither is in the rules of play. Each case is on the first coast.

### Bugs

**1. A double click in the New game dialog builds or removes on the map behind it.**
- Input: at 1280 by 720, let the farm flood, and Undo. With Dike in hand, open New game, and double-click "Keep playing".
- Right: the dialog closes, and the game is as it was, with ƒ150 and ten years to redo. The player has only said that nothing should change.
- Seen: a dike is built where the button was, which leaves ƒ145. Undo takes it back, but the ten years can't be redone any more.
- With Remove in hand, in the sample game's 1690, the same double click digs away an inner dike, unasked. One on "Same coast" or "New coast" begins the game with a stray dike, for ƒ2 to ƒ12 of its ƒ60, and the first Undo then doesn't bring the old game back.

**2. The reeve says to wait for the harvest while the first ring still has a gap.**
- Input: in a new game, draw 17 of the dotted ring's 18 dikes, and put a mill on the ring three tiles east of the village. That leaves ƒ11 and no dry acre.
- Right: the reeve goes on saying "Close a ring of dikes", and the dotted line stays. The last dike costs ƒ2 and drains 18 acres, so that 1610 would have ƒ57.
- Seen: the dotted line vanishes, and the reeve says "Wait for the harvest. Let ten years pass to fill your purse. Tulips come up beside running ditches…". A newcomer who does so has ƒ41 and no land in 1610, and is only then told to close the ring again. If the mill is built first, the advice changes at the 16th dike, with ƒ13 left.

### For the owner to decide

1. **Should the ending's buttons lie where "Let ten years pass" was?** This adds to question 4 above. On a phone of 390 by 664, take a country of one ring to 1670, scroll to the foot of the page, and tap that button four times, about a second apart. The fourth tap lands on "Try a new coast", and the country is replaced unasked. After a reload it's gone. A quick double tap is ignored.
2. **Should the ending bring its map into view?** On a phone that's held sideways, at 844 by 390, end the sample game from the foot of the page. Nine tenths of the map are above the screen for the whole playback. Opening the finished game again scrolls three quarters of it away. Upright, most or all of it shows.
3. **Should a refused tap leave its reason showing?** On a phone, tap with Mill beside another mill. "Mills side by side steal each other's wind" shows only while the finger is down, so the tap seems to do nothing. With a mouse, the reason stays.
4. **Should Dike say that the money ran out, even if the stroke began on a dune?** The reeve suggests beginning there. With the first ring, its mill and ƒ9, drag six tiles onward from the northeastern dune. The hint says "4 dikes for ƒ8. High ground already holds the sea back, and can't be built on.", and the line stops short with no word of the purse. Begun one tile off the dune, it says "Your purse runs out".

### Looks

- At 1366 by 650, where the side panel has a scroll bar, the last line of the farm's storm warning spills out of the reeve's box.
- On a phone that's 360 wide, the zoom buttons partly cover up to three tiles in the southeast, and any flood marks on them. That was so on 5 of 12 coasts.
- A very fast drag straight down bends to the east. On a slowed phone, it strayed by two tiles.
