// The games, steps and questions that the page tests share.
import json
import test_tabs { BrowserTab, css, open_blank_tab }
import ./picture/layout { Point }
import ./rules/coast { village }
import ./rules/game { Move, Rules }
import ./rules/grid { Spot, distance, ring_around, spots_where }
import ./rules/record { Record }

pub const pass = "Let ten years pass"

// The ring three tiles out from the village, and then a mill on its eastern corner.
pub const first_ring = Move.work(:dike, ring_around(village, 3))
pub const first_mill = Move.work(:mill, [village + 3])

pub const first_fields = spots_where(spot => distance(spot, village) is 1 | 2)
pub const west_corner: Spot = village - 3

// The ring's two western sides, less the dike south of the corner, which a dune shelters.
pub const western_dikes: List<Spot> = [175, 198, 221, west_corner, 292, 316]

// Its northern and northeastern sides.
pub const northeastern_dikes: List<Spot> = [175, 176, 177, 178, 202, 226, 250]

// The first ring in 1630, with a second mill that keeps its sunken fields dry.
pub const farm: List<Move> = [
  first_ring,
  first_mill,
  :wait,
  :wait,
  :work(:ditch, [village + 2]),
  :work(:mill, [village + 1]),
  :wait,
]

// A whole calm game in the first ring, with up to four dikes inside it. They're dug away in
// different decades, so each leaves a small ring of its own.
pub fn patchwork(dikes: List<Spot> = [village - 47, village - 46]) -> List<Move> {
  var moves: List<Move> = [:work(:dike, dikes), first_ring, first_mill, :wait, :wait, :wait]
  moves.push(:work(:ditch, [village + 2, village - 23, village - 24, village + 22]))
  moves.push(:work(:mill, [village + 1, village - 1, village + 46]))
  for dike in dikes { moves.extend([:work(:remove, [dike]), :wait]) }

  moves + List.filled(7 - dikes.size, Move.wait)
}

// The rules that a new player gets. A test that plays by others names them.
pub const todays_rules = Rules.stormy_with_stumps

// A game on the first coast.
pub fn record_of(moves: List<Move>, rules: Rules = todays_rules) -> Record {
  Record { seed: 1, moves, rules }
}

pub fn open_game(moves: List<Move>, rules: Rules = todays_rules) -> BrowserTab {
  open_save(json.encode(record_of(moves, rules: rules)))
}

pub fn open_farm(more: List<Move> = []) -> BrowserTab { open_game(farm + more) }

// Opens a game as the page saved it before there were storms.
pub fn open_old_save(moves: List<Move>) -> BrowserTab {
  open_save(json.fill(`{"seed":1,"moves":?}`, moves))
}

// Opens one as the page saved it once there were storms, but no stumps yet.
pub fn open_save_before_stumps(moves: List<Move>) -> BrowserTab {
  open_save(json.fill(`{"seed":1,"moves":?,"rules":"stormy"}`, moves))
}

pub fn open_on_phone(moves: List<Move> = []) -> BrowserTab {
  tab = open_blank_tab()
  tab.add_touch_screen()
  tab.resize(390, 664)
  open_in(tab, json.encode(record_of(moves)))
}

fn open_save(text: Str) -> BrowserTab { open_in(open_blank_tab(), text) }

fn open_in(tab: BrowserTab, text: Str) -> BrowserTab {
  tab.store(:local, "game", text)
  tab.visit("/")
  tab
}

// Another tab saves this game. This one may not hear of that, as when it's frozen.
pub fn save_elsewhere(tab: BrowserTab, game: Record, is_heard: Bool = true) {
  tab.store(:local, "game", json.encode(game), is_heard: is_heard)
}

// The game that's in storage, if there's one that can be read.
pub fn saved_game(tab: BrowserTab) -> Record? {
  json.try_decode<Record>(try tab.stored(:local, "game"))
}

// A point that's on this tile however far it has sunk.
pub fn aim_at(spot: Spot) -> Point {
  Point { ..layout.center(spot), y: layout.center(spot).y + 4.0 }
}

pub fn point_at(tab: BrowserTab, spot: Spot) {
  at = aim_at(spot)
  tab.point_at(css("#board"), at.x, at.y)
}

pub fn touch(tab: BrowserTab, spot: Spot, finger: Int = 1) {
  at = aim_at(spot)
  tab.finger_down(css("#board"), at.x, at.y, finger: finger)
}

pub fn slide(tab: BrowserTab, spot: Spot, finger: Int = 1) {
  at = aim_at(spot)
  tab.finger_move(css("#board"), at.x, at.y, finger: finger)
}

// Presses on the first spot and moves through the rest, without letting go.
pub fn hold(tab: BrowserTab, spots: [Spot]) {
  point_at(tab, spots[0])
  tab.pointer_down()
  for spot in spots[1..] { point_at(tab, spot) }
}

pub fn use_tool(tab: BrowserTab, tool: Str, spots: [Spot]) {
  tab.click(tool)
  hold(tab, spots)
  tab.pointer_up()
}

// The ring is drawn last, so that undoing it would flood its fields.
pub fn close_ring_under_mill() -> BrowserTab {
  tab = open_game([first_mill])
  use_tool(tab, "Dike", ring_around(village, 3))
  tab
}

pub fn year_acres_and_purse(tab: BrowserTab) -> Text { text_of(tab, ".ledger dd") }

// Each dike is a tile of its own in the line that's drawn, with one curve or one dot.
pub fn dikes_drawn(tab: BrowserTab) -> Int {
  line = tab.attribute(css(".dike-road"), "d") else ""
  line.bytes.count(c => c is 'Q' | 'h')
}

pub fn acres_and_purse(tab: BrowserTab) -> Text {
  "{text_of(tab, "#acres")} {text_of(tab, "#purse")}"
}

pub fn text_of(tab: BrowserTab, selector: Str) -> Text { tab.texts(css(selector)).join(" | ") }

// The tiles that have a mark of this kind, judged by where the marks are drawn.
pub fn marked(tab: BrowserTab, class: Str) -> List<Spot> {
  attributes(tab, class, "transform").map(transform => {
    spot_of(transform, "translate(", ")") else panic("a mark isn't on a tile")
  })
}

// The same for the fields and the buildings, which are placed by their style.
pub fn placed(tab: BrowserTab, class: Str) -> List<Spot> {
  attributes(tab, class, "style").map(style => {
    spot_of(style.replace("px", ""), "translate:", ";") else panic("a figure isn't on a tile")
  })
}

fn attributes(tab: BrowserTab, class: Str, name: Str) -> List<Text> {
  List.filled_by(tab.count(css(".{class}")), i => {
    tab.attribute(css(":nth-child({i + 1} of .{class})"), name) else ""
  })
}

// Reads the tile whose coordinates stand between `opening` and `closing`.
fn spot_of(text: Str, opening: Str, closing: Str) -> Spot? {
  (pair, _) = (try text.cut_text(opening).1).cut_text(closing)
  (x, y) = pair.trim().cut(' ')
  grid.spot_at(
    try ((try x.to_float()) / 24.0).to_int(),
    try (((try y?.to_float()) - 10.0) / 34.0).floor().to_int(),
  )
}
