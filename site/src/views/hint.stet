import page
import ../hand
import ../saving
import ../session
import ../words
import ./shield

// The line under the map, which says what the tool would do.
pub view Hint() {
  <div class="hint">
    if saving.has_lost_save {
      <p class="unread" role="alert">"Your saved game couldn't be read, so this is a new one."</p>
    }
    if hand.question is some(question) {
      // With the key, a tool's question takes the focus when it replaces one of another kind.
      <FloodQuestion key={question is :work(_)} warning={words.warning(question)}/>
    } else {
      <p id="hint" role="status">{sentences().join(" ")}</p>
    }
  </div>
}

// This isn't a dialog, which would hide the marks that it asks about.
view FloodQuestion(warning: Str) {
  <div class="question" on.click={if is_page_scrolled() { shield.raise(event) }}>
    <p id="warning" role="alert">{warning}</p>
    <button id="leave-it" class="small" autofocus on.click={leave_it()}>"Leave it"</button>
    <button class="small danger" on.click={let_it_flood()}>"Let it flood"</button>
  </div>
}

// An answer gives the map the focus, which may then scroll it back under the pointer.
fn is_page_scrolled() -> Bool { page.rect("html") is some(whole) and whole.y < 0.0 }

fn leave_it() {
  hand.cancel()
  Window.focus("board")
}

fn let_it_flood() {
  hand.confirm()

  // The last storm ends the game, and the verdict takes the focus.
  if not session.now.is_over() { Window.focus("board") }
}

fn sentences() -> List<Text> {
  some(:work(plan)) = hand.preview else return instructions()
  var parts = List<Text>()
  if not plan.changes.is_empty() { parts.push(words.summary(plan)) }
  for reason in hand.obstacles { parts.push(words.explain(reason)) }
  if parts.is_empty() { instructions() } else { parts }
}

fn instructions() -> List<Text> {
  var parts: List<Text> = [words.how_to_use(hand.tool)]
  if hand.tool == :dike and session.now.tiles.any(tile => tile.has_stump) {
    parts.push(words.stump_offer)
  }

  parts
}
