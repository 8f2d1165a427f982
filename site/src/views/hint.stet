import ../hand
import ../words

// The line under the map, which says what the tool would do.
pub view Hint() {
  <div class="hint">
    <p id="hint" role="status">{sentences().join(" ")}</p>
  </div>
}

fn sentences() -> List<Text> {
  plan = hand.preview else return [words.how_to_use(hand.tool)]
  var parts = List<Text>()
  if not plan.changes.is_empty() { parts.push(words.summary(plan)) }
  if hand.obstacle is some(reason) { parts.push(words.explain(reason)) }
  parts
}
