import widgets/tooltips { Tooltips }
import ./commands
import ./session
import ./views/ending { Ending }
import ./views/masthead { Masthead }
import ./views/playing { Playing }

view Page() {
  <div class="game light" on.keydown={commands.press(event)}>
    <Masthead/>
    if session.now.is_over() { <Ending/> } else { <Playing/> }
    <Tooltips/>
  </div>
}
