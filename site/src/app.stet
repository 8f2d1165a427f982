import ./session
import ./views/ending { Ending }
import ./views/playing { Playing }

view Page() {
  <div class="game light">
    <header><h1>"Land Below the Sea"</h1></header>
    if session.now.is_over() { <Ending/> } else { <Playing/> }
  </div>
}
