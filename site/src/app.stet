import ./views/board { Board }
import ./views/hint { Hint }
import ./views/ledger { Harvest, Ledger, NextDecade }
import ./views/reeve { Reeve }
import ./views/survey { Survey }
import ./views/tools { Tools }

view Page() {
  <div class="game light">
    <header><h1>"Land Below the Sea"</h1></header>
    <main>
      <div class="stage"><Board/></div>
      <Hint/>
      <Tools/>
    </main>
    <aside>
      <Ledger/>
      <Reeve/>
      <Survey/>
      <Harvest/>
      <NextDecade/>
    </aside>
  </div>
}
