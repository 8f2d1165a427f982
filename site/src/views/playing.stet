import ./board { Board }
import ./hint { Hint }
import ./ledger { Harvest, Ledger, NextDecade, Standing }
import ./reeve { Reeve }
import ./survey { Survey }
import ./tools { Tools }
import ./weather { Striking, Weather }

pub view Playing() {
  <main>
    <div class="stage"><Board/><Striking/></div>
    <Hint/>
    <Tools/>
  </main>
  <aside>
    <Ledger/>
    <Weather/>
    <Reeve/>
    <Survey/>
    <Standing/>
    <Harvest/>
    <NextDecade/>
  </aside>
}
