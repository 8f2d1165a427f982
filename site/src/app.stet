import ./picture/scene { Scene }
import ./rules/coast
import ./rules/game { Game }
import ./rules/grid
import ./rules/water { Water }

// A first polder, until there are tools to build one with.
const sample = Game(coast.generate(1))
  .after(:work(:dike, grid.ring_around(coast.village, 3)))
  .after(:work(:mill, [coast.village + 3]))
  .after(:wait)
  .after(:work(:ditch, [coast.village + 2, coast.village + 25, coast.village + 24]))
  .after(:wait)

view Page() {
  <main>
    <div class="board"><Scene water={Water(sample.tiles)} origin={coast.village}/></div>
  </main>
}
