import ./puzzle { Puzzle }
import ./views/game { Game }

view Page() {
  <div class="page">
    <header class="masthead"><h1>"Passing on the Plank"</h1></header>
    <Game puzzle={Puzzle(:stroll, 1)}/>
  </div>
}
