import widgets/tooltips
import ./advice
import ./controls { Canyons, Controls, Tally }
import ./result { Result }
import ./session
import ./stage { Stage }

view Page() {
  <main class="game dark">
    <header>
      <h1>"The Misses Become the Bridge"</h1>
      <Canyons/>
      <Tally/>
    </header>
    <Stage/>
    <p class="advice" role="status">{advice.for_game(session.game)}</p>
    <Controls/>
    <tooltips.Tooltips/>
    if session.phase == :over { <Result/> }
  </main>
}
