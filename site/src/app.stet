import ./controls { Canyons, Controls, Tally }
import ./result { Result }
import ./session
import ./stage { Stage }

view Page() {
  <main class="game dark">
    <header>
      <h1>"The Misses Become the Bridge"</h1>
      <Canyons/>
      <Tally/>
    </header>
    <Stage/>
    <Controls/>
    if session.phase == :over { <Result/> }
  </main>
}
