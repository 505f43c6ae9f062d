import ./controls { Controls, Tally }
import ./stage { Stage }

view Page() {
  <main class="game dark">
    <header>
      <h1>"The Misses Become the Bridge"</h1>
      <Tally/>
    </header>
    <Stage/>
    <Controls/>
  </main>
}
