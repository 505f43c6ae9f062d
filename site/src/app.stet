import icons { Icon }
import widgets/tooltips
import ./controls { Canyons, Controls, Tally }
import ./help { Help }
import ./keys
import ./result { Result }
import ./session
import ./stage { Stage }

view Page() {
  <main class="game dark" on.keydown={keys.press(event)}>
    <header>
      <h1>"The Misses Become the Bridge"</h1>
      <Canyons/>
      <Tally/>
    </header>
    <Stage/>
    <p class="advice" class.beside-outlines={session.hint is not none} role="status">
      {session.advice_text}
      if session.site_set_aside is some(site) {
        <span class="set-aside">
          "Your game in {site.title} is set aside. Until you launch, "
          <Icon name={icons.undo_2} role="img" aria-label="Back to your game"/>
          " or Z brings it back."
        </span>
      }
    </p>
    <p class="par">
      "{session.game.volleys.with_noun("volley", "volleys")} used, par {session.game.site.par}"
      if session.with_hints { ", with hints" }
    </p>
    <Controls/>
    <tooltips.Tooltips/>
    if session.phase == :over { <Result/> }
    if session.shows_help { <Help/> }
  </main>
}
