import icons { Icon }
import widgets/tooltips
import ./advice
import ./controls { Canyons, Controls, Tally }
import ./help { Help }
import ./keys
import ./result { Result }
import ./session
import ./stage { Stage }

view Page() {
  <main class="game dark" on.keydown={keys.press(event)}>
    <header>
      <h1>"The Misses Become the Bridge"</h1>
      <Canyons/>
      <Tally/>
    </header>
    <Stage/>
    <p class="advice" class.beside-outlines={session.hint is not none} role="status">
      if session.is_watching {
        "You're watching a solution. Start over to take a turn."
      } else if session.is_choosing {
        "Choose a robot to call back."
      } else if session.calling is :refused(refusal) {
        {advice.for_refusal(refusal)}
      } else if session.asking == :looking {
        "Looking for a volley…"
      } else if session.hint is some(hint) {
        {advice.for_hint(hint.then.is_bridged, hint.falls)}
      } else if session.asking == :answered {
        "I found no volley that helps. Try taking one back."
      } else {
        {advice.for_game(session.game)}
      }
      if session.site_set_aside is some(site) {
        <span class="set-aside">
          "Your game in {site.title} is set aside. Until you launch, "
          <Icon name={icons.undo_2} role="img" aria-label="Back to your game"/>
          " or Z brings it back."
        </span>
      }
    </p>
    <p class="par">
      "{session.game.volleys.with_noun("volley", "volleys")} used, par {session.game.site.par}"
      if session.with_hints { ", with hints" }
    </p>
    <Controls/>
    <tooltips.Tooltips/>
    if session.phase == :over { <Result/> }
    if session.shows_help { <Help/> }
  </main>
}
