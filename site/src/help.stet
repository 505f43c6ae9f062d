import widgets/dialog
import widgets/shortcuts
import ./keys
import ./session

pub view Help() {
  <dialog.Dialog class="help" aria-label="How to play" on.close={session.show_help(false)}>
    <h2>"How to play"</h2>
    <p>
      "Get a hundred robots over the canyon. Drag on the picture or use the sliders to aim, and launch ten at a time."
    </p>
    <ul>
      <li><b>"Misses grab hold"</b>" of rock, or of a fixed robot that they brush past."</li>
      <li><b>"Those who land on top"</b>" bounce or roll on, and reach for a hold at the end."</li>
      <li><b>"Each has two hands."</b>" An arm turns amber, then red, and then lets go."</li>
      <li>
        <b>"Once there's a route,"</b>" the rest walk over, and the bridge climbs out after them."
      </li>
    </ul>
    <p>"A loose robot counts as waiting, whether it's in line, in the air or on its way over."</p>
    <p>
      <b>"Stuck?"</b>
      " Hint, or H, aims a volley for the bridge that you've built, and outlines how it will turn out. Getting one before your first route costs that game the par star, even if you don't use it."
    </p>
    <p>
      <b>"A stray?"</b>
      " Press Call back, or C, and then click or tap a linked robot. It returns to the line, unless others hang by it. Calls aren't volleys and cost no star, and Z takes one back."
    </p>
    <shortcuts.Sheet commands={keys.commands}/>
    <footer>
      <button on.click={session.watch()}>"Watch this canyon solved"</button>
      <button class="primary" autofocus on.click={session.show_help(false)}>"Play"</button>
    </footer>
  </dialog.Dialog>
}
