// How the game ended, and what to do next.
import icons { Icon }
import widgets/dialog
import ./canyon { Site }
import ./crew { Tally }
import ./records
import ./score { Goal, Score }
import ./session

fn headline(outcome: Score) -> Text {
  if outcome.across == 100 { return "All hundred across!" }
  if outcome.was_bridged { "{outcome.across} made it across" } else { "No way across" }
}

fn summary(tally: Tally, outcome: Score) -> Text {
  var parts: List<Text> = [outcome.volleys.with_noun("volley", "volleys"), "{tally.across} across"]
  if tally.linked > 0 { parts.push("{tally.linked} left hanging") }
  if tally.fallen > 0 { parts.push("{tally.fallen} in the river") }
  if outcome.with_hints { parts.push("with hints") }
  parts.join(" · ")
}

fn describe(goal: Goal, site: Site) -> Text {
  match goal {
    :route => "Make a route"
    :everyone => "Get all hundred across"
    :par => "Make a route in {site.par} volleys or fewer, without hints"
  }
}

pub view Result() {
  var is_open = true
  live site = session.game.site
  live outcome = session.outcome
  live next = if @outcome.was_bridged and not session.is_watching {
    Site.all.get(Int(@site) + 1)
  } else {
    none
  }

  if @is_open {
    <dialog.Dialog class="result" aria-label="Result" on.close={@is_open = false}>
      <h2>{headline(@outcome)}</h2>
      <p class="summary">{summary(session.tally, @outcome)}</p>
      <ul>
        for goal in Goal.all {
          is_met = @outcome.meets(goal, @site)
          <li class.met={is_met}>
            <Icon name={icons.star}/>
            <span class="sr-only">
              if is_met { "Done: " } else { "Not done: " }
            </span>
            {describe(goal, @site)}
          </li>
        }
      </ul>
      if records.best_in(@site) is some(best) {
        <p class="best">
          "Your best here: {best.across} across in {best.volleys.with_noun("volley", "volleys")}"
        </p>
      }
      <footer>
        if not @outcome.was_bridged { <button on.click={session.watch()}>"Show me how"</button> }
        <button
          class.primary={@next is none}
          autofocus={@next is none}
          on.click={session.start_over()}
        >
          if session.is_watching { "Your turn" } else { "Try again" }
        </button>
        if @next is some(next) {
          <button class="primary" autofocus on.click={session.visit(next)}>
            "On to {next.title}"
          </button>
        }
      </footer>
    </dialog.Dialog>
  }
}
