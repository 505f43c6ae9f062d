// One sentence on what's happening, or on what to try next.
import ./aim { volley_size }
import ./canyon { Site, near_rock }
import ./game { Game }
import ./sitting { Refusal, Sitting }
import ./world { World }

table opening(site: Site) -> Str {
  :first_gap => "It's too wide to jump. Launch anyway: the robots that fall short will grab hold."
  :needle    => "The far side is a long way off, but that pillar isn't. Build out to it, and then beyond."
  :high_road => "You can't throw that high, but robots can climb. Any hold on the far wall will do."
  :long_drop => "One long arm will tear under its own weight. Build from both sides."
  :fang      => "Throw flat to get under the fang. A bridge can hang from it too."
}

pub fn for_sitting(sitting: Sitting) -> Text {
  if sitting.is_watching {
    return "You're watching a solution. Start over to take a turn."
  }

  game = sitting.shown.game
  reply = reply_to_player(sitting) else return for_game(game)

  // A tear is news, whatever the player is in the middle of.
  if game.phase == :torn { "{for_game(game)} {reply}" } else { reply }
}

fn reply_to_player(sitting: Sitting) -> Text? {
  if sitting.requests.calling == :choosing { return "Choose a robot to call back." }
  if sitting.requests.calling is :refused(refusal) { return for_refusal(refusal) }
  if sitting.requests.asking == :looking { return "Looking for a volley…" }
  if sitting.hint() is some(hint) { return for_hint(hint.then.is_bridged, hint.falls) }
  if sitting.requests.asking == :answered {
    return "I found no volley that helps. Try taking one back."
  }

  none
}

fn for_game(game: Game) -> Text {
  match game.phase {
    :aiming => if game.volleys == 0 {
      opening(game.site)
    } else {
      "{next_step(game)} {supply(game.world)}"
    }
    :launching => "Volley {game.volleys} is away."
    :torn => "The bridge has torn!"
    :crossing => "There's a route! The robots in line are crossing."
    :unpicking => "The bridge is unpicking itself from behind."
    :settling | :over => if game.was_bridged {
      "Everyone who could cross has crossed."
    } else {
      "There's nobody left to launch."
    }
  }
}

fn for_hint(makes_route: Bool, falls: Int) -> Text {
  gain = if makes_route { "makes a route" } else { "narrows the gap" }
  loss = if falls == 0 { "Nobody falls" } else { falls.with_noun("falls", "fall") }
  "This volley {gain}. {loss}."
}

table for_refusal(refusal: Refusal) -> Str {
  :nobody_there      => "There's no linked robot there."
  :holds_others_up   => "That robot can't let go, or others would be cut off from rock."
  :robots_in_the_air => "Nobody can be called back while robots are in the air."
}

fn next_step(game: Game) -> Str {
  robots = game.world.crew.robots
  if game.was_bridged { return "The route broke! Close the gap again." }
  if not robots.any(robot => robot.holds(:rock(near_rock))) {
    return "The bridge needs an end on this side. Drag to aim a volley at the near lip."
  }

  "Land robots on top of the bridge, and they'll roll to its end."
}

// After a call, or a route that has broken, the last volley may be short.
fn supply(world: World) -> Text {
  "{world.line_size().ceil_div(volley_size).with_noun("volley", "volleys")} left."
}
