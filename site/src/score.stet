// What a finished game earns, and which of two is the better.
import json { Json }
import ./canyon { Site }
import ./game { Game }
import ./grips { crew_size }

// An older record has no `volleys_to_route`, and all of its volleys count against par.
pub data Score {
  across: Int,
  volleys: Int,
  was_bridged: Bool,
  volleys_to_route: Int? = none,
  with_hints: Bool = false,  // A volley was suggested before the first route.
}

pub Score is Json

pub fn of(game: Game, with_hints: Bool) -> Score {
  claim result.volleys == game.volleys and result.with_hints == with_hints
  claim result.meets(:par, game.site)
    == (game.was_bridged and game.volleys_to_route <= game.site.par and not with_hints)

  Score {
    across: game.world.crew.tally().across,
    volleys: game.volleys,
    was_bridged: game.was_bridged,
    volleys_to_route: game.volleys_to_route,
    with_hints,
  }
}

// Each goal that's met is a star.
pub type Goal = route | everyone | par

pub fn Score.meets(self, goal: Goal, site: Site) -> Bool {
  match goal {
    :route => @was_bridged
    :everyone => @across == crew_size
    :par => @was_bridged and (@volleys_to_route else @volleys) <= site.par and not @with_hints
  }
}

pub fn Score.stars(self, site: Site) -> Int { Goal.all.count(goal => @meets(goal, site)) }

// Stars come first, then robots saved, and then volleys.
pub fn better(best: Score?, latest: Score, site: Site) -> Score {
  claim result == latest or result == best
  claim is_at_least_as_good(result, latest, site)
  claim if best is some(earlier) { is_at_least_as_good(result, earlier, site) }

  // A record never ends up with fewer stars, and only gives up robots for more.
  claim if best is some(earlier) {
    result.stars(site) >= earlier.stars(site)
      and (result.across >= earlier.across or result.stars(site) > earlier.stars(site))
  }

  earlier = best else return latest
  is_better = (latest.stars(site), latest.across, earlier.volleys)
    > (earlier.stars(site), earlier.across, latest.volleys)
  if is_better { latest } else { earlier }
}

spec fn is_at_least_as_good(score: Score, other: Score, site: Site) -> Bool {
  if score.stars(site) != other.stars(site) { return score.stars(site) > other.stars(site) }
  if score.across != other.across { return score.across > other.across }
  score.volleys <= other.volleys
}
