// The player chooses a robot, which is called back unless there's a reason to refuse.
part of sitting

// Whether the player is choosing a robot to call back, or has just been refused one.
pub type Calling = not_calling | choosing | refused(Refusal)
pub type Refusal = nobody_there | holds_others_up | robots_in_the_air

// A game that has a volley has none set aside, so Z after a call can only mean that call.
pub fn Sitting.can_call_back(self) -> Bool {
  @can_launch() and @shown.game.volleys > 0 and not @shown.game.world.holders().is_empty()
}

// This ends a search, or its answer could move the aim while the player chooses.
pub fn Sitting.start_choosing(edit self) {
  claim identical(@shown, old @shown)
  claim if old @can_call_back() {
    @requests.calling == :choosing
  } else {
    identical(self, old self)
  }

  if not @can_call_back() { return }
  @requests.calling = :choosing
  if @requests.asking == :looking { @requests.asking = :not_asked }
}

pub fn Sitting.end_choosing_or_refusal(edit self) { @requests.calling = :not_calling }

// Calls back the nearest linked robot within reach. Returns where it was, if that was carried out.
pub fn Sitting.choose(edit self, point: Vector, reach: F64) -> Vector? {
  claim @requests.calling != :choosing and @shown.aim == old @shown.aim
  claim @shown.with_hints == old @shown.with_hints
  claim if old @requests.calling != :choosing { identical(self, old self) }
  claim (result is not none) == (Game.call_back returned true)

  // A call that isn't carried out changes nothing but the reason that's on show.
  claim if result is none {
    identical(self, Sitting {
      ..old self,
      requests: Requests { ..old @requests, calling: @requests.calling },
    })
  }

  claim if result is none and old @requests.calling == :choosing {
    @requests.calling is :refused(_)
  }

  // One that is can be taken back, to exactly the game before it.
  claim if result is not none { identical(after_take_back(self).shown.game, old @shown.game) }
  claim if result is not none {
    after_take_back(self).shown.latest_step == old @shown.latest_step
  }

  claim if result is not none { @has_no_requests() }

  if @requests.calling != :choosing { return none }
  id = calls.nearest_linked(@shown.game.world, point, reach) else {
    @requests.calling = :refused(:nobody_there)
    return none
  }

  position = copy @shown.game.world.bodies[id].position
  if not @shown.call_back(id) {
    is_aiming = @shown.game.phase == :aiming
    @requests.calling = :refused(if is_aiming { :holds_others_up } else { :robots_in_the_air })
    return none
  }

  @requests = no_requests
  position
}
