// The sliders, the buttons and the tally.
import icons { Icon }
import ./aim { nearest_aim, steepest, weakest }
import ./canyon { Site }
import ./records
import ./session
import ./sound

pub view Controls() {
  live aim = session.aim

  <footer class="controls">
    <Setting
      label="Angle"
      unit="°"
      low={0}
      high={steepest}
      amount={@aim.angle}
      on.set={session.set_aim(nearest_aim(value, @aim.strength, @aim.spread))}
    />
    <Setting
      label="Strength"
      unit="%"
      low={weakest}
      high={100}
      amount={@aim.strength}
      on.set={session.set_aim(nearest_aim(@aim.angle, value, @aim.spread))}
    />
    <Setting
      label="Spread"
      unit="%"
      low={0}
      high={100}
      amount={@aim.spread}
      on.set={session.set_aim(nearest_aim(@aim.angle, @aim.strength, value))}
    />
    <div class="actions">
      <button class="primary" disabled={not session.can_launch} on.click={session.launch()}>
        "Launch"
      </button>
      <button
        class="hint"
        data-tip="Suggests a volley. Before your first route, that costs the par star."
        disabled={not session.can_launch}
        on.click={session.ask_for_hint()}
      >
        "Hint"
      </button>
      <button
        class="call"
        aria-pressed={session.is_choosing}
        disabled={not session.can_call_back and not session.is_choosing}
        on.click={session.toggle_choosing()}
      >
        "Call back"
      </button>
      <Tools/>
    </div>
  </footer>
}

view Tools() {
  live has_begun = session.game.volleys > 0 or session.is_watching or session.with_hints
  live can_return = session.site_set_aside is not none

  <Tool
    label={
      if @can_return { "Back to your game" } else { "Take back the {session.latest_step.name}" }
    }
    class.inviting={@can_return}
    icon={icons.undo_2}
    disabled={not session.can_undo}
    on.click={session.take_back()}
  />
  <Tool
    label="Start over"
    icon={icons.rotate_ccw}
    disabled={not @has_begun}
    on.click={session.start_over()}
  />
  <Tool
    label="Fast forward"
    icon={icons.fast_forward}
    aria-pressed={session.is_fast}
    on.click={session.toggle_speed()}
  />
  <Tool
    label={if sound.is_on { "Mute" } else { "Unmute" }}
    icon={if sound.is_on { icons.volume_2 } else { icons.volume_x }}
    on.click={sound.toggle()}
  />
  <Tool label="How to play" icon={icons.circle_question_mark} on.click={session.show_help(true)}/>
}

view Tool(label: Str, icon: icons.Drawing, ...button) {
  <button class="ghost icon" aria-label={label} data-tip={label} ...><Icon name={icon}/></button>
}

// A slider that has the focus keeps the arrow keys for itself.
view Setting(label: Str, unit: Str, low: Int, high: Int, amount: Int, on.set: Int) {
  <div class="setting">
    <span aria-hidden="true">{label}</span>
    <b aria-hidden="true">"{amount}{unit}"</b>
    <input
      type="range"
      aria-label={label}
      min={low}
      max={high}
      value={amount}
      disabled={session.is_watching}
      on.input={on.set(value)}
      on.keydown={if event.key.starts_with("Arrow") { event.stop_propagation() }}
    />
  </div>
}

pub view Tally() {
  live tally = session.tally

  <dl class="tally">
    <div class="waiting"><dt>"Waiting"</dt><dd>"{@tally.waiting}"</dd></div>
    <div class="linked"><dt>"Linked"</dt><dd>"{@tally.linked}"</dd></div>
    <div class="across"><dt>"Across"</dt><dd>"{@tally.across}"</dd></div>
    <div class="fallen"><dt>"Fallen"</dt><dd>"{@tally.fallen}"</dd></div>
  </dl>
}

pub view Canyons() {
  <nav class="canyons" aria-label="Canyons">
    for site in Site.all {
      stars = records.best_in(site).map(best => best.stars(site)) else 0
      is_current = site == session.game.site
      <button
        class="ghost small"
        aria-label="{site.title}, {stars.with_noun("star", "stars")}"
        aria-pressed={is_current}
        on.click={if not is_current { session.visit(site) }}
      >
        {site.title}
        <span class="stars"><b>{"★".repeat(stars)}</b>{"☆".repeat(3 - stars)}</span>
      </button>
    }
  </nav>
}
