// The sliders, the buttons and the tally.
import icons { Icon }
import ./aim { nearest_aim }
import ./canyon { Site }
import ./records
import ./session
import ./sound

pub view Controls() {
  live aim = session.aim

  <footer class="controls">
    <Setting
      label="Angle"
      unit="°"
      low={0}
      high={75}
      amount={@aim.angle}
      on.set={session.set_aim(nearest_aim(value, @aim.strength, @aim.spread))}
    />
    <Setting
      label="Strength"
      unit="%"
      low={20}
      high={100}
      amount={@aim.strength}
      on.set={session.set_aim(nearest_aim(@aim.angle, value, @aim.spread))}
    />
    <Setting
      label="Spread"
      unit="%"
      low={0}
      high={100}
      amount={@aim.spread}
      on.set={session.set_aim(nearest_aim(@aim.angle, @aim.strength, value))}
    />
    <div class="actions">
      <button class="primary" disabled={not session.can_launch} on.click={session.launch()}>
        "Launch"
      </button>
      <Tool
        label="Take back the volley"
        disabled={not session.can_undo}
        on.click={session.take_back()}
      >
        <Icon name={icons.undo_2}/>
      </Tool>
      <Tool
        label="Start over"
        disabled={session.game.volleys == 0 and not session.is_watching}
        on.click={session.start_over()}
      >
        <Icon name={icons.rotate_ccw}/>
      </Tool>
      <Tool label="Fast forward" aria-pressed={session.is_fast} on.click={session.toggle_speed()}>
        <Icon name={icons.fast_forward}/>
      </Tool>
      <Tool label={if sound.is_on { "Mute" } else { "Unmute" }} on.click={sound.toggle()}>
        <Icon name={if sound.is_on { icons.volume_2 } else { icons.volume_x }}/>
      </Tool>
      <Tool label="How to play" on.click={session.show_help(true)}>
        <Icon name={icons.circle_question_mark}/>
      </Tool>
    </div>
  </footer>
}

view Tool(label: Str, children: view(), ...button) {
  <button class="ghost icon" aria-label={label} data-tip={label} ...>children()</button>
}

// A slider that has the focus keeps the arrow keys for itself.
view Setting(label: Str, unit: Str, low: Int, high: Int, amount: Int, on.set: Int) {
  <div class="setting">
    <span aria-hidden="true">{label}</span>
    <b aria-hidden="true">"{amount}{unit}"</b>
    <input
      type="range"
      aria-label={label}
      min={low}
      max={high}
      value={amount}
      disabled={session.is_watching}
      on.input={on.set(value)}
      on.keydown={if event.key.starts_with("Arrow") { event.stop_propagation() }}
    />
  </div>
}

pub view Tally() {
  live tally = session.tally

  <dl class="tally">
    <div class="waiting"><dt>"Waiting"</dt><dd>"{@tally.waiting}"</dd></div>
    <div class="linked"><dt>"Linked"</dt><dd>"{@tally.linked}"</dd></div>
    <div class="across"><dt>"Across"</dt><dd>"{@tally.across}"</dd></div>
    <div class="fallen"><dt>"Fallen"</dt><dd>"{@tally.fallen}"</dd></div>
  </dl>
}

pub view Canyons() {
  <nav class="canyons" aria-label="Canyons">
    for site in Site.all {
      stars = records.best_in(site).map(best => best.stars(site)) else 0
      is_current = site == session.game.site
      <button
        class="ghost small"
        aria-label="{site.title}, {stars.with_noun("star", "stars")}"
        aria-pressed={is_current}
        on.click={if not is_current { session.visit(site) }}
      >
        {site.title}
        <span class="stars"><b>{"★".repeat(stars)}</b>{"★".repeat(3 - stars)}</span>
      </button>
    }
  </nav>
}
