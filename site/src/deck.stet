// The battery and the buttons under the cassette.
import icons { Icon }
import ./arrow { Arrow }
import ./click { is_from_keyboard }
import ./game { Winding }
import ./grid { Direction }
import ./hints
import ./player { Hold }

const hold_delay = 400ms
const hold_interval = 200ms

pub view Deck() {
  <div class="panel">
    <div class="bank" role="group" aria-label="Fresh steps">
      <Battery/>
      <div class="pad">
        for direction in Direction.all { <StepButton direction={direction}/> }
      </div>
    </div>
    <div class="bank" role="group" aria-label="Winding">
      <p><Icon name={icons.infinity}/>"Winding is free"</p>
      <div class="transport">
        <WindButton way={:rewind} label="Rewind" shortcut="Q">
          <Icon name={icons.rewind}/>
        </WindButton>
        <WindButton way={:play} label="Play" shortcut="E"><Icon name={icons.play}/></WindButton>
      </div>
    </div>
  </div>
}

view Battery() {
  live left = player.current.steps_left()

  <p class="charge">
    <span class="battery">
      for bar in 0..player.current.battery { <i class.full={bar < @left}></i> }
    </span>
    "{@left.with_noun("step", "steps")} left"
  </p>
}

view StepButton(direction: Direction) {
  <button
    class="key step-{direction.name}"
    aria-label="Step {direction.name}"
    disabled={not player.current.allows(:fresh(direction))}
    on.click={player.perform(:fresh(direction))}
  >
    <svg viewBox="-20 -20 40 40" aria-hidden="true"><Arrow step={direction}/></svg>
  </button>
}

// A click winds one cell, and holding the button down keeps winding.
view WindButton(way: Winding, label: Str, shortcut: Str, children: view()) {
  var is_held = false
  var has_repeated = false
  live is_allowed = player.current.allows(way.move)

  task repeat {
    run while @is_held

    var hold = Hold {}
    await sleep(hold_delay)
    while @is_allowed {
      @has_repeated = true
      hold = player.wind(hold, way)
      await sleep(hold_interval)
    }

    // A disabled button may never hear that it was let go.
    @is_held = false
  }

  <button
    class="key wind"
    class.back={way == :rewind}
    aria-label={label}
    disabled={not @is_allowed}
    on.pointerdown={
      @is_held = event.button == 0
      @has_repeated = false
    }
    on.pointerup={@is_held = false}
    on.pointerleave={@is_held = false}
    on.pointercancel={@is_held = false}
    on.contextmenu={event.prevent_default()}
    on.click={
      if is_from_keyboard(event.click_count) or not @has_repeated { player.perform(way.move) }
    }
  >
    children()
    <span>{label}</span>
    <kbd>{shortcut}</kbd>
  </button>
}

pub view Tools() {
  <div class="tools">
    <button class="ghost" disabled={not player.visit.attempt.can_undo()} on.click={player.undo()}>
      <Icon name={icons.undo_2}/>"Undo"
    </button>
    <button class="ghost" disabled={not player.visit.attempt.can_redo()} on.click={player.redo()}>
      <Icon name={icons.redo_2}/>"Redo"
    </button>
    <button class="ghost" disabled={player.visit.attempt.is_at_start()} on.click={player.restart()}>
      <Icon name={icons.refresh_cw}/>"Restart"
    </button>
    <button class="ghost" disabled={player.status == :escaped} on.click={hints.ask()}>
      <Icon name={icons.lightbulb}/>"Hint"
    </button>
  </div>
}
