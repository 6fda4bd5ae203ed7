// Everyone's weeks, laid over each other.
import icons { Icon }
import ./blocks
import ./clock
import ./controls { IconButton }
import ./dates { Cell, Start }
import ./grid { Placed, WeekGrid, time_under }
import ./markers { Markers }
import ./sharing
import ./spotlight
import ./state
import ./tags { Tag }
import ./words

pub view Overview() {
  <section class="stage" aria-label="Everyone’s week">
    if state.people.is_empty() {
      <div class="empty">
        <Icon name={icons.users}/>
        <h2>"Who needs to meet?"</h2>
        <p>"Add their names. Then pick each person’s clock, and brush in when they’re free."</p>
        <button class="primary" on.click={Window.focus("add-people")}>
          "Add the first person"
        </button>
      </div>
    } else {
      <Overlay/>
      <Readout/>
    }
  </section>
}

// A grid's half hour stands for the suggestion that starts in it, or else for its own start.
fn start_for(time: Cell) -> Start {
  half_hour = clock.half_hour_start(time)
  suggested = state.visible_times.first_where(start => {
    clock.half_hour_start(state.timeline.place(start + state.offset)) == half_hour
  })

  suggested else state.timeline.place(half_hour - state.offset)
}

view Overlay() {
  live days = blocks.days_for(state.people, state.offset, state.timeline)
  live counts = blocks.overlay(state.people, state.offset, @days)
  live peak = @counts.max() else 0

  // The cursor's column may have gone since it was left there.
  var left_at: Cell = grid.first_cursor
  live cursor = @days.nearest(@left_at)

  fn press(event: KeyEvent) {
    if grid.moved(@cursor, event.key, @days) is some(next) {
      @left_at = next
      spotlight.hover(start_for(next))
      event.prevent_default()
    } else if event.key is " " | "Enter" {
      spotlight.pick([start_for(@cursor)])
      event.prevent_default()
    }
  }

  fn click(time: Cell) {
    @left_at = clock.half_hour_start(time)
    spotlight.pick([start_for(time)])
  }

  fn click_tag(tag: Tag) {
    @left_at =
      @days.nearest(clock.half_hour_start(state.timeline.place(tag.session + state.offset)))
    spotlight.choose_suggestion(tag.suggestion)
  }

  <header>
    <hgroup>
      <h2>"Everyone’s week"</h2>
      <p>"How many people are free, or could be, in {clock.offset_text(state.offset)}."</p>
    </hgroup>
    <div class="legend" aria-hidden="true">"0" <span></span> "{@peak} of {state.people.size}"</div>
  </header>
  <WeekGrid
    days={@days}
    cursor={@cursor}
    class="overlay"
    tabindex="0"
    role="application"
    aria-label="Starting times"
    on.pointermove={if not event.touch { spotlight.hover(start_for(time_under(event, @days))) }}
    on.pointerleave={spotlight.hover(none)}
    on.pointerup={if event.button == 0 { click(time_under(event, @days)) }}
    on.keydown={press(event)}
    on.blur={spotlight.hover(none)}
  >
    <Heat counts={@counts} peak={@peak}/>
    <Markers
      shown={state.viewer}
      days={@days}
      on.point={spotlight.hover(value.session)}
      on.choose={click_tag(value)}
    />
  </WeekGrid>
}

view Heat(counts: [Int], peak: Int) {
  for block in blocks.of_week(counts) key block.start {
    if block.value == 0 { continue }

    // Squaring spends most of the colors on the fullest times, which are the ones to tell apart.
    percent = 100 * block.value * block.value / (peak * peak)
    <Placed
      start={block.start}
      length={block.length}
      class="heat"
      style.--share="{percent}%"
      aria-hidden="true"
    >
      // A quarter hour is too thin to hold its number.
      if block.length > 1 { "{block.value}" }
    </Placed>
  }
}

view Readout() {
  <footer id="readout">
    <p class="readout" role="status">
      if spotlight.starts.is_empty() {
        <span class="muted">
          "Point at a time to see it on everyone’s clock. Choose a person to brush their week."
        </span>
      } else {
        <b>{words.sessions(spotlight.starts, state.length, state.viewer)}</b>
        <span>{words.turnout(state.people, spotlight.starts, state.length)}</span>
      }
    </p>
    if not spotlight.picked.is_empty() {
      <button class="primary" on.click={sharing.copy_invitation()}>"Copy invitation"</button>
      <button on.click={sharing.add_to_calendar()}>"Add to calendar"</button>
      if spotlight.picked is [start] {
        <button disabled={start == state.pin} on.click={state.set_pin(start)}>
          "Pin this time"
        </button>
      }
      <IconButton label="Clear the picked time" on.click={spotlight.pick([])}>
        <Icon name={icons.x}/>
      </IconButton>
    }
  </footer>
}
