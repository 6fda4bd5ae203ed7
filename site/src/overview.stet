// Everyone's weeks, laid over each other.
import icons { Icon }
import ./blocks
import ./clock { Quarter }
import ./controls { IconButton }
import ./grid { Placed, WeekGrid, time_under }
import ./markers { Markers }
import ./sharing
import ./spotlight
import ./state
import ./words

pub view Overview() {
  <section class="stage" aria-label="Everyone’s week">
    if state.people.is_empty() {
      <div class="empty">
        <Icon name={icons.users}/>
        <h2>"Who needs to meet?"</h2>
        <p>"Add their names. Then pick each person’s clock, and brush in when they’re free."</p>
        <button class="primary" on.click={Window.focus("add-people")}>
          "Add the first person"
        </button>
      </div>
    } else {
      <Overlay/>
      <Readout/>
    }
  </section>
}

// A grid's half hour stands for the suggestion that starts in it, or else for its own start.
fn start_for(time: Quarter) -> Quarter {
  suggested = state.listed.first_where(start => clock.to_local(start, state.offset) / 2 == time / 2)
  suggested else clock.to_utc(time - time % 2, state.offset)
}

view Overlay() {
  live counts = blocks.overlay(state.people, state.offset)
  live peak = @counts.max() else 0
  var cursor: Quarter = grid.first_cursor

  fn press(event: KeyEvent) {
    if grid.moved(@cursor, event.key) is some(next) {
      @cursor = next
      spotlight.hover(start_for(next))
      event.prevent_default()
    } else if event.key is " " | "Enter" {
      spotlight.pick([start_for(@cursor)])
      event.prevent_default()
    }
  }

  fn click(time: Quarter) {
    @cursor = time - time % 2
    spotlight.pick([start_for(time)])
  }

  <header>
    <hgroup>
      <h2>"Everyone’s week"</h2>
      <p>"How many people are free, or could be, in {clock.offset_text(state.offset)}."</p>
    </hgroup>
    <div class="legend" aria-hidden="true">"0" <span></span> "{@peak} of {state.people.size}"</div>
  </header>
  <WeekGrid
    cursor={@cursor}
    class="overlay"
    tabindex="0"
    role="application"
    aria-label="Starting times"
    on.pointermove={if not event.touch { spotlight.hover(start_for(time_under(event))) }}
    on.pointerleave={spotlight.hover(none)}
    on.pointerup={if event.button == 0 { click(time_under(event)) }}
    on.keydown={press(event)}
    on.blur={spotlight.hover(none)}
  >
    <Heat counts={@counts} peak={@peak}/>
    <Markers offset={state.offset}/>
  </WeekGrid>
}

view Heat(counts: [Int], peak: Int) {
  for block in blocks.of_week(counts) key block.start {
    if block.value == 0 { continue }

    // Squaring spends most of the colors on the fullest times, which are the ones to tell apart.
    percent = 100 * block.value * block.value / (peak * peak)
    <Placed
      start={block.start}
      length={block.length}
      class="heat"
      style.--share="{percent}%"
      aria-hidden="true"
    >
      // A quarter hour is too thin to hold its number.
      if block.length > 1 { "{block.value}" }
    </Placed>
  }
}

view Readout() {
  <footer id="readout">
    <p class="readout" role="status">
      if spotlight.starts.is_empty() {
        <span class="muted">
          "Point at a time to see it on everyone’s clock. Choose a person to brush their week."
        </span>
      } else {
        <b>{words.sessions(spotlight.starts, state.length, state.viewer)}</b>
        <span>{words.turnout(state.people, spotlight.starts, state.length)}</span>
      }
    </p>
    if not spotlight.picked.is_empty() {
      <button class="primary" on.click={sharing.copy_invitation()}>"Copy invitation"</button>
      <IconButton label="Clear the picked time" on.click={spotlight.pick([])}>
        <Icon name={icons.x}/>
      </IconButton>
    }
  </footer>
}
