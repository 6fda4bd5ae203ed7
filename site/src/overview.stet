// Everyone's weeks, laid over each other.
import ./blocks
import ./clock
import ./grid { Placed, WeekGrid }
import ./state

pub view Overview() {
  <section class="stage" aria-label="Everyone's week">
    <header>
      <hgroup>
        <h2>"Everyone’s week"</h2>
        <p>"How many people are free, or could be, in {clock.offset_text(state.offset)}."</p>
      </hgroup>
      <div class="legend" aria-hidden="true">"Nobody" <span></span> "Everyone"</div>
    </header>
    <WeekGrid><Heat/></WeekGrid>
  </section>
}

view Heat() {
  live counts = blocks.of_week(blocks.overlay(state.people, state.offset))

  for block in @counts key block.start {
    if block.value == 0 { continue }
    percent = 100 * block.value / state.people.size
    <Placed
      start={block.start}
      length={block.length}
      class="heat"
      class.strong={percent > 70}
      style.--share="{percent}%"
    >
      // A quarter hour is too thin to hold its number.
      if block.length > 1 { "{block.value}" }
    </Placed>
  }
}
