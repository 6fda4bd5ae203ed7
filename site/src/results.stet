// The verdict, the pair of sessions and the ranked times.
import icons { Icon }
import ./dates { Start }
import ./pairs { Pair }
import ./person { Mark, Invitee }
import ./ranking
import ./spotlight
import ./state
import ./tags
import ./week_picker { OverNotice }
import ./words

pub view Results() {
  live verdict = words.verdict(state.people, state.length, state.timeline, state.found)

  <section class="results" aria-label="Suggestions" tabindex="-1">
    if state.monday is not none { <OverNotice/> }
    <hgroup role="status"><h2>{@verdict.headline}</h2> <p>{@verdict.detail}</p></hgroup>
    if state.found.pair is some(pair) {
      <PairCard title="Two sessions" pair={pair}/>
    }
    if state.found.second_pair is some(pair) {
      <PairCard title="Or, without that catch" pair={pair}/>
    }
    if state.pin is some(start) and not state.listed_times.has(start) {
      <PinSetAside start={start}/>
    }
    <Singles/>
  </section>
}

view PairCard(title: Str, pair: Pair) {
  live missed = pair.misses(state.people, state.length)
  live required = @missed.filter(guest => guest.is_required)

  <Choice class="pair" starts={pair.starts()}>
    <span class="line">
      <b>{title}</b>
      <span class="count">
        "{pair.reach(state.people, state.length)} of {state.people.size} together"
      </span>
    </span>
    for tag in tags.letters(pair.starts(), state.found) key tag.text {
      <Session tag={tag.text} start={tag.session}/>
    }
    <Names label="Would miss both" people={@missed}/>
    if not @required.is_empty() {
      <span class="catch">"This leaves out someone who’s required: {words.names(@required)}."</span>
    }
    if state.timeline.overlap(pair.first, pair.second, state.length) {
      <span class="catch">"These overlap, so they need two hosts."</span>
    }
  </Choice>
}

view Choice(starts: List<Start>, children: view(), ...button) {
  <button
    class="plain choice"
    aria-pressed={spotlight.picked == starts}
    on.click={spotlight.choose_suggestion(starts)}
    ...
  >
    children()
  </button>
}

view PinBar() {
  <div class="pin-bar">
    <span class="badge primary"><Icon name={icons.pin}/>"Pinned"</span>
    <button class="ghost small" on.click={state.set_pin(none)}>"Unpin"</button>
  </div>
}

// A pin that a required person would miss is kept, but can't be among the suggestions.
view PinSetAside(start: Start) {
  live missed = ranking.who_answers(state.people, start, state.length, :busy)
  live required = @missed.filter(guest => guest.is_required)

  <div class="set-aside">
    <PinBar/>
    <Choice starts={[start]}>
      <Session tag="!" start={start}/>
      <span class="catch">
        "This isn’t suggested, since it leaves out someone who’s required: {words.names(@required)}."
      </span>
    </Choice>
  </div>
}

view Singles() {
  live required = state.people.filter(guest => guest.is_required)

  if state.visible_times.is_empty() and @required.is_empty() { return }
  <hgroup>
    <h3>"Best single times"</h3>
    if not @required.is_empty() {
      subject = if state.visible_times.is_empty() { "No time" } else { "Each one" }
      <p>"{subject} includes {words.names(@required)}."</p>
    }
  </hgroup>
  <ol>
    for tag in tags.numbers(state.visible_times) key tag.session {
      <li>
        if tag.session == state.pin { <PinBar/> }
        <Choice starts={tag.suggestion}><Session tag={tag.text} start={tag.session}/></Choice>
        if tag.session == state.pin and state.hidden_best is some(hidden) {
          <p class="pin-note">{words.pin_note(state.people, hidden, state.length, state.viewer)}</p>
        }
      </li>
    }
  </ol>
  if state.visible_times.size < state.listed_times.size {
    <button class="ghost" on.click={state.show_more_times()}>"Show more times"</button>
  }
}

view Session(tag: Str, start: Start) {
  fn who(answer: Mark) -> List<Invitee> {
    ranking.who_answers(state.people, start, state.length, answer)
  }

  <span class="session">
    <span class="tag">{tag}</span>
    <span class="line">
      <b class="when">{state.viewer.span_text(start, state.length)}</b>
      <span class="count">
        "{ranking.head_count(state.people, start, state.length)} of {state.people.size}"
      </span>
    </span>
    <span class="pips" aria-hidden="true">
      for answer in Mark.all {
        for seat in 0..who(answer).size { <i class="mark-{answer.name}"></i> }
      }
    </span>
    <Names label="Would miss" people={who(:busy)}/>
    <Names label="If needed" people={who(:if_needed)}/>
  </span>
}

view Names(label: Str, people: [Invitee]) {
  if not people.is_empty() {
    <span class="names"><span>"{label}: "</span>{words.names(people)}</span>
  }
}
