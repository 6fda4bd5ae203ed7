// The list of people.
import avatar { Avatar }
import icons { Icon }
import ./person { Invitee }
import ./plan
import ./sharing
import ./spotlight
import ./state

pub view Roster() {
  <section class="roster" aria-label="People">
    <button
      class="plain entry everyone"
      aria-current={state.selected is none}
      on.click={state.select(none)}
    >
      <Icon name={icons.users}/>
      <b>"Everyone"</b>
      <small>{state.people.size.with_noun("person", "people")}</small>
    </button>
    <ul>
      for index, guest in state.people key index { <li><Entry index={index} guest={guest}/></li> }
    </ul>
    <AddPeople/>
    for index, guest in state.people key index {
      if state.city_clock(guest.city) is some(:unknown) {
        <p class="alert warning">
          "This browser doesn’t know {guest.city}’s clock, so {guest.name} stays on "
          "{guest.clock.offsets_text()}."
        </p>
      }
    }
    if state.is_unreadable {
      <p class="alert warning">"The saved plan couldn’t be read."</p>
    }
    if state.is_example {
      <p class="example">
        <small>"This is an example."</small>
        <button class="primary small" on.click={sharing.start_new_plan()}>"Start your own"</button>
      </p>
    }
  </section>
}

view Entry(index: Int, guest: Invitee) {
  <button class="plain entry" aria-current={state.selected == index} on.click={state.select(index)}>
    <Avatar name={guest.name} aria-hidden="true"/>
    <span class="about">
      <span class="who">
        <b>{guest.name}</b>
        if guest.is_required {
          <span class="star" role="img" aria-label="Required" data-tip="Required">
            <Icon name={icons.star}/>
          </span>
        }
        <small>{guest.city}</small>
      </span>
      <small class="detail"><Detail guest={guest}/></small>
    </span>
  </button>
}

view Detail(guest: Invitee) {
  if spotlight.starts.first() is some(first) {
    start = guest.best_session(spotlight.starts, state.length) else first
    answer = guest.answer(start, state.length)
    <span class="answer mark-{answer.name}">
      "{state.timeline.day_and_time_text(guest.clock.local(start))} · {answer.label}"
    </span>
  } else {
    free = guest.free_half_hours().with_noun("free half hour", "free half hours")
    "{guest.clock.offsets_text()} · {free}"
  }
}

view AddPeople() {
  var typed = ""
  live names = plan.read_names(@typed)

  fn add() {
    state.add_people(@names)
    @typed = ""
  }

  <form on.submit={add()}>
    <input
      id="add-people"
      aria-label="Add people"
      placeholder="Add names: Ann, Bo…"
      autocomplete="off"
      value={edit @typed}
    />
    <button disabled={@names.is_empty()}>"Add"</button>
  </form>
}
