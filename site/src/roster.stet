// The list of people.
import avatar { Avatar }
import icons { Icon }
import ./clock
import ./person { Person }
import ./state

pub view Roster() {
  <section class="roster" aria-label="People">
    <ul>
      for index, guest in state.people key index { <li><Entry guest={guest}/></li> }
    </ul>
  </section>
}

view Entry(guest: Person) {
  <button class="plain entry">
    <Avatar name={guest.name} aria-hidden="true"/>
    <span class="about">
      <span class="who">
        <b>{guest.name}</b>
        if guest.is_required {
          <span class="star" role="img" aria-label="Required" data-tip="Required">
            <Icon name={icons.star}/>
          </span>
        }
        <small>{guest.city}</small>
      </span>
      <small class="detail">
        free = guest.free_half_hours(state.offset).with_noun("free half hour", "free half hours")
        "{clock.offset_text(guest.offset)} · {free}"
      </small>
    </span>
  </button>
}
