// One person's details and week.
import icons { Icon }
import ./city_field { CityField }
import ./clock { Offset }
import ./controls { IconButton, OffsetSelect, TextField }
import ./painter { Painter }
import ./person { Person }
import ./state

pub view Editor(guest: Person) {
  <section class="stage" aria-label="{guest.name}’s week">
    <Details guest={guest}/>
    <Painter guest={guest} own={state.clock_of(guest)}/>
  </section>
}

view Details(guest: Person) {
  live follows_city = state.city_clock(guest.city) is some(:known(_))
  live fixed: Offset? = if @follows_city { none } else { guest.offset }

  <div class="details">
    <label class="grows">
      "Name" <TextField text={guest.name} autocomplete="off" on.save={state.rename(value)}/>
    </label>
    <div class="grows city"><label for="city">"City"</label> <CityField city={guest.city}/></div>
    <label>
      "Clock offset"
      <OffsetSelect offset={@fixed} on.pick={state.set_offset(value)}/>
    </label>
    <label class="required">
      <input
        type="checkbox"
        role="switch"
        checked={guest.is_required}
        on.change={state.change_person(it => it.is_required = checked)}
      />
      "Required"
    </label>
    <IconButton label="Remove {guest.name}" on.click={state.remove_person()}>
      <Icon name={icons.trash_2}/>
    </IconButton>
  </div>
}
