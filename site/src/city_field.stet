import widgets/combobox { Combobox }
import widgets/toasts
import ./cities { City }
import ./state
import ./typing
import ./zones { Zones }

// Picking a city saves the offset that it has today. Any other words are kept as a label.
pub view CityField(city: Str) {
  live typed = typing.in_field(on.save: keep(value.trim()))
  live matches = cities.matching(@typed.text else "")

  fn pick(chosen: City) {
    offset = Zones.offset_at(Clock.now(), chosen.zone) else {
      toasts.show("This browser doesn’t know that city’s clock. Choose its offset.", kind: :warning)
      return
    }

    state.change_person(it => {
      it.city = chosen.name
      it.offset = offset
    })
  }

  // Someone who types a city's whole name expects its clock, whether or not they pick it.
  fn keep(label: Str) {
    known = cities.named(label)
    if known is some(chosen) { pick(chosen) } else { state.change_person(it => it.city = label) }
  }

  <Combobox
    id="city"
    placeholder="Look up a city"
    text={@typed.text else city}
    options={@matches}
    mode={if @typed.text?.is_blank() == false { :auto_highlight } else { :suggest }}
    no_options="Not listed. Choose its clock offset."
    on.input={@typed.change_to(value)}
    on.pick={
      @typed.end_without_saving()
      pick(value)
    }
    on.blur={@typed.end_by_blur()}
  >
    view row(option) { {option.name} }
  </Combobox>
}
