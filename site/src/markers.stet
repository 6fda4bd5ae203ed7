// The suggested, picked and hovered sessions, outlined on a grid that has the given clock.
import ./clock { Offset, Quarter, quarters_per_day }
import ./grid { Placed }
import ./spotlight
import ./state

type Kind = single | pair | picked | hovered

pub view Markers(offset: Offset) {
  for index, start in state.listed key start {
    <Outline start={start} offset={offset} kind={:single} tag="{index + 1}"/>
  }
  if state.found.pair is some(pair) {
    <Outline start={pair.first} offset={offset} kind={:pair} tag="A"/>
    <Outline start={pair.second} offset={offset} kind={:pair} tag="B"/>
  }
  if state.found.fallback is some(pair) {
    <Outline start={pair.first} offset={offset} kind={:pair} tag="C"/>
    <Outline start={pair.second} offset={offset} kind={:pair} tag="D"/>
  }
  for start in spotlight.picked {
    <Outline start={start} offset={offset} kind={:picked}/>
  }
  if spotlight.hovered is some(start) {
    <Outline start={start} offset={offset} kind={:hovered}/>
  }
}

// A session that runs past midnight is drawn in two pieces.
view Outline(start: Quarter, offset: Offset, kind: Kind, tag: Str = "") {
  local = clock.to_local(start, offset)
  before_midnight = min(state.length, quarters_per_day - local % quarters_per_day)

  <Placed start={local} length={before_midnight} class="outline outline-{kind.name}" data-tag={tag}>
    if not tag.is_empty() {
      <span class="tag" class.lettered={kind == :pair}>{tag}</span>
    }
  </Placed>
  if before_midnight < state.length {
    <Placed
      start={clock.wrap(local + before_midnight)}
      length={state.length - before_midnight}
      class="outline outline-{kind.name}"
    />
  }
}
