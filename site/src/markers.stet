// The suggested, picked and hovered sessions, outlined on a grid that has the given clock.
import ./blocks
import ./dates { Days, Start }
import ./grid { Placed }
import ./spotlight
import ./state
import ./wall_clock { WallClock }

type Kind = single | pair | picked | hovered

pub view Markers(shown: WallClock, days: Days) {
  for index, start in state.listed key start {
    <Outline start={start} shown={shown} days={days} kind={:single} tag="{index + 1}"/>
  }
  if state.found.pair is some(pair) {
    <Outline start={pair.first} shown={shown} days={days} kind={:pair} tag="A"/>
    <Outline start={pair.second} shown={shown} days={days} kind={:pair} tag="B"/>
  }
  if state.found.fallback is some(pair) {
    <Outline start={pair.first} shown={shown} days={days} kind={:pair} tag="C"/>
    <Outline start={pair.second} shown={shown} days={days} kind={:pair} tag="D"/>
  }
  for start in spotlight.picked {
    <Outline start={start} shown={shown} days={days} kind={:picked}/>
  }
  if spotlight.hovered is some(start) {
    <Outline start={start} shown={shown} days={days} kind={:hovered}/>
  }
}

view Outline(start: Start, shown: WallClock, days: Days, kind: Kind, tag: Str = "") {
  for i, block in blocks.of_session(start, state.length, shown, days) key i {
    <Placed
      start={block.start}
      length={block.length}
      class="outline outline-{kind.name}"
      data-tag={tag}
    >
      if block.value and not tag.is_empty() {
        <span class="tag" class.lettered={kind == :pair}>{tag}</span>
      }
    </Placed>
  }
}
