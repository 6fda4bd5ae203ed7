// The suggested, picked and hovered sessions, outlined on a grid that has the given clock.
import ./blocks
import ./dates { Days, Start }
import ./grid { Placed }
import ./spotlight
import ./state
import ./tags { Tag }
import ./wall_clock { WallClock }

type Kind = single | pair | picked | hovered

live offered_tags = tags.offered(state.visible_times, state.found)

pub view Markers(shown: WallClock, days: Days, on.point: Tag, on.choose: Tag) {
  for tag in @offered_tags key tag.text {
    kind: Kind = if tag.suggestion.size == 1 { :single } else { :pair }
    <Outline start={tag.session} shown={shown} days={days} kind={kind} tag={tag.text}>
      // Choosing may scroll the page, so a tap mustn't go on to click what's then under it.
      <span
        class="tag"
        class.lettered={kind == :pair}
        on.pointermove={
          event.stop_propagation()
          if not event.touch { on.point(tag) }
        }
        on.pointerup={
          event.stop_propagation()
          if event.button == 0 { on.choose(tag) }
        }
        on.touchend={event.prevent_default()}
      >
        {tag.text}
      </span>
    </Outline>
  }
  for start in spotlight.picked {
    <Outline start={start} shown={shown} days={days} kind={:picked}/>
  }
  if spotlight.hovered is some(start) {
    <Outline start={start} shown={shown} days={days} kind={:hovered}/>
  }
}

view Outline(
  start: Start,
  shown: WallClock,
  days: Days,
  kind: Kind,
  tag: Str = "",
  children: view(),
) {
  for i, piece in blocks.of_session(start, state.length, shown, days) key i {
    <Placed
      start={piece.start}
      length={piece.length}
      class="outline outline-{kind.name}"
      data-tag={tag}
    >
      if i == 0 { children() }
    </Placed>
  }
}
