import icons { Icon }
import ./clock
import ./commands
import ./controls { IconButton, OffsetSelect, TextField }
import ./sharing
import ./state
import ./week_picker { WeekPicker }

const usual_lengths: List<Int> = [2, 3, 4, 6, 8, 12, 16]

pub view TopBar() {
  <header>
    <h1><Icon name={icons.calendar_clock}/>"Find a Meeting Time"</h1>
    <TextField
      class="title"
      aria-label="Meeting name"
      placeholder="Name this meeting"
      text={state.meeting.title}
      on.save={state.set_title(value)}
    />
    <WeekPicker/>
    <label>"Length" <LengthSelect/></label>
    <label>
      "Show times in" <OffsetSelect offset={state.offset} on.pick={state.show_times_in(value)}/>
    </label>
    <div class="buttons">
      <IconButton label="Undo" disabled={not state.can_undo} on.click={state.undo_step()}>
        <Icon name={icons.undo_2}/>
      </IconButton>
      <IconButton label="Redo" disabled={not state.can_redo} on.click={state.redo_step()}>
        <Icon name={icons.redo_2}/>
      </IconButton>
      <IconButton label="Help" on.click={commands.open_help()}>
        <Icon name={icons.circle_question_mark}/>
      </IconButton>
      <IconButton label="New plan" on.click={sharing.start_new_plan()}>
        <Icon name={icons.file_plus}/>
      </IconButton>
      <button on.click={sharing.copy_link()}><Icon name={icons.link}/>"Copy link"</button>
    </div>
  </header>
}

view LengthSelect() {
  <select value={state.length} on.change={state.set_length(value)}>
    for length in 1..=clock.quarters_per_day {
      if usual_lengths.has(length) or length == state.length {
        <option value={length}>{clock.length_text(length)}</option>
      }
    }
  </select>
}
