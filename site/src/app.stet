import widgets/dialog
import widgets/toasts
import widgets/tooltips
import ./commands
import ./double_clicks { StrayGuard }
import ./editor { Editor }
import ./overview { Overview }
import ./results { Results }
import ./roster { Roster }
import ./state
import ./top_bar { TopBar }
import ./week_picker { WeekDialog }
import ./zones { BrowserZones, Zones }

with Zones = BrowserZones {}

view Page() {
  <div class="app" on.keydown={commands.press(event)}>
    <StrayGuard/>
    <TopBar/>
    <main>
      <Roster/>
      if state.selected_person is some(guest) {
        <Editor key={state.selected else 0} guest={guest}/>
      } else {
        <Overview/>
      }
      <Results/>
    </main>
    <commands.Help/>
    <WeekDialog/>
    <dialog.ConfirmDialog/>
    <toasts.ToastList/>
    <tooltips.Tooltips/>
  </div>
}
