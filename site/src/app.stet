import widgets/toasts
import widgets/tooltips
import ./editor { Editor }
import ./overview { Overview }
import ./results { Results }
import ./roster { Roster }
import ./state
import ./top_bar { TopBar }

view Page() {
  <div class="app">
    <TopBar/>
    <main>
      <Roster/>
      if state.selected_person is some(guest) {
        <Editor key={state.selected else 0} guest={guest}/>
      } else {
        <Overview/>
      }
      <Results/>
    </main>
    <toasts.ToastList/>
    <tooltips.Tooltips/>
  </div>
}
