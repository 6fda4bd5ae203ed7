import widgets/tooltips
import ./overview { Overview }
import ./roster { Roster }
import ./top_bar { TopBar }

view Page() {
  <div class="app">
    <TopBar/>
    <main><Roster/><Overview/></main>
    <tooltips.Tooltips/>
  </div>
}
