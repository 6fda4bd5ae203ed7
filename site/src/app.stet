import widgets/tooltips
import ./overview { Overview }
import ./results { Results }
import ./roster { Roster }
import ./top_bar { TopBar }

view Page() {
  <div class="app">
    <TopBar/>
    <main><Roster/><Overview/><Results/></main>
    <tooltips.Tooltips/>
  </div>
}
