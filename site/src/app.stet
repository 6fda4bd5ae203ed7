import ./overview { Overview }
import ./top_bar { TopBar }

view Page() {
  <div class="app">
    <TopBar/>
    <main><Overview/></main>
  </div>
}
