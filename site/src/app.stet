// A trade show's floor planner, which measures every walk to an exit.
import icons { Icon }
import ./views/planner { Planner }

view Page() {
  <div>
    <header class="top-bar">
      <h1><Icon name={icons.door_open}/>"Booths and Exits"</h1>
    </header>
    <main><Planner/></main>
  </div>
}
