// A trade show's floor planner, which measures every walk to an exit.
import icons { Icon }
import widgets/shortcuts
import widgets/toasts
import widgets/tooltips
import ./state/commands
import ./views/planner { Planner }

view Page() {
  var listener = shortcuts.Listener()

  <div
    on.keydown={if @listener.press(event, commands.all) is some(chosen) { commands.run(chosen) }}
  >
    <header class="top-bar">
      <h1><Icon name={icons.door_open}/>"Booths and Exits"</h1>
    </header>
    <main><Planner/></main>
    <toasts.ToastList/>
    <tooltips.Tooltips/>
  </div>
}
