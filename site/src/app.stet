// A trade show's floor planner, which measures every walk to an exit.
import icons { Icon }
import widgets/shortcuts
import widgets/tabs
import widgets/toasts
import widgets/tooltips
import ./state/commands
import ./state/document
import ./state/filler
import ./state/replacing
import ./views/booth_table { BoothTable }
import ./views/file_menu { FileMenu }
import ./views/help { Help }
import ./views/planner { Planner }
import ./views/report { Report }

// Whatever replaces the whole plan has to go by way of the File menu's question.
claim never uses document.replace_with except [replacing.replace_plan, document.make, filler.fill]
claim never uses document.amend except [document.make, filler.fill]

table Screen | label: Str {
  plan       | "Plan"
  booths     | "Booth list"
  report     | "Report"
}

view Page() {
  var screen = Screen.plan
  var listener = shortcuts.Listener()

  // A key mustn't change a plan that's out of sight.
  fn hear_key(event: KeyEvent) {
    if @screen != :plan { return }
    if @listener.press(event, commands.all) is some(chosen) { commands.run(chosen) }
  }

  <div on.keydown={hear_key(event)}>
    <header class="top-bar">
      <h1><Icon name={icons.door_open}/><span class="wide-only">"Booths and Exits"</span></h1>
      <tabs.Tabs
        id="screens"
        class="screens"
        aria-label="Screens"
        items={Screen.all}
        selected={@screen}
        on.select={@screen = value}
      >
        view label(item) { {item.label} }
      </tabs.Tabs>
      <div class="menus"><FileMenu on.open={@screen = :plan}/><Help/></div>
    </header>
    if document.is_unreadable {
      <p class="alert warning" role="alert">
        "The plan that was saved here couldn't be read, so this is the sample."
      </p>
    }
    <main>
      <tabs.Panel id="screens" class="screen">
        match @screen {
          :plan => <Planner/>
          :booths => <BoothTable/>
          :report => <Report/>
        }
      </tabs.Panel>
    </main>
    <toasts.ToastList/>
    <tooltips.Tooltips/>
  </div>
}
