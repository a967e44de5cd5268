// Starting over, and keeping a plan as a file. Undo brings back whatever these replace.
import browser
import icons { Icon }
import json
import uploads
import widgets/dialog
import widgets/menus
import widgets/toasts
import ../rules/plan { Plan }
import ../rules/sample { sample_plan }
import ../state/commands
import ../state/document

pub view FileMenu(on.open) {
  var is_choosing = false

  fn open(plan: Plan) {
    @is_choosing = false
    commands.run(:cancel)
    commands.run(:pick(if plan.exits.is_empty() { :exit } else { :select }))
    document.open(plan)
    on.open()
  }

  action open_file(file: File) {
    queue if running

    text = await Files.read_text(file)
    if json.try_decode<Plan>(text else "") is some(plan) {
      open(plan)
    } else {
      toasts.show("That file isn't a floor plan, or it's damaged.", kind: :error)
    }
  }

  <menus.Menu class="ghost">
    view label() { "File" <Icon name={icons.chevron_down}/> }
    <menus.MenuItem on.click={open(emptied(document.plan))}>"New empty hall"</menus.MenuItem>
    <menus.MenuItem on.click={open(sample_plan())}>"Open the sample"</menus.MenuItem>
    <menus.MenuItem on.click={@is_choosing = true}>"Open a file…"</menus.MenuItem>
    <menus.MenuItem
      on.click={Files.download(File([json.encode(document.plan)], "floor-plan.json"))}
    >
      "Save to a file"
    </menus.MenuItem>
  </menus.Menu>
  if @is_choosing {
    <dialog.Dialog aria-label="Open a file" on.close={@is_choosing = false}>
      <h2>"Open a saved plan"</h2>
      <uploads.DropZone class="empty" on.files={for file in value { open_file(file) }}>
        <p>"Drop it here, or"</p>
        <uploads.FileButton
          accept=".json"
          multiple={false}
          on.files={for file in value { open_file(file) }}
        >
          "Choose a file"
        </uploads.FileButton>
      </uploads.DropZone>
      <footer><button on.click={@is_choosing = false}>"Cancel"</button></footer>
    </dialog.Dialog>
  }
}

// The venue's limits are likely to be the same for the next show.
fn emptied(plan: Plan) -> Plan {
  var empty = Plan(plan.hall)
  empty.limits = plan.limits
  empty
}
