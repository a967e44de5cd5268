// Starting over, and keeping a plan as a file. Undo brings back whatever these replace.
import browser
import icons { Icon }
import json
import uploads
import widgets/dialog
import widgets/menus
import widgets/toasts
import ../rules/plan { Plan }
import ../state/document
import ../state/replacing { Replacement }

pub view FileMenu(on.open) {
  var is_choosing = false

  action open(replacement: Replacement) {
    restart if running

    @is_choosing = false
    if await replacing.replace_plan(replacement) { await on.open() }
  }

  action open_file(file: File) {
    queue if running

    text = await Files.read_text(file)
    if json.try_decode<Plan>(text else "") is some(plan) {
      open(:file(plan))
    } else {
      toasts.show("That file isn't a floor plan, or it's damaged.", kind: :error)
    }
  }

  <menus.Menu class="ghost">
    view label() { "File" <Icon name={icons.chevron_down}/> }
    <menus.MenuItem on.click={open(:empty_hall)}>"New empty hall"</menus.MenuItem>
    <menus.MenuItem on.click={open(:sample)}>"Open the sample"</menus.MenuItem>
    <menus.MenuItem on.click={@is_choosing = true}>"Open a file…"</menus.MenuItem>
    <menus.MenuItem on.click={save_to_file()}>"Save to a file"</menus.MenuItem>
  </menus.Menu>
  if @is_choosing {
    <dialog.Dialog aria-label="Open a file" on.close={@is_choosing = false}>
      <h2>"Open a saved plan"</h2>
      <uploads.DropZone class="empty" on.files={for file in value { open_file(file) }}>
        <p>"Drop it here, or"</p>
        <uploads.FileButton
          accept=".json"
          multiple={false}
          on.files={for file in value { open_file(file) }}
        >
          "Choose a file"
        </uploads.FileButton>
      </uploads.DropZone>
      <footer><button on.click={@is_choosing = false}>"Cancel"</button></footer>
    </dialog.Dialog>
  }
  if replacing.is_asking { <ReplaceQuestion/> }
}

// It follows the plan, which another tab may change while the question is open.
view ReplaceQuestion() {
  <dialog.AlertDialog aria-label="Replace this plan?" on.close={replacing.answer(false)}>
    <h2>"Replace this plan?"</h2>
    <p style.overflow-wrap="anywhere">
      <b>
        {if document.plan.title.is_blank() { "This plan" } else { document.plan.title }}
      </b>
      " has "
      <b>{document.plan.booths().size.with_noun("booth", "booths")}</b>
      ". Undo can bring it back, but not after the page is reloaded."
    </p>
    <footer>
      <button on.click={save_to_file()}>"Save to a file"</button>
      <button class="danger" on.click={replacing.answer(true)}>"Replace"</button>
      <button autofocus on.click={replacing.answer(false)}>"Cancel"</button>
    </footer>
  </dialog.AlertDialog>
}

fn save_to_file() {
  Files.download(File([json.encode(document.plan)], "floor-plan.json"))
}
