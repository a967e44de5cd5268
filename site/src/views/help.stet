import icons { Icon }
import widgets/dialog
import widgets/shortcuts
import ../state/commands
import ./method { Method }

pub view Help() {
  var is_open = false

  <button class="ghost icon" aria-label="Help" data-tip="Help" on.click={@is_open = true}>
    <Icon name={icons.info}/>
  </button>
  if @is_open {
    <dialog.Dialog aria-label="How it works" on.close={@is_open = false}>
      <h2 tabindex="-1" autofocus>"How it works"</h2>
      <Method/>
      <h3>"Keys"</h3>
      <p>
        "On the plan, the arrows move the selection, or else a cursor. With Shift they always move the cursor. "
        "Enter starts a drag at the cursor, and Enter again ends it. Shift and Enter add to the selection. "
        "With Select, Enter twice on a zone selects it."
      </p>
      <shortcuts.Sheet commands={commands.all}/>
      <footer><button on.click={@is_open = false}>"Close"</button></footer>
    </dialog.Dialog>
  }
}
