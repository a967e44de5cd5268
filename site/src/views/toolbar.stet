import icons { Icon }
import ../rules/blocks { BoothSize }
import ../state/commands
import ../state/document
import ../state/editor { Tool }
import ../state/filler
import ./walkers { DrillButton }

pub view Toolbar() {
  <div class="toolbar">
    <div class="segmented" role="group" aria-label="Tools">
      for tool in Tool.all {
        <button
          aria-label={tool.label}
          aria-pressed={tool == editor.tool}
          on.click={commands.run(:pick(tool))}
        >
          <ToolIcon tool={tool}/>
          <span class="wide-only">{tool.label}</span>
        </button>
      }
    </div>
    <select
      aria-label="Booth size"
      value={editor.booth_size}
      on.change={editor.pick_booth_size(value)}
    >
      for size in BoothSize.all { <option value={size.name}>{size.label()}</option> }
    </select>
    <FillButton/>
    <DrillButton/>
    <div class="history">
      <button
        class="ghost icon"
        aria-label="Undo"
        data-tip="Undo"
        disabled={not document.can_undo}
        on.click={commands.run(:undo)}
      >
        <Icon name={icons.undo_2}/>
      </button>
      <button
        class="ghost icon"
        aria-label="Redo"
        data-tip="Redo"
        disabled={not document.can_redo}
        on.click={commands.run(:redo)}
      >
        <Icon name={icons.redo_2}/>
      </button>
    </div>
  </div>
}

view FillButton() {
  live has_aisle = document.plan.has_aisle()

  <button
    data-tip="{if @has_aisle { "Line the aisles" } else { "Grow the blocks" }} wherever that adds no trouble"
    disabled={
      (document.plan.booths().is_empty() and not @has_aisle) or document.plan.exits.is_empty()
    }
    on.click={if filler.fill.running { filler.fill.stop() } else { filler.fill() }}
  >
    <Icon name={icons.sparkles}/>
    if filler.fill.running { "Stop fitting" } else { "Fit more booths" }
  </button>
}

view ToolIcon(tool: Tool) {
  match tool {
    :select => <Icon name={icons.mouse_pointer_2}/>
    :booths => <Icon name={icons.layout_grid}/>
    :exit => <Icon name={icons.door_open}/>
    :obstacle => <Icon name={icons.brick_wall}/>
    :aisle => <Icon name={icons.route}/>
    :keep_clear => <Icon name={icons.ban}/>
    :pan => <Icon name={icons.hand}/>
  }
}
