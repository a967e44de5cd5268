// The details of what's selected.
import icons { Icon }
import ../rules/hall { Exit }
import ../rules/plan { Piece, Plan, Zone }
import ../rules/renumbering { FirstNumber, Stride }
import ../rules/walks { Walk }
import ../rules/wording { meters }
import ../state/commands
import ../state/document
import ../state/selection
import ../state/shown

type DoorCount = Int where 1 <= it <= 120, "Enter 1 to 120 doors."

pub view Inspector() {
  if selection.is_empty { return }
  <section class="inspector" aria-label="Selection">
    if selection.exit is some(exit) {
      <ExitDetails exit={exit} key={exit.letter}/>
    } else if selection.zone is some(zone) {
      <ZoneDetails zone={zone} key={zone.id}/>
    } else if selection.pieces is [piece] {
      <PieceDetails piece={piece} key={piece.tag.title()}/>
    } else {
      <Heading
        title="{selection.pieces.size} selected"
        size="{selection.pieces.sum(it => it.area.size())} m²"
      />
    }
    if selection.booths.map(it => it.tag.number).min() is some(lowest) {
      // Their places are the key, so that the form keeps its entries and the focus as they're
      // renumbered.
      <RenumberForm lowest={lowest} key={selection.booths.map(it => it.area)}/>
    }
  </section>
}

view Heading(title: Str, size: Str, can_turn: Bool = false) {
  <div class="heading">
    <h2>"{title} " <small>{size}</small></h2>
    if can_turn {
      <button class="small" on.click={commands.run(:turn)}>
        <Icon name={icons.rotate_cw}/>"Turn"
      </button>
    }
    <button class="small" on.click={commands.run(:delete)}>
      <Icon name={icons.trash}/>"Delete"
    </button>
  </div>
}

view PieceDetails(piece: Piece) {
  live area = piece.area
  live is_booth = piece.tag.kind == :booth

  <Heading
    title={piece.tag.title()}
    size="{@area.width} × {@area.depth} m"
    can_turn={@area.width != @area.depth}
  />
  <label class="inline">
    if @is_booth { "Exhibitor" } else { "Name" }
    <input
      value={piece.name}
      on.focus={document.start_naming()}
      on.input={document.make(:rename(piece.tag, value))}
    />
  </label>
  if @is_booth {
    <p>{way_out(shown.review.survey.plan, shown.selected_walk)}</p>
  }
}

fn way_out(plan: Plan, found: Walk?) -> Text {
  walk = found else return "It has no way out."
  "Its walk is {meters(walk.length)}, to {plan.exits[walk.exit].title()}."
}

view RenumberForm(lowest: Int) {
  var first = FirstNumber.of(lowest)
  var stride: Stride = 1

  task follow_lowest {
    restart on lowest

    @first = FirstNumber.of(lowest)
  }

  <form on.submit={commands.run(:renumber(@first else return, @stride))}>
    <label>
      "First number" <input type="number" min="1" max="9999" required value={edit @first}/>
    </label>
    <label>
      "Count by"
      <select value={edit @stride}>
        <option value="1">"1"</option>
        <option value="2">"2"</option>
      </select>
    </label>
    <button>"Renumber"</button>
  </form>
}

view ZoneDetails(zone: Zone) {
  <Heading title={zone.kind.label} size="{zone.area.width} × {zone.area.depth} m"/>
  <label class="inline">
    "Name"
    <input
      value={zone.name}
      on.focus={document.start_naming()}
      on.input={document.make(:rename_zone(zone.id, value))}
    />
  </label>
}

view ExitDetails(exit: Exit) {
  <Heading title={exit.title()} size="{exit.wall.name} wall"/>
  <label class="inline">
    "Doors, each 1 m wide"
    <input
      type="number"
      min="1"
      value={DoorCount(exit.doors)}
      on.change={document.make(:replace_exit(Exit { ..exit, doors: value }))}
    />
  </label>
}
