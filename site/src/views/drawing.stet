// The plan as a drawing, with what one check found.
import ../rules/approaches { approach_to }
import ../rules/hall { Hall, Wall }
import ../rules/plan { Piece, Zone }
import ../rules/review { Check }
import ../rules/signs { Sign, beside_exit, sign_height, sign_scale, sign_width, signs_of }
import ../rules/survey { Survey }
import ../rules/trouble { Trouble }
import ./pins { pin_places }
import ./shapes { area_path, bands, door_swings, label_scale, margin }
import ./zone_names { zone_names }

pub view Drawing(survey: Survey, check: Check, children: view(), ...svg) {
  live hall = survey.plan.hall
  live room = margin(@hall)

  <svg
    class="drawing"
    class.no-exits={survey.plan.exits.is_empty()}
    viewBox="{-@room} {-@room} {F64(@hall.width) + 2.0 * @room} {F64(@hall.depth) + 2.0 * @room}"
    ...
  >
    <Patterns/>
    <rect class="floor" width={@hall.width} height={@hall.depth}/>
    <Catchments survey={survey} check={check}/>
    <rect class="ruling" width={@hall.width} height={@hall.depth}/>
    for zone in survey.plan.zones { <ZoneShape zone={zone}/> }
    for i, dead_end in check.outcome.dead_ends key i {
      <path class="dead-end" d={area_path(dead_end.squares)}/>
    }
    for piece in survey.plan.pieces key piece.tag.title() { <PieceShape piece={piece}/> }
    for exit in survey.plan.exits {
      area = approach_to(survey.plan, exit) else continue
      <rect
        class="approach"
        data-exit={exit.letter}
        x={area.x}
        y={area.y}
        width={area.width}
        height={area.depth}
      />
    }
    <ZoneNames survey={survey}/>
    for i, trouble in check.trouble key i {
      <path class="trouble-area" d={area_path(trouble.squares)}/>
    }
    <rect
      class="walls"
      x="-0.2"
      y="-0.2"
      width={F64(@hall.width) + 0.4}
      height={F64(@hall.depth) + 0.4}
    />
    for position, sign in signs_of(survey.plan) key sign.exit.letter {
      load = check.outcome.loads.by_exit[position]
      <ExitShape hall={@hall} sign={sign} load={load} is_closed={check.closed == sign.exit.letter}/>
    }
    children()
    <Pins trouble={check.trouble} hall={@hall}/>
  </svg>
}

view Patterns() {
  <defs>
    <pattern id="ruling" width="1" height="1" patternUnits="userSpaceOnUse">
      <path d="M0 1V0H1"/>
    </pattern>
    <pattern
      id="hatching"
      width="0.7"
      height="0.7"
      patternUnits="userSpaceOnUse"
      patternTransform="rotate(45)"
    >
      <rect width="0.16" height="0.7"/>
    </pattern>
    <pattern id="stipple" width="1" height="1" patternUnits="userSpaceOnUse">
      <circle cx="0.5" cy="0.5" r="0.1"/>
    </pattern>
  </defs>
}

// Each exit's color is strongest at its doors, and fades with each band of distance.
view Catchments(survey: Survey, check: Check) {
  for band in bands(check.outcome) key "{band.exit} {band.step}" {
    <path
      class="band"
      data-exit={survey.plan.exits[band.exit].letter}
      fill-opacity={max(0.52 - 0.08 * F64(band.step), 0.1)}
      d={band.path}
    />
  }
}

// The outline is drawn a little inside, so that a wall or a booth beside it doesn't cover it.
view ZoneShape(zone: Zone) {
  area = zone.area

  <g class="zone" data-kind={zone.kind} transform="translate({area.x} {area.y})">
    <rect x="0.2" y="0.2" width={F64(area.width) - 0.4} height={F64(area.depth) - 0.4}/>
  </g>
}

view ZoneNames(survey: Survey) {
  for i, name in zone_names(survey) key i {
    place = name.place
    (x, y) = (F64(place.x) + F64(place.width) / 2.0, F64(place.y) + F64(place.depth) / 2.0)
    <g
      class="zone-name"
      transform="translate({x} {y}) rotate({if name.is_turned { -90 } else { 0 }}) scale({name.size})"
    >
      <text>{name.text}</text>
    </g>
  }
}

view PieceShape(piece: Piece) {
  live area = piece.area

  // A name is shown only where there's room for it.
  live shows_name =
    not piece.name.is_blank() and @area.depth > 2 and piece.name.char_count() <= 2 * @area.width
  live is_booth = piece.tag.kind == :booth

  <g class="piece" data-kind={piece.tag.kind} transform="translate({@area.x} {@area.y})">
    <rect width={@area.width} height={@area.depth}/>
    <g transform="translate({F64(@area.width) / 2.0} {F64(@area.depth) / 2.0})">
      if @is_booth {
        <g transform="translate(0 {if @shows_name { -0.55 } else { 0.0 }}) scale({number_scale(piece) / 10.0})">
          <text class="tenfold">"{piece.tag.number}"</text>
        </g>
      }
      if @shows_name {
        <text class="name" y={if @is_booth { 0.6 } else { 0.0 }}>
          {piece.name}
        </text>
      }
    </g>
  </g>
}

// A long number shrinks to stay inside its booth. In the widest of the usual fonts, a digit takes
// 0.74 m.
fn number_scale(booth: Piece) -> F64 {
  digits = "{booth.tag.number}".size
  min((F64(booth.area.width) - 0.3) / (0.74 * F64(digits)), 1.0)
}

table degrees(wall: Wall) -> Int {
  :north => 0
  :east  => 90
  :south => 180
  :west  => 270
}

view ExitShape(hall: Hall, sign: Sign, load: Int, is_closed: Bool) {
  exit = sign.exit
  (x, y) = beside_exit(hall, exit, 0.0)

  <g class="exit" class.closed={is_closed} data-exit={exit.letter}>
    <g transform="translate({x} {y}) rotate({degrees(exit.wall)})">
      <rect class="opening" x={F64(exit.doors) / -2.0} y="-0.45" width={exit.doors} height="0.47"/>
      <path class="doors" d={door_swings(exit.doors)}/>
    </g>
    <g class="sign" transform="translate({sign.x} {sign.y})">
      <g transform="scale({sign_scale(hall)})">
        <rect
          x={sign_width / -2.0}
          y={sign_height / -2.0}
          width={sign_width}
          height={sign_height}
          rx="0.45"
        />
        <text class="letter" y="-0.42">{exit.letter.capital()}</text>
        <text class="load" y="0.66">
          if is_closed { "closed" } else { {load.with_commas()} }
        </text>
      </g>
    </g>
  </g>
}

// The numbers match the list of trouble spots.
view Pins(trouble: [Trouble], hall: Hall) {
  live places = pin_places(trouble, hall)

  // A pin that had to leave its spot is tied to it.
  <g class="leaders" transform="translate(0.5 0.5)" stroke-width={0.2 * label_scale(hall)}>
    for i, spot in trouble key i {
      place = @places[i]
      if place != spot.pin and not spot.squares.has(place) {
        <line x1={spot.pin.x} y1={spot.pin.y} x2={place.x} y2={place.y}/>
      }
    }
  </g>
  for i, place in @places key i {
    <g
      class="pin"
      transform="translate({F64(place.x) + 0.5} {F64(place.y) + 0.5}) scale({label_scale(hall)})"
    >
      <circle r="0.95"/>
      <text>"{i + 1}"</text>
    </g>
  }
}
