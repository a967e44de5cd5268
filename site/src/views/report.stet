// Everything that the venue needs to review the plan, laid out for paper.
import fields
import icons { Icon }
import extra/data_table { column }
import ../rules/booth_list { booth_rows }
import ../rules/plan { Plan }
import ../rules/review { Check }
import ../rules/wording { booth_totals, check_title, meters_or_none, trouble_count }
import ../state/document
import ./booth_table { BoothCell }
import ./drawing { Drawing }
import ./legend { Legend }
import ./method { Method }
import ./results { TroubleList }

// A figure in words, and whether it's over its limit.
data Figure { text: Text, is_over: Bool }

data CheckRow {
  title: Text,
  walk: Figure,
  dead_end: Figure,
  loads: List<Figure>,
  cut_off: Int,
  trouble: Int,
}

pub CheckRow is fields.Fields

live check_columns = [
  column("title", "Check", sortable: false),
  column("walk.text", "Longest walk", sortable: false, numeric: true),
  column("dead_end.text", "Longest dead end", sortable: false, numeric: true),
  column("loads", "People at each exit", sortable: false, cell_class: "wrap", has_data: false),
  column("cut_off", "Cut off", sortable: false),
  column("trouble", "Trouble spots", sortable: false),
]

pub view Report() {
  <article class="sheet report">
    <header>
      <hgroup>
        <h2>{document.plan.title}</h2>
        <p>{booth_totals(document.plan)}</p>
      </hgroup>
      <button class="primary" on.click={Window.print()}>
        <Icon name={icons.printer}/>"Print or save as PDF"
      </button>
    </header>
    <Facts plan={document.plan}/>
    <CheckTable/>
    <div class="maps">
      for check in document.review.checks key check_title(check.closed) {
        <CheckMap check={check}/>
      }
    </div>
    <BoothList/>
    <section><h3>"How this was measured"</h3><Method/></section>
  </article>
}

view Facts(plan: Plan) {
  limits = plan.limits
  capacities = plan.exits.map(exit => "{exit.letter.capital()}\u{a0}{limits.capacity(exit)}")

  <dl class="facts">
    <Fact label="Hall" value="{plan.hall.width} × {plan.hall.depth} m"/>
    <Fact label="Visitors at once" value={plan.visitors.with_commas()}/>
    <Fact label="People per 1 m door" value={limits.people_per_door.with_commas()}/>
    <Fact
      label="Each exit may take"
      value={if capacities.is_empty() { "No exits" } else { capacities.join(" · ") }}
    />
    <Fact label="Longest walk allowed" value="{limits.walk} m"/>
    <Fact label="Longest dead end allowed" value="{limits.dead_end} m"/>
    <Fact label="Narrowest aisle allowed" value="{limits.narrowest_aisle} m"/>
    <Fact label="Widest dead end counted" value="{limits.widest_mouth} m"/>
    <Fact label="Clear in front of exits" value="{limits.clear_at_exits} m"/>
  </dl>
}

view Fact(label: Str, value: Str) {
  <div><dt>{label}</dt><dd>{value}</dd></div>
}

view CheckTable() {
  live rows = document.review.checks.map(check => check_row(document.plan, check))
  live table = data_table.table(@rows, row => row.title, @check_columns)

  <section>
    <data_table.Table table={@table} label="Checks" class="check-table" cards={false}>
      view cell(row, field) {
        match field {
          "walk.text" => <MarkedFigure figure={row.walk}/>
          "dead_end.text" => <MarkedFigure figure={row.dead_end}/>
          "loads" => <Loads loads={row.loads}/>
          else => "{@table.cell_text(row, field)}"
        }
      }
    </data_table.Table>
    <p class="key muted">"▲ marks a figure that's over its limit."</p>
  </section>
}

view Loads(loads: [Figure]) {
  for i, load in loads key i {
    if i > 0 { "\u{a0}· " }
    <MarkedFigure figure={load}/>
  }
}

// The mark needs no color, so that it shows in black and white.
view MarkedFigure(figure: Figure) {
  <span class="figure" class.over={figure.is_over}>
    if figure.is_over { "▲\u{a0}" }
    "{figure.text}"
  </span>
}

fn check_row(plan: Plan, check: Check) -> CheckRow {
  var loads = List<Figure>()
  for position, exit in plan.exits {
    if check.closed == exit.letter { continue }
    load = check.outcome.loads.by_exit[position]
    loads.push(Figure {
      text: "{exit.letter.capital()}\u{a0}{load}",
      is_over: load > plan.limits.capacity(exit),
    })
  }

  (walk, dead_end) = (check.outcome.longest_walk?.length, check.outcome.longest_dead_end())
  CheckRow {
    title: check_title(check.closed),
    walk: Figure { text: meters_or_none(walk), is_over: plan.limits.is_long_walk(walk else 0) },
    dead_end: Figure {
      text: meters_or_none(dead_end),
      is_over: plan.limits.is_long_dead_end(dead_end else 0),
    },
    loads,
    cut_off: check.outcome.loads.cut_off,
    trouble: check.trouble.size,
  }
}

view CheckMap(check: Check) {
  title = check_title(check.closed)

  <section class="map">
    <h3>"{title} " <small class="muted">{trouble_count(check.trouble.size)}</small></h3>
    <Drawing
      survey={document.review.survey}
      check={check}
      role="img"
      aria-label="Floor plan, {title}"
    />
    if check.closed is none { <Legend/> }
    <TroubleList trouble={check.trouble} limits={document.plan.limits}/>
  </section>
}

view BoothList() {
  live rows = booth_rows(document.review)
  live table =
    data_table.table(@rows, row => "{row.number}", booth_table.booth_columns, is_paged: false)

  <section>
    <h3>"Booths"</h3>
    <data_table.Table
      table={@table}
      label="Booths"
      class="booth-table"
      empty="There are no booths yet."
      cell={BoothCell}
      cards={false}
    />
  </section>
}
