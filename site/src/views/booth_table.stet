// The screen with the booth list.
import browser
import icons { Icon }
import extra/data_table { DataTable, column }
import ../rules/booth_csv { as_csv }
import ../rules/booth_list { BoothRow, booth_rows }
import ../rules/wording { booth_totals, meters_or_none }
import ../state/document

pub live booth_columns = [
  column("number", "Booth", width: 84),
  column("exhibitor", "Exhibitor", width: 164, cell_class: "wrap"),
  column("size", "Size", width: 84),
  column("exit", "Nearest exit", filter: true, width: 120),
  column("walk", "Walk", width: 84, searchable: false),
  column("next_exit", "Second exit", width: 132),
  column("next_walk", "Second walk", width: 124, searchable: false),
  column("verdict", "Way out", filter: true, width: 166),
]

pub view BoothTable() {
  live rows = booth_rows(document.review)
  live table = data_table.table(@rows, row => "{row.number}", @booth_columns, is_paged: false)

  <div class="sheet">
    <header>
      <hgroup>
        <h2>{booth_totals(document.plan)}</h2>
        <p>
          "A walk starts at the booth's best side. Its second exit is the one to use if the nearest is closed."
        </p>
      </hgroup>
      <button class="primary" on.click={Files.download(File([as_csv(@rows)], "booths.csv"))}>
        <Icon name={icons.download}/>"Download CSV"
      </button>
    </header>
    <DataTable
      table={@table}
      label="Booths"
      empty="There are no booths yet. Lay some on the plan."
      cell={BoothCell}
      cards={false}
      style.max-height="68vh"
    />
  </div>
}

pub view BoothCell(row: BoothRow, field: Text) {
  match field {
    "number" => <b>"{row.number}"</b>
    "exhibitor" => "{row.exhibitor}"
    "size" => "{row.size}"
    "exit" => "{row.exit}"
    "walk" => "{meters_or_none(row.walk)}"
    "next_exit" => "{row.next_exit}"
    "next_walk" => "{meters_or_none(row.next_walk)}"
    else => <span class={if row.verdict == :ok { "success" } else { "danger" }}>
      {row.verdict.label}
    </span>
  }
}
