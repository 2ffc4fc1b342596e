// The number of crews, when they have each district's power back, and what each of them does.
import fields
import extra/data_table
import ../editing
import ../rules/plan { fewest_crews, most_crews }
import ../rules/repairs { Repair }
import ../session
import ../wording
import ./crew_bars { CrewBars }
import ./slider { Slider }

pub view RepairPlan() {
  <div class="crew-count">
    <Slider
      label="Crews"
      amount={session.drill.crew_count}
      low={fewest_crews}
      high={most_crews}
      step={1}
      reading="{session.drill.crew_count} crews"
      on.slide={editing.slide((edit drill) => drill.crew_count = value)}
    />
  </div>
  if session.repairs is some(repairs) {
    <p class="headline" aria-live="polite">{wording.repairs_headline(repairs)}</p>
    if not repairs.districts.is_empty() { <Districts repairs={repairs.districts}/> }
    <CrewBars repairs={repairs}/>
  } else {
    <p class="muted">"The repairs are planned again when you let go."</p>
  }
}

data Row { name: Text, work: Text, outcome: Text, is_back: Bool }
Row is fields.Fields

// The soonest come first, so there's no sorting by hand.
const columns: List<data_table.Column> = [
  data_table.column("name", "District", sortable: false),
  data_table.column("work", "Work", sortable: false, numeric: true),
  data_table.column("outcome", "Power back", sortable: false, numeric: true),
]

view Districts(repairs: List<Repair>) {
  live rows = repairs.map(repair => Row {
    name: repair.district.label,
    work: wording.work_text(repair.work),
    outcome: wording.outcome_text(repair),
    is_back: repair.back is not none,
  })

  live table = data_table.table(@rows, row => row.name, columns, is_paged: false)

  <data_table.Table table={@table} label="Damaged districts" cards={false} class="districts">
    view cell(row, field) {
      match field {
        "name" => <b>{row.name}</b>
        "work" => <span class="muted">{row.work}</span>
        else => <span class.unfinished={not row.is_back}>{row.outcome}</span>
      }
    }
  </data_table.Table>
}
