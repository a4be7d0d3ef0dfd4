// Each checkpoint with the range that it gave, or would give if the count stayed as it is.
import fields
import extra/data_table
import ../../share/range { Stage }
import ../../share/summary { Summary }
import ./wording

data Row { id: Text, day: Text, limit: Text, base: Text, range: Text, has_passed: Bool }
Row is fields.Fields

fn Row.new(stage: Stage, has_passed: Bool) -> Row {
  Stage { checkpoint, standing } = stage
  billed = if standing.floor > standing.top() {
    ", billed {standing.floor.with_commas()}"
  } else {
    ""
  }

  Row {
    id: "{checkpoint.day}",
    day: wording.day(checkpoint.day),
    limit: wording.leeway(checkpoint.limit),
    base: wording.guests(standing.count),
    range: "{wording.allowed(standing)}{billed}",
    has_passed,
  }
}

pub view CheckpointTable(summary: Summary) {
  live rows = summary.passed.map(stage => Row(stage, has_passed: true))
    + summary.position.standing.stages(summary.upcoming).map(stage => Row(stage, has_passed: false))
  live columns = [
    data_table.column("day", "End of", sortable: false),
    data_table.column("limit", "May move", sortable: false),
    data_table.column("base", "From", sortable: false),
    data_table.column("range", "Range", sortable: false),
  ]
  live table = data_table.table(@rows, row => row.id, @columns)

  <data_table.Table table={@table} label="Checkpoints" empty="This event has no checkpoints.">
    view cell(row, field) {
      <span class.muted={not row.has_passed and field is "base" | "range"}>
        {@table.cell_text(row, field)}
      </span>
      if field == "day" and row.has_passed { " " <span class="badge">"Passed"</span> }
    }
  </data_table.Table>
  <p class="muted">
    <small>
      "Each limit is measured from the count saved before its day ends, in {wording.zone_name(summary.details.zone)} time, and earlier limits still apply. "
      if not summary.upcoming.is_empty() { "Those still to come are shown from today's count." }
    </small>
  </p>
}
