import fields
import extra/data_table
import ../display/lens { signed, tint_of }
import ../geometry/fill_rule { FillRule, rules_disagree }
import ../geometry/tangle { Tangle }
import ../state/comparing
import ../state/inspection
import ../state/sketch

data RegionRow { number: Size, winding: Int, nonzero: Bool, even_odd: Bool, area: F64 }
pub RegionRow is fields.Fields

fn rows_of(tangle: Tangle) -> List<RegionRow> {
  List.filled_by(tangle.regions.size, number => {
    region = tangle.regions[number]
    RegionRow {
      number,
      winding: region.winding,
      nonzero: FillRule.nonzero.fills(region.winding),
      even_odd: FillRule.even_odd.fills(region.winding),
      area: region.area,
    }
  })
}

pub view RegionTable() {
  live columns = [
    data_table.column("number", "#", width: 48),
    data_table.column("winding", "Winding", width: 80),
    data_table.column("nonzero", FillRule.nonzero.label, sortable: false, width: 70),
    data_table.column("even_odd", FillRule.even_odd.label, sortable: false, width: 70),
    data_table.column("area", "Area", width: 72, numeric: true),
  ]
  live table =
    data_table.table(rows_of(sketch.tangle), row => "{row.number}", @columns, is_paged: false)

  <data_table.Table table={@table} label="Regions" cards={false} class="regions">
    view cell(row, field) { <Cell row={row} field={field}/> }
  </data_table.Table>
}

view Cell(row: RegionRow, field: Str) {
  match field {
    "number" => <button
      class="plain row-link"
      aria-label="Region {row.number}"
      aria-current={inspection.index == row.number}
      on.click={inspection.inspect(row.number)}
    >
      "{row.number}"
    </button>
    "winding" => {
      <b class="chip-number {tint_of(row.winding).name}">{signed(row.winding)}</b>
      if comparing.check_at(row.number)?.other_winding() is some(other) {
        <b class="mark" data-tip="The original’s number is {signed(other)}">"≠ {signed(other)}"</b>
      }
    }
    "area" => if row.number == 0 { "outside" } else { {area_text(row.area)} }
    else => <span class.disputed-cell={rules_disagree(row.winding)}>
      if (if field == "nonzero" { row.nonzero } else { row.even_odd }) { "filled" } else { "empty" }
    </span>
  }
}

// No region has an area of zero, so none is shown as if it had.
fn area_text(area: F64) -> Text {
  if area < 0.01 { return "< 0.01" }
  if area < 100.0 {
    area.to_fixed(2)
  } else {
    area.round().to_int_clamped(0, Int.max_value()).with_commas()
  }
}
