// Says why the inspected region has its number, and what each rule makes of that.
import icons { Icon }
import ../display/lens { signed, tint_of }
import ../display/ray { Hit }
import ../formats/comparison { Check }
import ../formats/decimals
import ../formats/flattened_case
import ../geometry/fill_rule { FillRule }
import ../geometry/tangle { Region }
import ../state/comparing
import ../state/inspection
import ../state/sketch
import ../state/viewing

pub view Explanation() {
  <section class="explanation" aria-label="Chosen region">
    if inspection.index is some(index) {
      <Account number={index} region={sketch.tangle.regions[index]}/>
    } else {
      <p class="prompt">
        <Icon name={icons.crosshair}/>
        "Click a region, on the board or in this list, to see how its number is counted."
      </p>
    }
  </section>
}

view Account(number: Int, region: Region) {
  <header>
    <b class="number-tile {tint_of(region.winding).name}">{signed(region.winding)}</b>
    <div>
      <h2>
        if region.is_outside() { "Outside" } else { "Region {number}" }
      </h2>
      <p class="verdict">{verdict(region.winding)}</p>
    </div>
    <button
      class="ghost icon"
      aria-label="Zoom to this region"
      data-tip="Zoom to this region"
      on.click={viewing.close_in_on(region.probe)}
    >
      <Icon name={icons.scan_search}/>
    </button>
  </header>
  <p class="count">{count_of(inspection.hits)}</p>
  if comparing.check_at(number) is some(check) {
    <p class="original" class.differs={check.other_winding() is not none}>{original_at(check)}</p>
  }
  <p class="probe">
    "Probe at " <code>{decimals.coordinates(region.probe.position)}</code>
    if region.probe.is_delicate() {
      ". This region is real, but so thin that its probe is only {region.probe.clearance.to_fixed(10)} from an edge."
    }
  </p>
}

fn verdict(winding: Int) -> Str {
  if FillRule.even_odd.fills(winding) { return "Both rules fill it." }
  if FillRule.nonzero.fills(winding) { "Only nonzero fills it." } else { "Neither rule fills it." }
}

fn original_at(check: Check) -> Text {
  // Then the region's number is the original's, however thin the region is.
  is_same = comparing.comparison?.is_flattened_path == true
  winding = if is_same { some(check.flattened) } else { check.finding.winding() }
  if winding is some(number) { return "The original’s number is {signed(number)}." }
  "Its probe is so near the original that it’s too close to tell."
}

fn count_of(hits: [Hit]) -> Text {
  if hits.is_empty() { return "A ray to the right from its probe crosses no edge." }
  (down, up) = (hits.count(hit => hit.sign > 0), hits.count(hit => hit.sign < 0))
  "A ray to the right from its probe crosses {down.with_noun("edge", "edges")} going down and {up} going up: {down} − {up} = {signed(down - up)}."
}
