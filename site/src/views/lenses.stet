// The four ways to look at the drawing. Each tab is a live picture, so they can be compared at
// once.
import widgets/tabs
import ../display/lens { Lens }
import ../geometry/grid
import ../state/sketch
import ../state/viewing
import ./picture { Picture }

pub view Lenses() {
  <tabs.Tabs
    id="lenses"
    class="lenses"
    aria-label="What to show"
    items={Lens.all}
    selected={viewing.lens}
    on.select={viewing.look_through(value)}
  >
    view label(lens) {
      <svg viewBox="0 0 {grid.width} {grid.height}" class="thumbnail" aria-hidden="true">
        <Picture lens={lens} scale={0.4} number={Int(lens) + 1}/>
      </svg>
      <strong>{lens.label}</strong>
      <small>{lens.summary(sketch.tangle)}</small>
    }
  </tabs.Tabs>
}
