import widgets/dialog
import widgets/shortcuts
import ../geometry/grid
import ../state/keys

pub view Help(on.close) {
  <dialog.Dialog class="help" aria-label="How it works" on.close={on.close()}>
    <h2>"How it works"</h2>
    <p>
      "A region’s "
      <strong>"winding number"</strong>
      " is how many times the paths go around it. Clockwise counts +1, and counterclockwise −1. "
      <strong>"Nonzero"</strong>
      " fills every region whose number isn’t 0, and "
      <strong>"even-odd"</strong>
      " fills those whose number is odd. So they disagree at ±2, ±4 and so on."
    </p>
    <p>
      "Curves are flattened onto a {grid.width} × {grid.height} grid of integers, and the edges are split where they cross, at exact fractions. "
      "Rounding can make a tiny loop that the smooth curve doesn’t have. That’s a real region of the flattened path, and it’s marked with a dot."
    </p>
    <p>
      "The "
      <strong>"original"</strong>
      " is the path data as you pasted it, until you edit the drawing, and then the drawing’s own curves. "
      "A red ring marks a region where its number differs. You can export a test of either path."
    </p>
    <h3>"On the board"</h3>
    <ul>
      <li>"Scroll or pinch to zoom, and drag the background to pan."</li>
      <li>"Double-click a curve to add a point, or a point to make it smooth or sharp."</li>
      <li>"Hold Alt while you drag a handle to leave the other one where it is."</li>
      <li>"The arrow keys move the selected point, by ten with Shift. Delete removes it."</li>
    </ul>
    <h3>"Keys"</h3>
    <shortcuts.Sheet class="keys" commands={keys.commands}/>
    <footer><button on.click={on.close()}>"Close"</button></footer>
  </dialog.Dialog>
}
