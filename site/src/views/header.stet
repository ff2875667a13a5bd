import icons { Icon }
import widgets/menus
import ../editing/drawing { Drawing }
import ../examples { Example }
import ../state/sketch
import ../state/tools

fn start_blank() {
  sketch.keep(Drawing { paths: [] })
  tools.choose(:draw)
}

pub view Header() {
  <header>
    <hgroup>
      <h1>"Inside a Tangled Path"</h1>
      <p class="wide-only">"Exact winding numbers, and what each fill rule makes of them"</p>
    </hgroup>
    <menus.Menu class="ghost" popup_label="Examples">
      view label() { "Examples" <Icon name={icons.chevron_down}/> }
      for example in Example.all {
        <menus.MenuItem aria-label={example.title} on.click={sketch.open(example)}>
          <span class="example">{example.title} <small>{example.lesson}</small></span>
        </menus.MenuItem>
      }
      <hr/>
      <menus.MenuItem on.click={start_blank()}>"Blank grid"</menus.MenuItem>
    </menus.Menu>
  </header>
}
