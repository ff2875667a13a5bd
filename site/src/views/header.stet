import icons { Icon }
import widgets/menus
import ../examples { Example }
import ../state/sketch

pub view Header() {
  <header>
    <hgroup>
      <h1>"Inside a Tangled Path"</h1>
      <p class="wide-only">"Exact winding numbers, and what each fill rule makes of them"</p>
    </hgroup>
    <menus.Menu class="ghost" popup_label="Examples">
      view label() { "Examples" <Icon name={icons.chevron_down}/> }
      for example in Example.all {
        <menus.MenuItem aria-label={example.title} on.click={sketch.open(example)}>
          <span class="example">{example.title} <small>{example.lesson}</small></span>
        </menus.MenuItem>
      }
    </menus.Menu>
  </header>
}
