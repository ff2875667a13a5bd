import icons { Icon }
import widgets/menus
import ../editing/drawing { Drawing }
import ../examples { Example }
import ../state/address
import ../state/opening
import ./export { Export }
import ./help { Help }

pub view Header() {
  var shows_help = false
  var shows_export = false

  <header>
    <hgroup>
      <h1>"Inside a Tangled Path"</h1>
      <p>"Exact winding numbers, and what each fill rule makes of them"</p>
    </hgroup>
    <menus.Menu class="ghost" popup_label="Examples">
      view label() { "Examples" <Icon name={icons.chevron_down}/> }
      for example in Example.all {
        <menus.MenuItem
          aria-label={example.title}
          on.click={opening.open(Drawing { paths: example.paths() })}
        >
          <span class="example">{example.title} <small>{example.lesson}</small></span>
        </menus.MenuItem>
      }
      <hr/>
      <menus.MenuItem on.click={opening.open(Drawing { paths: [] })}>"Blank grid"</menus.MenuItem>
    </menus.Menu>
    <button
      class="ghost icon"
      aria-label="How it works"
      data-tip="How it works"
      on.click={@shows_help = true}
    >
      <Icon name={icons.circle_help}/>
    </button>
    <button
      class="ghost icon"
      aria-label="Copy link"
      data-tip="Copy a link to this drawing"
      on.click={address.copy_link()}
    >
      <Icon name={icons.link}/>
    </button>
    <button class="primary" aria-label="Export test" on.click={@shows_export = true}>
      <Icon name={icons.flask_conical}/><span class="wide-only">"Export test"</span>
    </button>
  </header>
  if @shows_export { <Export on.close={@shows_export = false}/> }
  if @shows_help { <Help on.close={@shows_help = false}/> }
}
