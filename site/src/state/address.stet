// Keeps the drawing in the page's address. So it outlasts a reload, each tab has its own, and the
// address is a link that can go in a bug report.
import browser
import router
import widgets/toasts
import ../editing/drawing { Drawing }
import ../examples { Example }
import ../formats/link
import ./opening
import ./sketch

// An address with no `#` stands for the first example.
const first_example = link.write(Drawing { paths: Example.tangle.paths() })

var addressed = first_example

live current = link.write(sketch.kept)

pub view Address() {
  task read_address {
    restart on router.fragment()

    fragment = if router.fragment().is_empty() { first_example } else { router.fragment() }
    if fragment == @addressed { return }
    opened = link.read(fragment) catch e {
      toasts.show("That link’s drawing couldn’t be opened. {e.message}", kind: :error)
      return
    }

    if opened is some((drawing, adjustment)) {
      @addressed = link.write(drawing)
      opening.open(drawing, adjustment: adjustment)

      // A page that has just loaded had no drawing before this one, for Undo to bring back.
      if router.arrival == :loaded { sketch.forget_history() }
    } else {
      toasts.show("That link is damaged, so its drawing couldn’t be opened.", kind: :error)
    }
  }

  // Browsers limit how often an address may change, and a key that's held would go past that.
  task write_address {
    loop {
      await until @current != @addressed
      write_now()
      await sleep(400ms)
    }
  }
}

fn write_now() {
  @addressed = @current
  router.replace("#{@addressed}")
}

pub action copy_link() {
  skip if running

  write_now()
  if await Clipboard.write(window.location.href) {
    toasts.show("A link to this drawing was copied.", kind: :success)
  } else {
    toasts.show("This browser wouldn’t copy it. The link is in the address bar.", kind: :error)
  }
}
