// A link holds a whole painting in its fragment, so there's no server to keep it on.
import browser
import icons { Icon }
import router
import widgets/toasts
import ../editing/code { decode, encode }
import ../studio
import ./consent { offer_painting }

const prefix = "card="

fn bare_address() -> Text { router.url.cut('#').0 }

action copy_link() {
  skip if running

  if await Clipboard.write("{window.origin}{bare_address()}#{prefix}{encode(studio.painting)}") {
    toasts.show("Link copied. It opens this painting.", kind: :success)
  } else {
    toasts.show("This browser wouldn't copy the link.", kind: :error)
  }
}

action open_link(code: Text) {
  queue if running

  shared = decode(code) else {
    toasts.show("That link is incomplete, so its painting can't be opened.", kind: :error)
    return
  }

  _ = await offer_painting(shared, "Open the shared painting?")
}

pub view Sharing() {
  task watch_address {
    restart on router.fragment()

    fragment = router.fragment()
    code = fragment.strip_prefix(prefix) else return

    // The link stays in the address bar until it can be offered, so a reload can't lose it.
    await studio.wait_for_recovery()
    open_link(code)

    // Otherwise a reload would open the link again, over whatever had been painted since.
    if Href.on_this_site(bare_address()) is some(address) { router.replace(address) }
  }

  <button on.click={copy_link()}><Icon name={icons.link}/>"Copy link"</button>
}
