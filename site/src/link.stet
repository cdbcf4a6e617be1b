// The address holds the pattern, so that a link shares it and Back returns to the one before.
// It's in the fragment, which a browser never sends to the host.
import browser
import router
import widgets/toasts
import ./session

const prefix = "pattern="

fn pattern_in_address() -> Text? { Text(try router.fragment().strip_prefix(prefix)) }

// A run of typing is one step for Back.
pub fn type_pattern(text: Str) {
  session.set_text(text)
  router.step("#pattern={text}", name: "typing")
}

pub fn open_pattern(text: Str) {
  if text == session.text { return }
  session.set_text(text)
  router.step("#pattern={text}")
}

task follow_address {
  restart on router.url

  wanted = pattern_in_address() else session.first_pattern
  if wanted != session.text { session.set_text(wanted) }
}

pub action copy_link() {
  skip if running

  if await Clipboard.write("{window.origin}{router.url}") {
    toasts.show("Copied a link to this pattern.", kind: :success)
  } else {
    toasts.show("This browser wouldn’t copy it. Copy the address bar instead.", kind: :error)
  }
}
