// Sending a link to a friend, and opening one.
import browser
import widgets/dialog
import widgets/toasts
import ./bench
import ./link { Link, request_in }

// The clipboard is behind a port, since a test can't make the browser's own refuse.
pub port Copier {
  write(text: Str) within forever -> copied | refused
}

pub data BrowserCopier {}

pub BrowserCopier is Copier {
  fn write(self, text: Str) -> Copier.write {
    if await Clipboard.write(text) { :copied } else { :refused }
  }
}

fn own_address() -> Text { "{window.origin}{window.location.pathname}" }

pub view CopyLink() {
  // The link that the browser wouldn't copy.
  var refused: Text? = none

  fn copy_link() {
    address = "{own_address()}?{bench.share().query()}"
    if await Copier.write(address) is :copied {
      toasts.show("The link was copied.", kind: :success)
    } else {
      @refused = address
    }
  }

  <button class="ghost small" on.click={await copy_link()}>"Copy a link"</button>
  if @refused is some(address) {
    <CopyByHand address={address} on.close={@refused = none}/>
  }
}

view CopyByHand(address: Str, on.close) {
  <dialog.Dialog class="by-hand" aria-labelledby="by-hand" on.close={on.close()}>
    <h2 id="by-hand">"This browser won't copy the link"</h2>
    <label>
      "Select it, and copy it yourself"
      <textarea
        id="link"
        readonly
        autofocus
        value={address}
        on.focus={document.element("textarea#link").select()}
      ></textarea>
    </label>
    <footer><button class="primary" on.click={on.close()}>"Back to the window"</button></footer>
  </dialog.Dialog>
}

task open_link {
  match request_in(window.location.search.strip_prefix("?") else "") {
    :nothing => return
    :unreadable => toasts.show("That link can't be read.", kind: :warning, duration: 0s)
    :open(link) => await follow(link)
  }

  // Otherwise a reload would bring the link's glass back after the player had moved on.
  window.history.replace_state(window.history.state, "", url: own_address())
}

// A yes is for the game that was asked about, and another tab may have played on meanwhile.
fn follow(link: Link) {
  var in_the_way = bench.follow(link, none)
  while in_the_way is not none and await agrees_to_replace() {
    in_the_way = bench.follow(link, in_the_way)
  }
}

fn agrees_to_replace() -> Bool {
  cost = if bench.will_be_remembered {
    "Only a link to its own glass will bring back its lamps and marks."
  } else {
    "Its marks will be gone."
  }

  await dialog.confirm(
    "Open the link's glass?",
    detail: "You have a game under way in the {bench.commission.name}. {cost}",
    accept: "Open the link",
  )
}
