// Taking a song elsewhere, and opening one that a link has brought.
import browser
import icons { Icon }
import router
import widgets/menus
import widgets/toasts
import ../music/link
import ../music/midi { midi_file }
import ../state/studio
import ../state/switching

const link_prefix = "song="

pub view ShareMenu() {
  <menus.Menu class="ghost icon" aria-label="Share" data-tip="Share">
    view label() { <Icon name={icons.share_2}/> }
    <menus.MenuItem on.click={copy_link()}>
      <Icon name={icons.link}/>"Copy a link to this song"
    </menus.MenuItem>
    <menus.MenuItem on.click={download_midi()}>
      <Icon name={icons.download}/>"Download as MIDI"
    </menus.MenuItem>
  </menus.Menu>
}

fn download_midi() {
  Files.download(
    Files.from_bytes("{studio.tune.shown_title()}.mid", "audio/midi", midi_file(studio.song))
  )
}

action copy_link() {
  skip if running

  address =
    "{window.location.origin}{window.location.pathname}#{link_prefix}{link.pack(studio.song)}"
  if await Clipboard.write(address) {
    toasts.show("Link copied. It has the tune and every verse's ring.", kind: :success)
  } else {
    toasts.show("This browser wouldn't copy the link.", kind: :error)
  }
}

// The song is then taken out of the address, or a reload would put it back over later changes.
task open_link {
  restart on router.fragment()

  packed = router.fragment().strip_prefix(link_prefix) else return
  if link.unpack(packed) is some(shared) {
    switching.open_from_link(shared)
  } else {
    toasts.show("That link is damaged, or part of it is missing.", kind: :error)
  }

  router.replace("#")
}
