import browser
import router
import widgets/dialog
import ./link { Shared, Title, fragment_for }
import ./track { Track }

// The link is copied as the sheet opens, while the browser still counts the press on Share.
pub view Share(track: Track, on.close) {
  var outcome = ""
  live title = Title.of(track.title) else panic("side C's titles are within the limit")
  live fragment = fragment_for(Shared { title: @title, puzzle: track.puzzle() })
  var page_address = "{window.origin}{router.url.cut('#').0}"
  live link = "{@page_address}#{@fragment}"

  task copy_link {
    restart on @link

    @outcome = if await Clipboard.write(@link) {
      "The link has been copied."
    } else {
      "This browser wouldn't copy the link, so select it and copy it yourself."
    }
  }

  <dialog.Dialog class="inlay light share" aria-label="Share a track" on.close={on.close()}>
    <header>
      <h2>"Share"</h2>
      <button on.click={on.close()}>"Done"</button>
    </header>
    <p>"Whoever opens this link gets “"<bdi>{track.title}</bdi>"” on their side C."</p>
    <textarea aria-label="Link" readonly value={@link}></textarea>
    <p role="status">{@outcome}</p>
  </dialog.Dialog>
}
