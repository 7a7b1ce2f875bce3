// Opens the track that a link holds.
import router
import ./check { find_verdict }
import ./link { read_fragment }
import ./player
import ./side_c
import ./track { id_for }

const unplayable = "This link doesn't hold a playable track."

// The page has no other use for what follows a #, so anything there is taken for a link.
pub fn receive(fragment: Str) {
  player.announce("Checking the link…")
  player.announce(await open_or_refuse(fragment))

  // Otherwise a reload would open it again, and bring back a track that had been deleted.
  router.replace(Href.on_this_site(router.url.cut('#').0) else "/")
}

// Returns the reason if it can't be opened.
fn open_or_refuse(fragment: Str) -> Text? {
  shared = read_fragment(fragment) else return unplayable
  id = id_for(shared.puzzle)
  if not side_c.has(id) {
    :solved(solved) = await find_verdict(shared.puzzle) else return unplayable

    // Another tab may have added it meanwhile, and then it keeps that title.
    if not side_c.has(id) and not side_c.keep(solved, shared.title) { return side_c.cannot_keep }
  }

  player.open_track(id)
  none
}
