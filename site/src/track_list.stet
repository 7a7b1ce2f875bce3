// The card inside the cassette's case. Every track is open from the start.
import widgets/dialog
import ./album
import ./disc { Disc }
import ./player
import ./saved_records
import ./share { Share }
import ./side_c
import ./studio
import ./track { Track }

pub view TrackList(on.close) {
  <dialog.Dialog class="inlay light" aria-label="Track list" on.close={on.close()}>
    <header>
      <h2>"Tracks"</h2>
      <p class="summary">{saved_records.all.summary(album.tracks)}</p>
      <button on.click={on.close()}>"Close"</button>
    </header>
    <div class="halves">
      <Side name="Side A · Blank tape" from={0} to={album.side_b_start} on.pick={on.close()}/>
      <Side
        name="Side B · Second-hand"
        from={album.side_b_start}
        to={album.side_c_start}
        on.pick={on.close()}
      />
    </div>
    <SideC on.pick={on.close()}/>
  </dialog.Dialog>
}

view Side(name: Str, from: Int, to: Int, on.pick) {
  <section>
    <h3>{name}</h3>
    for index in from..to {
      <Entry code={album.code(index)} track={album.tracks[index]} on.pick={on.pick()}/>
    }
  </section>
}

view SideC(on.pick) {
  <section class="side-c" tabindex="-1">
    <h3>"Side C · Home recordings"</h3>
    <p class="tally">
      if side_c.tracks.is_empty() {
        "Nothing's been recorded here yet."
      } else {
        {saved_records.all.summary(side_c.tracks)}
      }
    </p>
    <div class="row">
      <button
        class="primary"
        on.click={if await studio.begin(studio.new_draft()) { await on.pick() }}
      >
        "New track"
      </button>
      if studio.draft is not none {
        <button
          on.click={
            studio.open()
            on.pick()
          }
        >
          "Continue draft"
        </button>
      }
    </div>
    for place, track in side_c.tracks key track.id() {
      <Entry code={album.code(album.side_c_start + place)} track={track} on.pick={on.pick()}/>
    }
  </section>
}

action ask_to_delete(track: Track, code: Str) {
  skip if running

  id = track.id()
  detail = "“{track.title}” will be removed, with its record and its half-played room."
  if await dialog.confirm(
    "Delete {code}?",
    detail: detail,
    accept: "Delete",
    is_destructive: true,
  ) {
    side_c.delete(id)
  }
}

view Entry(code: Str, track: Track, on.pick) {
  var is_sharing = false

  <div class="listing">
    <PlayButton code={code} track={track} on.pick={on.pick()}/>
    <div class="actions">
      <button
        class="ghost"
        aria-label="Remix {code}"
        on.click={if await studio.begin(studio.remix_of(track)) { await on.pick() }}
      >
        "Remix"
      </button>
      if track.is_on_side_c() {
        <button class="ghost" aria-label="Share {code}" on.click={@is_sharing = true}>
          "Share"
        </button>
        <button class="ghost" aria-label="Delete {code}" on.click={ask_to_delete(track, code)}>
          "Delete"
        </button>
      }
    </div>
    if @is_sharing { <Share track={track} on.close={@is_sharing = false}/> }
  </div>
}

view PlayButton(code: Str, track: Track, on.pick) {
  live is_current = track.id() == player.track_id

  <button
    class="plain entry"
    aria-current={if @is_current { "true" } else { "false" }}
    autofocus={@is_current}
    on.click={
      player.open_track(track.id())
      studio.close()
      on.pick()
    }
  >
    <b>{code}</b>
    <span class="name"><bdi>{track.title}</bdi></span>
    <small>
      if saved_records.all.steps.get(track.id()) is some(steps) { "best {steps} · " }
      "par {track.par}"
    </small>
    <Disc medal={saved_records.all.medal(track)} size={26}/>
  </button>
}
