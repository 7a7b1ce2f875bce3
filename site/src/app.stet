import icons { Icon }
import router
import widgets/dialog
import ./album
import ./award { Award }
import ./cassette { Cassette }
import ./commands
import ./deck { Deck, Tools }
import ./disc { Disc }
import ./double_press
import ./help { Help }
import ./inbox
import ./news { News }
import ./player
import ./room_view { RoomInWords, RoomView }
import ./saved
import ./side_c
import ./speaker
import ./studio
import ./studio_view { Studio }
import ./track_list { TrackList }

claim before side_c.delete(_) { dialog.confirm returned true }

var shows_tracks = false
var shows_help = false

// Nothing is left covering the game, since that's where the link's answer is given.
task open_link {
  run while router.fragment() != ""
  restart on router.fragment()

  show_game()
  await inbox.receive(router.fragment())
  show_game()
}

fn show_game() {
  @shows_tracks = false
  @shows_help = false
  studio.close()
}

view Page() {
  <div
    class="page dark"
    on.mount={double_press.guard_page()}
    on.keydown={commands.press(event)}
    on.keyup={commands.release(event)}
  >
    <Masthead/>
    if studio.is_open and studio.draft is some(draft) {
      <Studio draft={draft}/>
    } else {
      <Playing key={player.track_id}/>
    }
    if @shows_tracks { <TrackList on.close={@shows_tracks = false}/> }
    if @shows_help { <Help on.close={@shows_help = false}/> }
    <dialog.ConfirmDialog/>
  </div>
}

view Playing() {
  <main>
    <Title/>
    <div class="stage">
      <RoomView/>
      <RoomInWords/>
      if player.status == :escaped { <Award on.show_tracks={@shows_tracks = true}/> }
    </div>
    <News/>
    <div class="deck"><Cassette/><Deck/><Tools/></div>
  </main>
}

view Masthead() {
  live is_draft_unsaved = studio.is_open and studio.is_unkept

  <header class.has-warning={@is_draft_unsaved or saved.has_unsaved_play}>
    <h1>"Rewind " <em>"with a pencil"</em></h1>
    <p class="unsaved" role="status">
      if @is_draft_unsaved { <strong>"Your draft isn't being saved."</strong> }
      if saved.has_unsaved_play { <strong>"Your moves aren't being saved."</strong> }
    </p>
    <button class="ghost" aria-label="Tracks" on.click={@shows_tracks = true}>
      <Icon name={icons.list_music}/><span class="wide-only">"Tracks"</span>
    </button>
    <button class="ghost" aria-label="How to play" on.click={@shows_help = true}>
      <Icon name={icons.book_open}/><span class="wide-only">"How to play"</span>
    </button>
    <button
      class="ghost icon"
      aria-label={if speaker.is_muted { "Unmute" } else { "Mute" }}
      on.click={speaker.toggle_mute()}
    >
      <Icon name={if speaker.is_muted { icons.volume_x } else { icons.volume_2 }}/>
    </button>
  </header>
}

view Title() {
  <hgroup>
    <h2 class.homemade={player.track.is_on_side_c()}>
      <span class="code">{album.code(player.track_index)}</span>" "<bdi>{player.track.title}</bdi>
    </h2>
    <p class="par">
      <Disc medal={:gold} size={20}/>
      "Gold: {player.track.par.with_noun("fresh step", "fresh steps")}"
    </p>
    <p class="note">{player.track.note}</p>
  </hgroup>
}
