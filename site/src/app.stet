import ./album
import ./cassette { Cassette }
import ./commands
import ./deck { Deck, Tools }
import ./news { News }
import ./player
import ./room_view { RoomView }

view Page() {
  <div class="page dark" on.keydown={commands.press(event)}>
    <header><h1>"Rewind " <em>"with a pencil"</em></h1></header>
    <main>
      <hgroup>
        <h2><span class="code">{album.code(player.track_index)}</span>" {player.track.title}"</h2>
        <p>{player.track.note}</p>
      </hgroup>
      <div class="stage"><RoomView key={player.track_index}/></div>
      <News/>
      <div class="deck" key={player.track_index}><Cassette/><Deck/><Tools/></div>
    </main>
  </div>
}
