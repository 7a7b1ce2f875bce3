// The card that covers the room once the robot is out. It isn't modal, so Undo still works.
import ./album
import ./disc { Disc }
import ./player
import ./saved_records
import ./records { medal_for }
import ./side_c

// This is how long award.css takes to bring the card in.
const arrival_time = 750ms

pub view Award(on.show_tracks) {
  var has_arrived = false
  live spent = player.current.spent
  live medal = medal_for(player.track, @spent)
  live next = player.track_index + 1

  // A press that comes before the card can be seen was meant for the game.
  task arrive {
    await sleep(arrival_time)
    @has_arrived = true
  }

  <section class="award" aria-label="Escaped">
    <Disc medal={@medal} size={88}/>
    <h3>
      if @medal == :gold { "Gold record!" } else { "Silver record" }
    </h3>
    <p>
      "Out in {@spent.with_noun("fresh step", "fresh steps")}. "
      if @medal == :gold {
        "Nobody could use fewer."
      } else {
        "It can be done in {player.track.par}."
      }
    </p>
    if @next != album.side_c_start and player.playlist.get(@next) is some(following) {
      <MainButton is_ready={@has_arrived} on.press={player.open_track(following.id())}>
        if @next == album.side_b_start { "Flip to side B" } else { "Next track" }
      </MainButton>
    } else {
      <p>
        if player.track.is_on_side_c() {
          "That's the end of side C: {saved_records.all.summary(side_c.tracks)}."
        } else {
          "That's the end of the tape: {saved_records.all.summary(album.tracks)}."
        }
      </p>
      <MainButton is_ready={@has_arrived} on.press={on.show_tracks()}>
        "See your records"
      </MainButton>
    }
    if @medal == :silver {
      <button class="link" disabled={not @has_arrived} on.click={player.restart()}>
        "Try for gold"
      </button>
    }
  </section>
}

view MainButton(is_ready: Bool, children: view(), on.press) {
  <button class="primary" disabled={not is_ready} autofocus={is_ready} on.click={on.press()}>
    children()
  </button>
}
