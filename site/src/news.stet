// The line under the room, which says what has just happened.
import ./game { Move, Stride }
import ./hints
import ./player
import ./status_line { StatusLine }

pub view News() {
  live message = if player.notice is none { hints.advice } else { player.notice }

  <StatusLine class="news" is_urgent={player.status == :fallen or @message is not none}>
    {@message else @headline}
  </StatusLine>
}

live headline = match player.status {
  :fallen => "Down the hole! No tape can rewind that, but Undo (Z) can."
  :escaped => "The robot is out."
  :playing => @latest
    + (if @has_just_run_flat { " The battery is flat, but you can still wind." } else { "" })
}

live latest = player.report.map(report => describe(report.move, report.stride)) else ""
live has_just_run_flat = player.report?.move is some(:fresh(_)) and player.current.steps_left() == 0

fn describe(move: Move, stride: Stride?) -> Text {
  Stride { direction, effect } = stride else return "A blank cell. The robot rests."
  opening = match move {
    :fresh(_) => "Recorded {direction.name}"
    :play => "Played {direction.name}"
    :rewind => "Rewound {direction.opposite().name}, which makes {direction.name}"
  }

  match effect {
    :walked => "{opening}."
    :pushed => "{opening}, and pushed a crate."
    :filled => "{opening}, and filled a hole."
    :blocked => "{opening}. It was blocked, but still used its cell."
  }
}
