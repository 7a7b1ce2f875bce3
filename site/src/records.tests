type Song = intro | ballad | finale

fn track(song: Song) -> Track {
  Track { title: song.name, note: "", tape: ".", par: 2, battery: 9, room: "@E" }
}

test "each track keeps the best of its own escapes, and of no other's" (escapes: List<(Song, u8)>) {
  var records = Records {}
  for (song, spent) in escapes { records.add(song.name, spent) }
  for song in Song.all {
    own = escapes.filter(escape => escape.0 == song).map(escape => Int(escape.1))
    expect records.steps.get(song.name) == own.min()
  }

  expect records.steps.size == Set.of(escapes.map(escape => escape.0)).size
}

test "par earns gold, one step more earns silver, and a track that's gone isn't counted" {
  var records = Records {}
  records.add("intro", 2)
  records.add("ballad", 3)
  records.add("outtake", 0)
  tracks = Song.all.map(track)
  expect tracks.map(listed => records.medal(listed)) == [:gold, :silver, :unplayed]
  expect records.summary(tracks) == "2 of 3 escaped, 1 gold"
}
