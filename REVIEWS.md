# Reviews

## 2027-01-08, at e331837

Everything below was seen in the built site, in Chromium. "Fill storage" means adding keys to the site's localStorage until it takes no more, and "make room" means removing those keys. Keys are written as typed, so "E ×8" is eight taps of E.

**Tried, with nothing wrong.** 7,500 random steps, holds, undos, redos, restarts, hints and reloads, on the eighteen and on 107 random tracks opened from links, against a separate model and search. The robot, the crates, the tape, the battery, every par and the undo counts in 2,400 showings of a hint all agreed. Also holds by key, mouse, finger and pencil, broken and huge links, titles with flags, Hindi, markup and an input method, the largest room (2 seconds), a hint after 20,000 taps, storage that's refused altogether, and a crash after a record, a rename or a delete.

### Bugs, worst first

The first three need storage to have been full at some time.

**1. Records are lost though storage has room, while Tracks shows them and nothing warns.**
- Input: in a new browser, fill storage and escape Press Play (D, D, W, E ×8). Dismiss "Your changes couldn't be saved on this device", and make room. In a second tab, escape Dead Air (A, W, Q ×5, E ×14). Back in the first, escape Wall of Sound (D, E, E, W, E ×11) and Be Kind, Rewind (D, W, E ×3, Q ×11). Reload.
- Right: at least the last three records are kept, since README.md says that the browser keeps records, and there was room for them.
- Seen: both later escapes showed no warning or notice, and Tracks said "3 of 18 escaped, 3 gold". After the reload it said "1 of 18 escaped, 1 gold", with only Dead Air. A later record is lost in the same way with one tab, if room is made by clearing all of localStorage.

**2. A record that's earned while storage is full isn't saved when the moves are, though the warning ends.**
- Input: fill storage, escape Press Play as above, and dismiss the notice. Make room, press Next track, and step right. Reload.
- Right: Press Play has its gold. README.md says that the next move that can be saved brings the earlier ones with it, and ends the warning, so a player is told that all is well.
- Seen: the warning went, and Tracks said "1 of 18 escaped, 1 gold". After the reload it said "0 of 18 escaped, 0 gold". The escaped room began again too, so the win can't be redone.

**3. A move on one track replaces another track's newer, saved room.**
- Input: open Found Sound, fill storage, press E ×2, and make room. Open a second tab, and press E ×8 there, which is saved. In the first tab, open Press Play and step right. Reload the second tab, and open Found Sound.
- Right: the robot is in row 5, column 6, with eight undos. README.md says that "the last to move is kept", and that "nothing done with one track changes another's record or half-played room".
- Seen: it's in row 5, column 2, as the first tab left it. The eight later moves are gone, and the second tab never warned.

**4. In the studio, picking the robot during a drag erases what the drag has painted.**
- Input: New track. With Wall picked, drag along all of row 1. Without letting go, press 8, move down one square, and let go.
- Right: seven walls in row 1, and the robot in row 2, column 7. README.md says that painting changes one square, and the one that the robot leaves.
- Seen: the robot on bare floor. Neither Undo nor Redo brings the walls back.

**5. A link that's opened straight after a crash renumbers side C.**
- Input: play for 20 seconds, so that the browser has begun to put off its writes. Open links to two tracks, which become C1 and C2, wait 3 seconds, and kill Chromium. Start it again on a link to a third.
- Right: the new track is C3, since side C is numbered oldest first.
- Seen, three times in three: it's C1, and the older two are C2 and C3, also after a reload. No track or record was lost.

**6. "Checking the link…" stays up after the check has been dropped.**
- Input: in an open game, go to a link whose check takes a second or two, such as the room in site/test/largest_room.mjs. Press the browser's Back during the check.
- Right: the line of news stops saying that it's checking.
- Seen: it still said so 5 seconds later, with no answer coming.

### For the owner to decide

README.md names or allows each of these, but they could hurt a player.

- **One key in a stale tab wipes a half-played room.** With Found Sound open in two tabs, play 13 cells in one, close it, and press Q in the other. The 13 cells are gone for good, with no warning. Should a tab catch up before it moves?
- **The warning about an unsaved draft shows only in the studio.** Fill storage, paint, and leave the studio: the warning goes. Making room and playing on doesn't save the draft, so a reload loses those changes. Should it be saved, or the warning stay?
- **In two cases a hint says only "Something went wrong."** One is a side C par that's been lowered by hand in storage. The other, after 15 seconds, is gold that was lost over a million moves ago. Neither is likely in play.
