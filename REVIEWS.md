# Reviews

Each bug below is marked as fixed or as still standing, and is described as it was found. Five still stand: 4, 5 and 6 of the first review, and 3 and 4 of the second. All six points for the owner to decide are still open.

## 2027-01-08, at e331837

Everything below was seen in the built site, in Chromium. "Fill storage" means adding keys to the site's localStorage until it takes no more, and "make room" means removing those keys. Keys are written as typed, so "E ×8" is eight taps of E.

**Tried, with nothing wrong.** 7,500 random steps, holds, undos, redos, restarts, hints and reloads, on the eighteen and on 107 random tracks opened from links, against a separate model and search. The robot, the crates, the tape, the battery, every par and the undo counts in 2,400 showings of a hint all agreed. Also holds by key, mouse, finger and pencil, broken and huge links, titles with flags, Hindi, markup and an input method, the largest room (2 seconds), a hint after 20,000 taps, storage that's refused altogether, and a crash after a record, a rename or a delete.

### Bugs, worst first

The first three need storage to have been full at some time.

**1. Records are lost though storage has room, while Tracks shows them and nothing warns.** Fixed, and tested in full_storage.tests.
- Input: in a new browser, fill storage and escape Press Play (D, D, W, E ×8). Dismiss "Your changes couldn't be saved on this device", and make room. In a second tab, escape Dead Air (A, W, Q ×5, E ×14). Back in the first, escape Wall of Sound (D, E, E, W, E ×11) and Be Kind, Rewind (D, W, E ×3, Q ×11). Reload.
- Right: at least the last three records are kept, since README.md says that the browser keeps records, and there was room for them.
- Seen: both later escapes showed no warning or notice, and Tracks said "3 of 18 escaped, 3 gold". After the reload it said "1 of 18 escaped, 1 gold", with only Dead Air. A later record is lost in the same way with one tab, if room is made by clearing all of localStorage.

**2. A record that's earned while storage is full isn't saved when the moves are, though the warning ends.** Fixed, and tested in full_storage.tests.
- Input: fill storage, escape Press Play as above, and dismiss the notice. Make room, press Next track, and step right. Reload.
- Right: Press Play has its gold. README.md says that the next move that can be saved brings the earlier ones with it, and ends the warning, so a player is told that all is well.
- Seen: the warning went, and Tracks said "1 of 18 escaped, 1 gold". After the reload it said "0 of 18 escaped, 0 gold". The escaped room began again too, so the win can't be redone.

**3. A move on one track replaces another track's newer, saved room.** Fixed, and tested in full_storage.tests.
- Input: open Found Sound, fill storage, press E ×2, and make room. Open a second tab, and press E ×8 there, which is saved. In the first tab, open Press Play and step right. Reload the second tab, and open Found Sound.
- Right: the robot is in row 5, column 6, with eight undos. README.md says that "the last to move is kept", and that "nothing done with one track changes another's record or half-played room".
- Seen: it's in row 5, column 2, as the first tab left it. The eight later moves are gone, and the second tab never warned.

**4. In the studio, picking the robot during a drag erases what the drag has painted.** Still stands.
- Input: New track. With Wall picked, drag along all of row 1. Without letting go, press 8, move down one square, and let go.
- Right: seven walls in row 1, and the robot in row 2, column 7. README.md says that painting changes one square, and the one that the robot leaves.
- Seen: the robot on bare floor. Neither Undo nor Redo brings the walls back.

**5. A link that's opened straight after a crash renumbers side C.** Still stands.
- Input: play for 20 seconds, so that the browser has begun to put off its writes. Open links to two tracks, which become C1 and C2, wait 3 seconds, and kill Chromium. Start it again on a link to a third.
- Right: the new track is C3, since side C is numbered oldest first.
- Seen, three times in three: it's C1, and the older two are C2 and C3, also after a reload. No track or record was lost.

**6. "Checking the link…" stays up after the check has been dropped.** Still stands.
- Input: in an open game, go to a link whose check takes a second or two, such as the room in site/test/largest_room.mjs. Press the browser's Back during the check.
- Right: the line of news stops saying that it's checking.
- Seen: it still said so 5 seconds later, with no answer coming.

### For the owner to decide

README.md names or allows each of these, but they could hurt a player.

- **One key in a stale tab wipes a half-played room.** With Found Sound open in two tabs, play 13 cells in one, close it, and press Q in the other. The 13 cells are gone for good, with no warning. Should a tab catch up before it moves?
- **The warning about an unsaved draft shows only in the studio.** Fill storage, paint, and leave the studio: the warning goes. Making room and playing on doesn't save the draft, so a reload loses those changes. Should it be saved, or the warning stay?
- **In two cases a hint says only "Something went wrong."** One is a side C par that's been lowered by hand in storage. The other, after 15 seconds, is gold that was lost over a million moves ago. Neither is likely in play.

## 2027-01-08, a second review, at 8cbd67f

This one left the rules and full storage alone, and looked at the controls, the dialogs and other tabs. The code hadn't changed since the first. Everything below was seen in the built site, in Chromium, at 1280 by 800 unless it says otherwise.

**Tried, with nothing wrong.**
- 2,700 random clicks, taps, drags, keys, links and reloads across two tabs, looking only for a panic.
- A double click on Delete with the question's own Delete under it, Enter held on Play through an escape, keys behind each dialog, Caps Lock and the number pad, a pinch on the room, and a drag that's let go outside it.
- A tab that's frozen, or left and brought back by Back, while another changes the draft. After a crash, three tabs opening at once, and a link to a track that had just been renamed.
- Titles with control characters, a byte order mark or a reversed direction, through a link, a reload and Share. The widest titles on nine screens. Links with a query or a broken `%`.
- 500 tracks on side C, the largest rooms made of cracked floor or of plates and gates (3 seconds and 150 MB), and 112 hints on eight of the harder tracks (2.5 seconds at worst).

### Bugs, worst first

None of these loses saved work.

**1. A double click on Remix paints a wall into the copy.** Fixed, and tested in double_press.tests.
- Input: in a new browser, open Tracks, and double-click Remix beside A2, Wall of Sound, with 150 ms between the clicks. Press Check.
- Right: "Par 2." README.md says that Remix opens the studio "on a copy of that track as it begins".
- Seen: "There's no way out.", with a new wall in row 2, column 8. Undo removes it, if the player notices. A4, A5, A6, A8 and A9 gain a wall too and keep their pars, so nothing gives it away. So do A2 and A4 with a double tap at 390 by 844.

**2. A click near the top of a step button, Play or Save does nothing.** Fixed, and tested in deck.tests and studio_view.tests.
- Input: in Found Sound, press the mouse 2 pixels inside the top edge of Step up, and let go after 100 ms without moving it. Do the same on Play, and then hold Play there for 2 seconds.
- Right: a fresh step, one cell, and then eight cells, as lower down the button.
- Seen: no step, no cell, and then a single cell. It fails from 1 to 3 pixels in, and works at 5, on a step button that's 42 high. The same click on the studio's Save saves nothing, and says nothing.

**3. A link that's opened straight after a crash is thrown away, if its track had just been deleted.** Still stands.
- Input: open `#T25l.AwMBAVJALkUuLi4uLi4`, which becomes C1. Play Found Sound for 20 seconds, delete C1, wait 3 seconds, and kill Chromium. Start it again, and open the same link.
- Right: the track is added and opened, as README.md says of any link, or the line of news says why not.
- Seen, four times in four: the game is on A1, side C doesn't have the track, the link has gone from the address, and the line of news is empty. The input is close to that of bug 5 above.

**4. Deleting a track that another tab has open makes a reload forget the track that's being played.** Still stands.
- Input: leave C1 open in one tab. In a second, open Found Sound, delete C1 in Tracks, play 2 cells, and reload.
- Right: Found Sound, since README.md says that the browser keeps "the track that you last opened".
- Seen: A1, Press Play, which the player never picked.

### For the owner to decide

- **The studio draws a gate shut when the game will have it open.** In a room with no plate, every gate is open, as README.md's rule implies. So a corridor of robot, gate and exit looks barred in the studio, while Check gives it a par. Should the studio draw it open?
- **A paint's number can resize the room.** After using the Height list, the focus stays on it. In a remix of Filler, pressing 4 for Hole then cuts the room to four rows, and Z does nothing there, though Ctrl+Z undoes it. README.md promises those keys only with the focus on the room. Should they work from the four lists too?
- **A title can be just a space.** It's saved, and the track has no name to be seen. Should that be refused, as an empty one is?
