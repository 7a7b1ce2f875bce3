import widgets/dialog
import widgets/shortcuts
import ./commands

pub view Help(on.close) {
  <dialog.Dialog class="inlay light" aria-label="Instructions" on.close={on.close()}>
    <header>
      <h2>"How to play"</h2>
      <button on.click={on.close()}>"Close"</button>
    </header>
    <div class="halves">
      <section><TapeRules/><RoomRules/></section>
      <section>
        <h3>"Controls"</h3>
        <p>
          "Drag the pencil in circles: clockwise plays, and the other way rewinds. Hold Play or Rewind to keep winding."
        </p>
        <shortcuts.Sheet commands={commands.main_keys}/>
        <p>"W, A, S and D take steps too, and so does a swipe on the room."</p>
        <StudioRules/>
      </section>
    </div>
  </dialog.Dialog>
}

view TapeRules() {
  <h3>"The tape"</h3>
  <p>
    <b class="record">"A fresh step"</b>
    " costs one bar of battery, and overwrites the cell under the head. A blocked step still uses its cell."
  </p>
  <p>
    <b class="play">"Play"</b>
    " repeats the cell under the head, from wherever the robot now stands."
  </p>
  <p><b class="rewind">"Rewind"</b>" goes back one cell, and does the opposite of what's on it."</p>
  <p>
    "The tape is a loop, and winding is free. Dotted lines show where one lap each way would lead."
  </p>
  <p>
    <b>"Undo"</b>
    " is yours, and not the robot's. It restores the room, the tape and the battery. One undo takes back a fresh step, or a whole wind: all the cells from one hold of Play, Rewind, E or Q, or from turning the pencil one way. After a fall, the first undo goes back only to the edge of the hole."
  </p>
}

view RoomRules() {
  <h3 class="later">"The room"</h3>
  <p>"Reach the exit. Par is the fewest fresh steps that will do it, and earns a gold record."</p>
  <p>
    "Pushed crates stay pushed, and fill any hole that they drop into. Cracked floor gives way when the robot leaves it. A gate is open while every plate has a crate on it."
  </p>
}

view StudioRules() {
  <h3 class="later">"Side C"</h3>
  <p>
    "In Tracks, New track and Remix open the studio. Paint a room, and press a cell of the tape to change its step. Check finds the par, and Save adds the track to side C, where Share gives you a link to send."
  </p>
  <p>
    "With the focus on the room, the arrows move and Space paints. 1 to 9 pick what to paint, and Z and Y undo and redo."
  </p>
}
