// The line under a room, in the game or the studio. A screen reader reads it out when it changes.
pub view StatusLine(is_urgent: Bool, children: view(), ...p) {
  <p class="status-line" class.urgent={is_urgent} role="status" ...>children()</p>
}
