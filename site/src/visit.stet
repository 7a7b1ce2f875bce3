// An attempt, with a list of all that the player has done in it. That list is what the browser
// keeps, since doing it all again brings back the room, the tape and every undo and redo.
import ./attempt { Action, Attempt }
import ./game { Game, Stride }

pub type Visit { pub readonly attempt: Attempt, start: Game, actions: List<Action> = [] }
  claim @attempt == replayed(@start, @actions)

// A track can be edited after a visit was saved, so an action that isn't allowed is passed over.
pub fn Visit.new(take start: Game, actions: [Action]) -> Visit {
  claim result.start == start and result.attempt == replayed(start, actions)

  var visit = Visit { attempt: Attempt(start), start }
  for action in actions {
    if visit.attempt.allows(action) { _ = visit.act(action) }
  }

  visit
}

pub fn Visit.act(edit self, action: Action) -> Stride? {
  require @attempt.allows(action)
  claim @start == old @start and @actions == old @actions + [action]

  stride = @attempt.act(action)
  @actions.push(action)
  stride
}

pub fn Visit.last_action(self) -> Action? { @actions.last() }

spec fn replayed(start: Game, actions: [Action]) -> Attempt {
  last = actions.last() else return Attempt(start)
  after(replayed(start, actions[..actions.size - 1]), last)
}

fn after(attempt: Attempt, action: Action) -> Attempt {
  var changed = attempt
  if attempt.allows(action) { _ = changed.act(action) }
  changed
}

// These letters are in people's browsers, so none of them may change its meaning.
table letter_for(action: Action) -> u8 {
  :make(:fresh(:up))    => 'U'
  :make(:fresh(:right)) => 'R'
  :make(:fresh(:down))  => 'D'
  :make(:fresh(:left))  => 'L'
  :make(:play)          => '>'
  :make(:rewind)        => '<'
  :wind_on(:play)       => ')'
  :wind_on(:rewind)     => '('
  :undo                 => 'z'
  :redo                 => 'y'
  :restart              => 'r'
}

table action_for(letter: u8) -> Action? {
  'U'  => :make(:fresh(:up))
  'R'  => :make(:fresh(:right))
  'D'  => :make(:fresh(:down))
  'L'  => :make(:fresh(:left))
  '>'  => :make(:play)
  '<'  => :make(:rewind)
  ')'  => :wind_on(:play)
  '('  => :wind_on(:rewind)
  'z'  => :undo
  'y'  => :redo
  'r'  => :restart
  else => none
}

claim every action: Action { action_for(letter_for(action)) == action }

pub fn Visit.journal(self) -> Text { @actions.map(letter_for).utf8_lossy() }

// A room that was escaped begins again, since there's nothing left to do in it.
pub fn resume(start: Game, journal: Str) -> Visit {
  visit = Visit(start, journal.bytes.filter_map(action_for))
  if visit.attempt.game.room.status() == :escaped { Visit(start, []) } else { visit }
}
