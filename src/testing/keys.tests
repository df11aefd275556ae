// The keys that make moves, as README.md gives them. They're listed again here, apart from the
// menu's own list, so that a slip in that one shows.
import ../trip { Action }

// What the terminal sends for a key, the label on its row of the menu, and the moves that it makes.
pub table MoveKey | typed: Str | label: Str | moves: List<Action> {
  l               | "l"        | "l m r"    | [:run(:left)]
  m               | "m"        | "l m r"    | [:run(:middle)]
  r               | "r"        | "l m r"    | [:run(:right)]
  left            | "\x1b[D"   | "l m r"    | [:run(:left)]
  up              | "\x1b[A"   | "l m r"    | [:run(:middle)]
  right           | "\x1b[C"   | "l m r"    | [:run(:right)]
  s               | "s"        | "s"        | [:scout]
  c               | "c"        | "c"        | [:carry]
  w               | "w"        | "w"        | [:wait]
  u               | "u"        | "u"        | [:wait_for_water]
  d               | "d"        | "d"        | [:call_dam]
  space           | " "        | "Space"    | [:recover, :paddle_on]
  enter           | "\r"       | "Space"    | [:recover, :paddle_on]
}

pub fn key_for(action: Action) -> Text {
  key = MoveKey.all.first_where(key => key.moves.has(action)) else panic("every move has a key")
  key.typed
}
