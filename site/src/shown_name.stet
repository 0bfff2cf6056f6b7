// A name is saved and sent as it was typed, and the browser hides its stray spaces in plain text.
// These are for wherever the page does more with a name than print it.
import avatar { Avatar }
import ../../share/spacing

// A name without its stray spaces. It can only be made here, so a row or a view that asks for one
// can't be given a name as it was typed. Never send it back to the server.
pub type ShownName { pub readonly text: Text }

pub fn ShownName.new(saved: Str) -> ShownName { ShownName { text: spacing.tidy(saved) } }

// A table sorts, searches and filters one as plain text.
pub ShownName is StandIn {
  fn stand_in(self) -> Text { copy @text }
  fn from_stand_in(take text: Text) -> ShownName? { ShownName(text) }
}

pub view PersonAvatar(name: Str) { <Avatar name={ShownName(name).text}/> }
