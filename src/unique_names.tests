const spaces: List<Text> = [" ", "  ", "\t", "\n", "\u{a0}", "\u{3000}", " \u{200b} "]
const hidden: List<Text> = ["", "\u{0}", "\u{ad}", "\u{200b}", "\u{200e}", "\u{2060}", "\u{feff}"]

test "spacing, capitals and characters that don't show make no difference" (picks: [u8; 4]) {
  (edge, gap) = (spaces[Int(picks[0]) % spaces.size], spaces[Int(picks[1]) % spaces.size])
  (one, other) = (hidden[Int(picks[2]) % hidden.size], hidden[Int(picks[3]) % hidden.size])
  expect key("{edge}CAFE{one}\u{301}{gap}Ro{other}of{edge}") == key("Café roof")
  expect key("{one}{gap}{other}").is_empty()
}

const apostrophes: List<Text> = ["'", "’", "‘"]

test "nor does the shape of any apostrophe, wherever it is" (parts: List<(Text, u8)>) {
  typed = parts.map(((text, pick)) => text + apostrophes[Int(pick) % apostrophes.size])
  straight = parts.map(((text, _)) => text + "'")
  expect key(typed.join("")) == key(straight.join(""))
}

test "no other mark counts as an apostrophe" {
  mark = each("", " ", "`", "´", "ʼ", "′", "\"", "”", "‚", "‛")
  expect key("St Anne{mark}s") != key("St Anne's")
}

test "names that read differently are kept apart" {
  different = ["Café roof", "Cafe roof", "Caféroof", "Café roof 2", "Café-roof", "屋根", "📡"]
  expect Set.of(different.map(name => key(name))).size == different.size
}

test "a name that an earlier release let in can stay, but nobody else can take it" {
  name: Name = each("Elm's  Lodge", "Elm’s Lodge", "\u{200b}")
  var db = state.empty_state()
  for (id, saved) in [("first", Name("Elm's Lodge")), ("second", name)] {
    db.places.put(id, rows.Place { name: saved, address: "", notes: "", kind: :shelter })
  }

  expect check(db, :place, "second", name) succeeds
  expect check(db, :place, each("first", "new"), name) fails _
  expect check(db, :place, "second", "Elm's Lodge") fails _
}
