const spaces: List<Text> = [" ", "  ", "\t", "\n", "\u{a0}", "\u{3000}", " \u{200b} "]
const hidden: List<Text> = ["", "\u{0}", "\u{ad}", "\u{200b}", "\u{200e}", "\u{2060}", "\u{feff}"]

test "spacing, capitals and characters that don't show make no difference" (picks: [u8; 4]) {
  (edge, gap) = (spaces[Int(picks[0]) % spaces.size], spaces[Int(picks[1]) % spaces.size])
  (one, other) = (hidden[Int(picks[2]) % hidden.size], hidden[Int(picks[3]) % hidden.size])
  expect key("{edge}CAFE{one}\u{301}{gap}Ro{other}of{edge}") == key("Café roof")
  expect key("{one}{gap}{other}").is_empty()
}

test "names that read differently are kept apart" {
  different = ["Café roof", "Cafe roof", "Caféroof", "Café roof 2", "Café-roof", "屋根", "📡"]
  expect Set.of(different.map(name => key(name))).size == different.size
}
