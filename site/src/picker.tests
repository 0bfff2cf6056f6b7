// Most of these are inside others, so that typing one can find more than the picker lists.
const words: List<Text> = ["Hall", "Hall ", "A hall", "A hall roof", "The hall", "Zoo"]

test "whatever else is in the book, typing a name offers it" (counts: [u8; 6], pick: u8) {
  wanted = Named { id: "wanted", name: words[Int(pick) % words.size] }
  var choices: List<Named> = [wanted]
  for i, word in words {
    for n in 0..Int(counts[i]) { choices.push(Named { id: "{i}.{n}", name: "{n} {word}" }) }
  }

  choices.sort_by(it => it.name)
  for typed in [wanted.name, wanted.name.trim().upper_ascii()] {
    options = options_for(choices, typed)
    matches = choices.filter(it => it.name.lower_ascii().contains(typed.trim().lower_ascii()))
    expect options.has(Option { value: wanted.id, label: wanted.name.trim() })
    expect options.size == min(most_options, matches.size)
  }
}

const gaps: List<Text> = [" ", "  ", "\t", "\u{a0}", " \u{3000} "]
const plain_names: List<Text> = ["A gym", "Big Gym roof", "Gym", "Gym 2", "Gym roof", "Gymroof"]

// `text` with other spaces between its words, and perhaps some at either end.
fn with_stray_spaces(text: Str, picks: [u8; 3]) -> Text {
  ends = [""] + gaps
  middle = text.replace(" ", gaps[Int(picks[0]) % gaps.size])
  "{ends[Int(picks[1]) % ends.size]}{middle}{ends[Int(picks[2]) % ends.size]}"
}

test "stray spaces, typed or saved, never change what's offered or its order" (
  saved: [[u8; 3]; 6],
  picks: [u8; 3],
) {
  typed = each("", "gym", "Gym 2", "m ro", "GYM ROOF", "Big Gym roof", "Hall")
  choices = List.filled_by(plain_names.size, i => {
    Named { id: plain_names[i], name: with_stray_spaces(plain_names[i], saved[i]) }
  })

  matches = plain_names.filter(name => name.lower_ascii().contains(typed.lower_ascii()))
  expect options_for(choices, with_stray_spaces(typed, picks)).map(it => it.value)
    == matches.sorted_by(name => name.lower_ascii() != typed.lower_ascii())
}

test "two saved names that differ in an apostrophe are both offered, with the typed one first" {
  twins = [Named { id: "straight", name: "St Anne's" }, Named { id: "curly", name: "St Anne’s" }]
  expect options_for(twins, each("St Anne", "St Anne's")).map(it => it.value)
    == ["straight", "curly"]
  expect options_for(twins, "St Anne’s ").map(it => it.value) == ["curly", "straight"]
}
