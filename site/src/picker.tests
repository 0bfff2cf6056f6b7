// Most of these are inside others, so that typing one can find more than the picker lists.
const words: List<Text> = ["Hall", "Hall ", "A hall", "A hall roof", "The hall", "Zoo"]

test "whatever else is in the book, typing a name offers it" (counts: [u8; 6], pick: u8) {
  wanted = Named { id: "wanted", name: words[Int(pick) % words.size] }
  var choices: List<Named> = [wanted]
  for i, word in words {
    for n in 0..Int(counts[i]) { choices.push(Named { id: "{i}.{n}", name: "{n} {word}" }) }
  }

  choices.sort_by(it => it.name)
  for typed in [wanted.name, wanted.name.trim().upper_ascii()] {
    options = options_for(choices, typed)
    matches = choices.filter(it => it.name.lower_ascii().contains(typed.lower_ascii()))
    expect options.has(Option { value: wanted.id, label: wanted.name })
    expect options.size == min(most_options, matches.size)
  }
}
