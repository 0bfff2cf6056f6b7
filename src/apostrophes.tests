// Names that differ only in the shape of an apostrophe.
import test_tabs { css }
import server/scenarios
import ./helpers { add_owner, add_shelter, add_site, correct_place, rename_self }
import ./main { play }
import ./valley
import ./people

with scenarios, test_tabs

const taken = "“St Anne's” is already in the book."

test "a place can't go in again with a curled apostrophe" {
  play(() => {
    v = valley.build()
    _ = add_shelter(v.ann, "St Anne's")
    expect add_shelter(v.ann, "St Anne’s") fails e and e.message == taken
    expect add_site(v.ann, v.id("Abbey"), "st anne‘s") fails e and e.message == taken

    expect correct_place(v.cora, v.id("Camp"), name: "St Anne’s") fails e and e.message == taken
    expect add_shelter(v.ann, "St Annes") succeeds
  })
}

test "nor can an owner, who keeps the apostrophe that was typed" {
  play(() => {
    ann = valley.build().ann
    _ = add_shelter(ann, "St Anne's")
    id = add_owner(ann, "St Anne’s")
    expect ann.open_tab("/owners/{id}").texts(css("h1")) == ["St Anne’s"]
    expect add_owner(ann, "St Anne's") fails e
      and e.message == "“St Anne’s” is already in the book."
  })
}

test "nor can a person" {
  play(() => {
    v = valley.build()
    rename_self(v.bo, "O'Neil")
    expect rename_self(v.ann, "O’Neil") fails e and e.field == "name"
    expect v.cora.send(Server.people.invite("O‘Neil", "cy@example.com", :volunteer)) fails e
      and e.field == "name"
  })
}
