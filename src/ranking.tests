import ../share/stages { Stage }
import ./network { sketch }

fn summary(network: Network, owner_ids: [Text]) -> List<Text> {
  rank(network, owner_ids).map(it => "{it.owner_id}:{it.shelter_ids.keys().sorted().join(",")}")
}

test "a yes counts the hosts beyond it, but not shelters that are connected already" {
  sites: List<(Text, Text, Stage)> = [
    ("a", "ann", :not_asked), ("b", "bo", :considering), ("far", "cy", :confirmed),
  ]
  network = sketch(sites, "hq-a a-hall hq-hall a-gym hq-b b-far far-gym far-church")
  expect summary(network, ["ann", "bo", "cy"]) == ["bo:church,gym", "ann:gym"]
}

test "a yes doesn't count on anyone else's, even one that only needs confirming" {
  sites: List<(Text, Text, Stage)> = [
    ("a", "ann", :not_asked), ("b", "bo", each(:not_asked, :agreed)),
  ]
  expect summary(sketch(sites, "hq-a a-b b-gym"), ["ann"]) == ["ann:"]
}

test "a yes covers all of an owner's sites, except those that they've refused" {
  stage = each(Stage.all)
  sites: List<(Text, Text, Stage)> = [("a", "ann", :not_asked), ("b", "ann", stage)]
  expected = if stage is :declined | :withdrawn { "ann:hall" } else { "ann:gym,hall" }
  expect summary(sketch(sites, "hq-a a-b a-hall b-hall b-gym"), ["ann"]) == [expected]
}

test "owners who tie keep their order, and one with no sites isn't ranked" {
  sites: List<(Text, Text, Stage)> = [("a", "ann", :not_asked), ("b", "bo", :not_asked)]
  expect summary(sketch(sites, "hq-a a-gym hq-b b-gym"), ["bo", "cy", "ann"])
    == ["bo:gym", "ann:gym"]
}
