const arthropoda = 1
const trilobita = 2
const olenoides = 3
const marrella = 4
const ottoia = 5

// Members are listed before their groups, as they can be after a revision.
fn burgess() -> Taxonomy {
  parents: List<(Int, Int?)> = [
    (olenoides, trilobita),
    (marrella, arthropoda),
    (trilobita, arthropoda),
    (arthropoda, none),
    (ottoia, none),
  ]
  Taxonomy(Map.of_pairs(parents))
}

test "a fossil takes the more precise of its halves' names" {
  lineage = [arthropoda, trilobita, olenoides]
  expect burgess().counted_as(olenoides, each(none, arthropoda, trilobita, olenoides)) == lineage
  expect burgess().counted_as(each(none, arthropoda, trilobita), olenoides) == lineage
  expect burgess().counted_as(none, none).is_empty()
}

test "halves that conflict count as the group that holds both, if there is one" {
  expect burgess().counted_as(each(olenoides, trilobita), marrella) == [arthropoda]
  expect burgess().counted_as(olenoides, ottoia).is_empty()
}
