fn sealed(household: Int, needs: Needed) -> Voice {
  Voice { author: "{household} needing {needs}", household, needs, is_open: false }
}

fn opened(household: Int, needs: Needed) -> Voice {
  Voice { ..sealed(household, needs), is_open: true }
}

test "nothing opens from no tips, from one, or from one household's" {
  expect standing([]).is_empty()
  expect standing([sealed(1, 1)]).is_empty()
  expect standing([sealed(1, 1), sealed(1, 1), sealed(1, 1)]).is_empty()
  expect standing([opened(1, 1), sealed(1, 1)]) == [opened(1, 1)]
}

test "tips that only back each other open together" {
  three = [sealed(1, 2), sealed(2, 2), sealed(3, 2)]
  expect standing(three) == three
  expect standing(three[..2]).is_empty()
}

test "a tip that stays sealed backs nobody, however far that reaches" {
  expect standing([sealed(1, 1), sealed(2, 2), sealed(3, 3), sealed(4, 4)]).is_empty()
  expect standing([sealed(3, 5), sealed(1, 1), sealed(2, 1)]) == [sealed(1, 1), sealed(2, 1)]
}

test "two housemates count once for a neighbor" {
  expect standing([opened(1, 1), opened(1, 2), sealed(2, 2)]).size == 2
  expect standing([opened(1, 1), opened(3, 2), sealed(2, 2)]).size == 3
}

test "the largest number that can be asked for is met exactly" {
  street = List.filled_by(max_needed + 1, household => sealed(household, max_needed))
  expect standing(street).size == max_needed + 1
  expect standing(street[1..]).is_empty()
}
