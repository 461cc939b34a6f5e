import ./agreement { Member, OpeningShare }

fn owned(shares: [OpeningShare]) -> Ownership {
  Ownership(shares.map(share => Member { name: "anyone", share }))
}

test "a call is divided by ownership, to the cent" {
  expect owned([0.5, 0.3, 0.2]).apportion(1000) == [500, 300, 200]
  expect owned([0.333333333, 0.333333334, 0.333333333]).apportion(100) == [33.33, 33.34, 33.33]
  expect owned([0.5, 0.5]).apportion(0.01) == [0.01, 0]
}
