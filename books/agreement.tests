const valid = """
  \{
    "members": [\{"name": "Ana", "share": 0.6}, \{"name": "Bo", "share": 0.4}],
    "notice_days": \{"votes": 10, "use": 20, "forfeiture": 30}
  }
  """

// Returns why the valid agreement is refused once `from` is changed to `to`.
fn refusal(from: Str, to: Str) -> Text {
  _ = Agreement.from_json(valid.replace(from, to)) catch e { return "{e}" }
  "accepted"
}

test "an agreement is read from JSON" {
  terms = Agreement.from_json(valid)
  expect terms.members[1] == Member { name: "Bo", share: 0.4 }
  expect Stage.all.map(stage => terms.notice_days.before(stage)) == [10, 20, 30]
  expect terms.interest_percent == 0
  expect terms.find_member("Bo") == 1
  expect terms.find_member("bo") is none
}

test "an invalid agreement is refused, with the reason" {
  expect refusal("0.4", each("0.399999999", "0.400000001"))
    == `"members": must have shares that add up to exactly 1`
  expect refusal("0.4", "0") == `"members[1].share": must be above 0 and at most 1`
  expect refusal("0.4", "0.4000000001")
    == `"members[1].share": must have at most 9 digits after the point`
  expect refusal("Bo", "Ana") == "can't have two members with the same name"
  expect refusal("Bo", each("", " Bo"))
    == `"members[1].name": can't be blank, or begin or end with a space`
  expect refusal("10", "-1") == `"notice_days.votes": must be at least 0, and not too large`
  expect refusal(`"members"`, `"interest_percent": -1, "members"`)
    == `"interest_percent": must be from 0 to 100`
  expect refusal("use", "usage")
    == `"notice_days": line 3: the name at column 32 isn't allowed here`
}
