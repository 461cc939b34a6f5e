import ../../tests/fixtures { call, cover, notice, payment }

const header = "date,event,member,amount,due,defaulter,stage"

fn refusal(row: Str) -> Text {
  _ = read("{header}\n{row}\n") catch e { return "{e}" }
  "accepted"
}

test "each kind of row is read, past empty rows and a column of notes" {
  sheet = read("""
    {header},note
    2026-01-01,call,,100.5,2026-01-10,,,first quarter
    2026-01-02, payment ,"Ana, Inc.",40,,,,
    ,,,,,,,

    2026-01-11,cover,Bo,10.00,,Di,,
    2026-01-12,notice,Di,,,,votes,by courier
    """)
  expect sheet.entries == [
    call(1, 100.5, due: 10),
    payment(2, "Ana, Inc.", 40),
    cover(11, "Bo", "Di", 10),
    notice(12, "Di", :votes),
  ]
  expect sheet.lines == [2, 3, 6, 7]
}

test "a missing or stray cell is refused" {
  expect refusal(each("2026-01-02,payment,Ana,,,,", "2026-01-02,payment,Ana,40,,Di,"))
    == "line 2: a payment needs member and amount, with the other cells empty"
}

test "a cell that can't be read is refused" {
  expect refusal("2026-01-02,payment,Ana,{each("0", "-1")},,,")
    == "amount: must be more than 0, on line 2"
  expect refusal("2026-01-02,payment,Ana,{each("1.005", "1e30")},,,")
    == "amount: must be a number with at most 2 decimal places, on line 2"
  expect refusal("2026-02-30,payment,Ana,1,,,")
    == "date: must be a date, such as 2026-01-02, on line 2"
  expect refusal("2026-02-03,notice,Ana,,,,all")
    == "stage: must be one of the allowed values (votes, use, forfeiture), on line 2"
}

test "only a file with the header is an empty history" {
  expect read(header).entries == []
  expect read(each("", "name,share")) fails MissingColumn { name: "date" }
}

test "other columns can't repeat a name, or make a row of their own" {
  expect read("{header},note,note\n") fails csv.ParseError { kind: :duplicate_column, .. }
  expect read("{header},note\n,,,,,,,Bo paid 40\n") fails csv.RecordError { line: 2, .. }
}
