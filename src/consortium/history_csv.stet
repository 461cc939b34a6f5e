// Reads a history from the secretary's spreadsheet.
import consortium { Amount, Entry, Event, Stage }
import csv
import time { Date }

pub table Kind | cells: Str {
  call         | "amount and due"
  payment      | "member and amount"
  cover        | "member, amount and defaulter"
  notice       | "member and stage"
}

data Row {
  date: Date,
  event: Kind,
  member: Text?,
  amount: Amount?,
  due: Date?,
  defaulter: Text?,
  stage: Stage?,
}

Row is csv.Csv

// Without this, an empty file or the wrong one could report everyone in good standing.
pub data MissingColumn { name: Text }

MissingColumn is Shown {
  fn text(self) -> Text { "the header has no column named {@name}" }
}

// A stray cell is refused and not ignored: a payment that names a defaulter may be meant as cover.
pub data WrongCells { line: Size, kind: Kind }

WrongCells is Shown {
  fn text(self) -> Text {
    "line {@line}: a {@kind.name} needs {@kind.cells}, with the other cells empty"
  }
}

// `lines` has the line on which each entry starts.
pub data Sheet { entries: List<Entry> = [], lines: List<Size> = [] }

pub fn read(text: Str) -> Sheet {
  var reader = csv.named_reader(text, ','), sheet = Sheet {}
  for name in csv.column_names<Row>() {
    if not reader.names.any(heading => heading.trim() == name) { fail MissingColumn { name } }
  }

  while reader.next() {
    // A spreadsheet saves an empty row as a line of commas.
    if reader.row.all(cell => cell.is_blank()) { continue }
    row = reader.decode<Row>(csv.RecordOptions { trim_cells: true })
    event = row.to_event() else fail WrongCells { line: reader.line, kind: row.event }
    sheet.entries.push(Entry { date: row.date, event })
    sheet.lines.push(reader.line)
  }

  sheet
}

fn Row.to_event(self) -> Event? {
  match (@event, @member, @amount, @due, @defaulter, @stage) {
    (:call, none, some(total), some(due), none, none) => :call(total, due)
    (:payment, some(member), some(amount), none, none, none) => :payment(member, amount)
    (:cover, some(member), some(amount), none, some(defaulter), none) =>
      :cover(member, defaulter, amount)
    (:notice, some(member), none, none, none, some(stage)) => :notice(member, stage)
    else => none
  }
}
