// Lays out a report for people to read.
import consortium { Money, Position, Report, Share }
import unicode { Align }

type RoundedPercent = Decimal(2)

pub fn render(report: Report) -> Text {
  [members(report), debts(report), notices(report), repayments(report), transfers(report)]
    .filter(section => not section.is_empty())
    .join("\n")
}

fn members(report: Report) -> Text {
  total_votes = report.total_votes()
  section(
    "Members at the end of {report.date}",
    words: ["Member", "Standing", "Cable"],
    figures: ["Ownership", "Vote", "To cure", "Upcoming", "Credit"],
    rows: report.members.map(member => [
      member.name,
      member.standing.name.replace("_", " "),
      if member.may_use_cable { "yes" } else { "no" },
      fraction(member.ownership),
      vote(member, total_votes),
      if member.to_cure is some(amount) { figure(amount) } else { "-" },
      figure(member.upcoming),
      figure(member.credit),
    ]),
  )
}

fn debts(report: Report) -> Text {
  section(
    "Overdue",
    words: ["Member", "Owed to"],
    figures: ["Principal", "Interest"],
    rows: report.members.flat_map(member => member.debts.map(debt => [
      member.name,
      debt.to else "(consortium)",
      figure(debt.principal),
      figure(debt.interest),
    ])),
  )
}

fn notices(report: Report) -> Text {
  section(
    "Notices",
    words: ["Member", "Sanction", "Served", "Starts"],
    rows: report.members.flat_map(member => member.notices.map(notice => [
      member.name,
      notice.stage.sanction,
      "{notice.served}",
      "{notice.starts}",
    ])),
  )
}

fn repayments(report: Report) -> Text {
  section(
    "Repayments of cover",
    words: ["Date", "From", "To"],
    figures: ["Principal", "Interest"],
    rows: report.repayments.map(paid => [
      "{paid.date}",
      paid.from,
      paid.to,
      figure(paid.principal),
      figure(paid.interest),
    ]),
  )
}

fn transfers(report: Report) -> Text {
  section(
    "Forfeited ownership",
    words: ["Date", "From", "To"],
    figures: ["Share", "Advance settled"],
    rows: report.transfers.map(moved => [
      "{moved.date}",
      moved.from,
      moved.to,
      fraction(moved.share),
      figure(moved.advance_settled),
    ]),
  )
}

// Returns a table with columns of words and then of figures, or nothing if it has no rows.
fn section(title: Str, words: [Text], figures: [Text] = [], rows: [List<Text>] = []) -> Text {
  if rows.is_empty() { return "" }
  alignments = words.map(_ => Align.left) + figures.map(_ => Align.right)
  "{title}\n{unicode.format_table([words + figures] + rows, alignments)}"
}

fn figure(amount: Money) -> Text { amount.text().with_commas() }

fn fraction(share: Share) -> Text { share.text().without_trailing_zeros() }

// Returns the member's percentage of the votes that can be cast.
fn vote(member: Position, total_votes: Share) -> Text {
  if member.votes == 0 { return "-" }
  percent = RoundedPercent.from_ratio(member.votes.units * 100, total_votes.units, :half_even)
    else panic("the total includes this member's votes")
  "{percent}%"
}
