// The terms that the members signed. An Agreement can't be made or read unless it's valid.
import json { Json }
import ./interest { YearlyPercent }

// A fraction of the whole cable.
pub type Share = Decimal(9)

// A member's position in `Agreement.members`.
pub type MemberId = Size

pub type Name = Text
  where not it.is_empty() and it == it.trim(), "can't be blank, or begin or end with a space"

pub type OpeningShare = Share where 0 < it <= 1, "must be above 0 and at most 1"

pub data Member { name: Name, share: OpeningShare }

pub type Members = List<Member>
  where it.sum(member => member.share) == 1, "must have shares that add up to exactly 1"

// The sanctions, in the order that they're imposed.
pub table Stage | sanction: Str {
  votes         | "suspension of votes"
  use           | "suspension of use"
  forfeiture    | "forfeiture"
}

// The length of each stage's notice period, in calendar days.
pub data NoticeDays { votes: Size, use: Size, forfeiture: Size }

pub fn NoticeDays.before(self, stage: Stage) -> Size {
  claim result == [@votes, @use, @forfeiture][Int(stage)]

  match stage {
    :votes => @votes
    :use => @use
    :forfeiture => @forfeiture
  }
}

pub data Agreement {
  members: Members,
  notice_days: NoticeDays,
  interest_percent: YearlyPercent = 0,
} where has_distinct_names(members), "can't have two members with the same name"

pub Agreement is Json

fn has_distinct_names(members: [Member]) -> Bool {
  claim result == every i in 0..members.size {
    every j in 0..i { members[i].name != members[j].name }
  }

  Set.of(members.map(member => member.name)).size == members.size
}

pub fn Agreement.find_member(self, name: Str) -> MemberId? {
  claim if result is some(found) { found < @members.size }
  claim every id, member in @members { (result == id) == (member.name == name) }

  @members.find_where(member => member.name == name)
}

// An unknown field is refused, since a misspelled term would otherwise be left out silently.
pub fn Agreement.from_json(source: [u8]) -> Agreement fails json.Error {
  json.decode_strict<Agreement>(source)
}
