// The notices served in one default, and when their sanctions start.
import time { DayNumber }
import ./agreement { NoticeDays, Stage }
import ./history { Problem }

pub data Notice { stage: Stage, served_on: DayNumber, starts_on: DayNumber }

pub type Notices { pub readonly served: List<Notice> = [] }
  // No stage is skipped, and none starts before an earlier one.
  claim every i, notice in @served { Int(notice.stage) == i }
  claim every i in 1..@served.size { @served[i - 1].starts_on <= @served[i].starts_on }

pub fn Notices.new() -> Notices { Notices {} }

pub fn Notices.serve(edit self, stage: Stage, today: DayNumber, notice_days: NoticeDays) {
  claim if fails { @served == old @served }
  claim if succeeds { @has_added(old self, stage, today, notice_days) }

  if Int(stage) < @served.size { fail Problem.notice_repeated }
  if Int(stage) > @served.size { fail Problem.stage_skipped(Stage.all[@served.size]) }

  // The day of service isn't counted, and the member has all of the period's last day.
  period_ends = today + notice_days.before(stage)
  day_after = DayNumber.of(period_ends + 1) else fail Problem.period_too_long
  starts_on = if @served.last() is some(earlier) {
    max(day_after, earlier.starts_on)
  } else {
    day_after
  }

  @served.push(Notice { stage, served_on: today, starts_on })
}

// Says that these are the notices of `before`, and one more that was served today. Its sanction
// starts as soon as both its own period and the stage before it allow.
pub spec fn Notices.has_added(
  self,
  before: Notices,
  stage: Stage,
  today: DayNumber,
  notice_days: NoticeDays,
) -> Bool {
  @served.last() is some(added)
    and @served == before.served + [added]
    and added.stage == stage
    and added.served_on == today
    and added.starts_on > today + notice_days.before(stage)
    and (added.starts_on == today + notice_days.before(stage) + 1
      or (before.served.last() is some(earlier) and added.starts_on == earlier.starts_on))
}

// Returns the day on which a stage starts, or none if its notice hasn't been served.
pub fn Notices.start_of(self, stage: Stage) -> DayNumber? { @served.get(Int(stage))?.starts_on }

pub fn Notices.has_reached(self, stage: Stage, today: DayNumber) -> Bool {
  claim result == any notice in @served { notice.stage == stage and notice.starts_on <= today }

  @start_of(stage) is some(start) and start <= today
}
