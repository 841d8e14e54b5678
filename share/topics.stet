// What a tip is about. It has a topic for each of its weeks, and is judged on each one alone.
import time

// Residents choose from a list, since matching their own words would be guesswork.
pub table Problem | label: Str {
  no_water        | "Dry taps"
  dirty_water     | "Dirty water"
  missed_garbage  | "Missed garbage pickup"
  power_cut       | "Power outage"
  dark_streets    | "Streetlights out"
  sewage          | "Sewage or flooding"
  road_damage     | "Broken road or sidewalk"
  missed_bus      | "Missed buses"
  missed_mail     | "Undelivered mail"
}

// A week goes by the date of its Monday.
pub data Topic { street: Int, week: time.Date, problem: Problem }

// What all of a tip's weeks have in common.
pub data Subject { street: Int, problem: Problem }

pub fn Subject.in_week(self, week: time.Date) -> Topic {
  Topic { street: @street, week, problem: @problem }
}

pub fn Topic.subject(self) -> Subject { Subject { street: @street, problem: @problem } }

// The same problem and street this many weeks later, unless the calendar has no such week.
pub fn Topic.plus_weeks(self, count: Int) -> Topic? {
  claim if result is some(later) {
    later.subject() == @subject() and later.week.day_number() == @week.day_number() + 7 * count
  }

  Topic { ..self, week: try @week.plus_days(7 * count) }
}

// Each week once, earliest first.
pub fn in_order(weeks: [time.Date]) -> List<time.Date> {
  claim every week: time.Date { result.has(week) == weeks.has(week) }
  claim result.strictly_sorted((a, b) => a < b)

  Set.of(weeks).keys().sorted()
}

const weeks_offered = 26

// The weeks that a tip can be about on this day, newest first.
pub fn recent_weeks(today: time.Date) -> List<time.Date> {
  var weeks = List<time.Date>()
  for weeks_ago in 0..weeks_offered {
    if today.monday().plus_days(-7 * weeks_ago) is some(monday) { weeks.push(monday) }
  }

  weeks
}

// The server doesn't know the paper's time zone, so it takes a week that's recent in any.
pub fn is_recent_anywhere(week: time.Date, now: Moment) -> Bool {
  recent_weeks(time.date(now + 14h)).has(week) or recent_weeks(time.date(now - 12h)).has(week)
}
