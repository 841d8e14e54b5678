// How problems, weeks and households are shown.
import icons { Icon }
import locale
import time
import ../../share/topics { Problem, Topic }
import ../../src/households { Household }
import ../../src/incidents { Summary }

pub view ProblemIcon(problem: Problem) {
  match problem {
    :no_water => <Icon name={icons.droplet_off}/>
    :dirty_water => <Icon name={icons.glass_water}/>
    :missed_garbage => <Icon name={icons.trash_2}/>
    :power_cut => <Icon name={icons.zap_off}/>
    :dark_streets => <Icon name={icons.lightbulb_off}/>
    :sewage => <Icon name={icons.waves}/>
    :road_damage => <Icon name={icons.traffic_cone}/>
    :missed_bus => <Icon name={icons.bus}/>
    :missed_mail => <Icon name={icons.mailbox}/>
  }
}

pub fn incident_link(topic: Topic) -> Href {
  "/incidents/{topic.street}/{topic.week}/{topic.problem.name}"
}

pub fn week_text(monday: time.Date) -> Text { run_text([monday]) }

// The dates that these weeks cover. They have to be in order. A line only breaks between runs.
pub view Dates(weeks: [time.Date]) {
  live found = runs(weeks)

  for i, run in @found key i {
    is_last = i == @found.size - 1
    <span class="run">
      {run_text(run)} if not is_last { ";" }
    </span>
    if not is_last { " " }
  }
}

fn run_text(mondays: [time.Date]) -> Text {
  (first, last_monday) = (mondays[0], mondays[mondays.size - 1])
  last = last_monday.plus_days(6) else last_monday
  start = if first.year == last.year {
    locale.date(first, :month_and_day)
  } else {
    locale.date(first)
  }

  "{start} – {locale.date(last)}"
}

// Divides weeks that are in order wherever one is missing.
fn runs(mondays: [time.Date]) -> List<List<time.Date>> {
  var found = List<List<time.Date>>()
  for i, monday in mondays {
    if i == 0 or mondays[i - 1].plus_days(7) != monday { found.push([]) }
    found[found.size - 1].push(monday)
  }

  found
}

pub fn span_text(summary: Summary) -> Text { run_text(summary.weeks.map(count => count.week)) }

pub fn highest_count(summary: Summary) -> Int {
  summary.weeks.map(count => count.household_count).max() else panic("an incident has a week")
}

pub fn residents_text(household: Household) -> Text {
  if household.residents.is_empty() { "Nobody now" } else { household.residents.join(", ") }
}

pub fn other_households(count: Int) -> Text {
  count.with_noun("other household", "other households")
}

// The writer's house, and then one for each of `others`, of which the first `filled` are lit.
pub view Houses(others: Int, filled: Int) {
  <div class="houses" aria-hidden="true">
    <span class="own"><Icon name={icons.house}/></span>
    for i in 0..others key i {
      <span class={if i < filled { "lit" } else { "unlit" }}>
        <Icon name={icons.house}/>
      </span>
    }
  </div>
}
