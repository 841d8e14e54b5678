// The incidents by street and week, which shows where a problem keeps coming back.
import fields
import locale
import time
import extra/data_table
import ../../share/topics
import ../../share/topics { Topic }
import ../../src/incidents { Summary, WeekCount }
import ./today
import ./topic_views { incident_link, ProblemIcon, week_text }

const weeks_shown = 8

data Row { street: Text, summaries: List<Summary> }
Row is fields.Fields

pub view PatternTable(summaries: [Summary]) {
  live weeks: List<time.Date> = topics.recent_weeks(today.date)[..weeks_shown]
  live rows =
    by_street(summaries.filter(summary => summary.weeks.any(count => @weeks.has(count.week))))
  live columns = columns_for(@weeks)
  live table = data_table.table(@rows, row => row.street, @columns, default_sort: "street")

  <data_table.Table
    table={@table}
    label="Incidents by street and week"
    class="pin-first"
    cards={false}
    empty="Nothing has opened about the last eight weeks."
  >
    view cell(row, field) {
      if field == "street" {
        <strong>{row.street}</strong>
      } else {
        <div class="marks">
          for summary in row.summaries key summary.topic {
            for count in summary.weeks if "{count.week}" == field {
              <Mark summary={summary} count={count}/>
            }
          }
        </div>
      }
    }
  </data_table.Table>
  if @table.page_count > 1 { <data_table.Footer table={@table}/> }
  <p class="muted">
    "Each mark is an incident in the week that begins on that day, with that week's number of households."
  </p>
}

view Mark(summary: Summary, count: WeekCount) {
  live label = "{summary.topic.problem.label} on {summary.street_name}, {week_text(count.week)}"

  <a
    class="mark"
    href={incident_link(Topic { ..summary.topic, week: count.week })}
    data-tip={summary.topic.problem.label}
    aria-label="{@label}: {count.household_count} households"
  >
    <ProblemIcon problem={summary.topic.problem}/>
    {count.household_count}
  </a>
}

fn by_street(summaries: [Summary]) -> List<Row> {
  var streets = Map<Text, List<Summary>>()
  for summary in summaries { streets.get_or_insert(summary.street_name, []).push(summary) }
  streets.map((street, found) => Row { street, summaries: found })
}

fn columns_for(weeks: [time.Date]) -> List<data_table.Column> {
  [data_table.column("street", "Street", width: 170)] + weeks.map(week => {
    data_table.column("{week}", locale.date(week, :month_and_day), has_data: false)
  })
}
