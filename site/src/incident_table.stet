// The incidents as a table that can be searched, filtered and sorted.
import fields
import locale
import time
import extra/data_table
import extra/data_table { DataTable }
import widgets/relative_time { RelativeTime }
import ../../src/incidents { Summary }
import ./follow_up_views { status_of, StatusBadge }
import ./topic_views { highest_count, incident_link, ProblemIcon, span_text }

data Row {
  problem: Text,
  street: Text,
  week: time.Date,
  dates: Text,
  months: Text,
  households: Int,
  opened: Moment,
  story: Text,
  summary: Summary,
}

Row is fields.Fields

fn Row.new(summary: Summary) -> Row {
  Row {
    problem: summary.topic.problem.label,
    street: summary.street_name,
    week: summary.topic.week,
    dates: span_text(summary),
    months: month_names(summary),
    households: highest_count(summary),
    opened: summary.last_opened_at,
    story: status_of(summary.update).label,
    summary,
  }
}

// The months that an incident runs through, for the search.
fn month_names(summary: Summary) -> Text {
  days = summary.weeks.flat_map(count => [count.week, count.week.plus_days(6) else count.week])
  names = Set.of(days.map(day => (day.year, day.month))).keys().map(((year, month)) => {
    "{locale.month_name(month)} {locale.month_name(month, short: true)} {year}"
  })

  names.join(" ")
}

fn Row.id(self) -> Text { "{@summary.topic.street} {@week} {@problem}" }

pub view IncidentTable(summaries: [Summary]) {
  live columns = [
    data_table.column("problem", "Problem", filter: true),
    data_table.column("street", "Street", filter: true, cell_class: "street"),
    data_table.column("week", "Dates", cell_class: "week", also_shows: ["dates", "months"]),
    data_table.column("households", "Most households in a week", cell_class: "households"),
    data_table.column("opened", "Last tip opened", searchable: false),
    data_table.column("story", "Story", filter: true),
  ]
  live rows = summaries.map(summary => Row(summary))
  live table = data_table.table(@rows, row => row.id(), @columns, default_sort: "-opened")

  <DataTable table={@table} label="Incidents">
    view cell(row, field) {
      match field {
        "problem" => <a class="row-link" href={incident_link(row.summary.topic)}>
          <ProblemIcon problem={row.summary.topic.problem}/>{row.problem}
        </a>
        "week" => "{row.dates}"
        "opened" => <RelativeTime at={row.opened} is_past={true}/>
        "story" => <StatusBadge status={status_of(row.summary.update)}/>
        else => "{@table.cell_text(row, field)}"
      }
    }
  </DataTable>
}
