// The field in which a resident chooses a tip's weeks. From and Through pick a long run at once,
// and each week also has a box of its own.
import editing { Draft }
import locale
import time
import ../../share/topics
import ../../share/topics { in_order }
import ./today
import ./topic_views { Dates, week_text }

// The tip's `saved` weeks can stay even if they aren't on offer, and its `open` ones have to.
pub view WeekChoice(
  edit chosen: Draft<List<time.Date>>,
  saved: [time.Date] = [],
  open: [time.Date] = [],
  may_add: Bool = true,
) {
  live recent = topics.recent_weeks(today.date)
  live ticked = in_order(@chosen.value() else [])
  live choices = in_order(@recent.filter(_ => may_add) + saved + @ticked)

  // Moving one end leaves any gaps between the weeks that were already ticked.
  fn start_at(first: time.Date) {
    kept = @ticked.filter(week => week >= first)
    choose(between(first, kept.first() else first) + kept)
  }

  fn end_at(last: time.Date) {
    kept = @ticked.filter(week => week <= last)
    choose(kept + between(kept.last() else last, last))
  }

  fn between(first: time.Date, last: time.Date) -> List<time.Date> {
    @choices.filter(week => first <= week <= last)
  }

  fn choose(weeks: [time.Date]) { @chosen.set(in_order(weeks + open)) }

  <fieldset name="weeks" class="stack">
    <legend>"In which weeks?"</legend>
    <div class="ends">
      <EndChoice
        label="From"
        week={@ticked.first()}
        choices={@choices.filter(week => open.all(it => week <= it))}
        recent={@recent}
        on.choose={start_at(value)}
      />
      <EndChoice
        label="Through"
        week={@ticked.last()}
        choices={@choices.filter(week => open.all(it => week >= it))}
        recent={@recent}
        on.choose={end_at(value)}
      />
    </div>
    for year, weeks in @choices.group_by(week => week.year) {
      <div class="boxes">
        <span class="muted year">{year}</span>
        for week in weeks key week {
          <label>
            <input
              type="checkbox"
              aria-label={week_text(week)}
              value={week}
              checked={edit @chosen}
              disabled={open.has(week)}
            />
            {locale.date(week, :month_and_day)}
          </label>
        }
      </div>
    }
    <small class="muted">
      "Each box is the week that begins on that Monday. They needn't be in a row."
      if not open.is_empty() { " Those in green are open." }
    </small>
    if not @ticked.is_empty() {
      <p class="chosen">
        <strong>{@ticked.size.with_noun("week", "weeks")}</strong> ": " <Dates weeks={@ticked}/>
      </p>
    }
  </fieldset>
}

view EndChoice(
  label: Str,
  week: time.Date?,
  choices: [time.Date],
  recent: [time.Date],
  on.choose: time.Date,
) {
  <label>
    {label}
    <select value={week} on.change={if value is some(picked) { on.choose(picked) }}>
      if week is none { <option value="">"Choose a week"</option> }
      for choice in choices.reversed() key choice {
        <option value={choice}>"{nickname(recent.find(choice))}{week_text(choice)}"</option>
      }
    </select>
  </label>
}

table nickname(weeks_ago: Int?) -> Str {
  some(0) => "This week, "
  some(1) => "Last week, "
  else    => ""
}
