// One incident, in the residents' words.
import icons { Icon }
import locale
import time
import ../../share/topics { Problem, Topic }
import ../../src/incidents { Quote, Summary, WeekCount }
import ./follow_up_views { FollowUpForm }
import ./shell { Shell }
import ./topic_views { Dates, highest_count, incident_link, ProblemIcon, span_text }

view IncidentScreen(
  street: Int,
  week: time.Date,
  problem: Problem,
) at "/incidents/{street}/{week}/{problem}" in Shell {
  live incident = await Server.incidents.one(Topic { street, week, problem })
  live summaries = await Server.incidents.list()
  live summary = @incident.summary
  live is_one_week = @summary.weeks.size == 1
  live nearby =
    @summaries.filter(other => other.topic.street == street and other.topic != @summary.topic)

  <title>"{problem.label} on {@summary.street_name}"</title>
  <a class="back" href="/incidents"><Icon name={icons.arrow_left}/>"All incidents"</a>
  <header>
    <hgroup>
      <h1>"{problem.label} on {@summary.street_name}"</h1>
      <p class="summary">
        "{span_text(@summary)} · {@summary.tip_count.with_noun("tip", "tips")}"
        if @is_one_week { " from {households_text(@summary)}" }
      </p>
    </hgroup>
  </header>
  <div class="with-aside">
    <div class="stack">
      if not @is_one_week { <WeekCounts weeks={@summary.weeks}/> }
      for i, quote in @incident.quotes key i {
        <QuoteCard quote={quote} shows_weeks={not @is_one_week}/>
      }
    </div>
    <aside class="stack">
      // The summary's topic changes if an earlier week joins, which would clear this form.
      <FollowUpForm topic={Topic { street, week, problem }} update={@summary.update}/>
      <NearbyCard street_name={@summary.street_name} nearby={@nearby}/>
    </aside>
  </div>
}

fn households_text(summary: Summary) -> Text {
  most = highest_count(summary).with_noun("household", "households")
  if summary.weeks.size == 1 { most } else { "up to {most} in a week" }
}

view WeekCounts(weeks: [WeekCount]) {
  <div class="card stack week-counts">
    <h2>"Households in each week"</h2>
    <dl>
      for count in weeks {
        <div>
          <dt>{locale.date(count.week, :month_and_day)}</dt><dd>{count.household_count}</dd>
        </div>
      }
    </dl>
    <small class="muted">
      "Each week begins on the day shown. One household may be in several, so these don't add up."
    </small>
  </div>
}

view QuoteCard(quote: Quote, shows_weeks: Bool) {
  <figure class="card">
    <blockquote class="words">{quote.words}</blockquote>
    if shows_weeks {
      <p class="muted quote-weeks">
        "{quote.weeks.size.with_noun("week", "weeks")}: " <Dates weeks={quote.weeks}/>
      </p>
    }
    <figcaption>
      if quote.contact is some(contact) {
        <span class="contact"><Icon name={icons.contact}/>{contact}</span>
      } else {
        <span class="contact muted">"Gave no way to reach them"</span>
      }
      <span class="muted opened">"Opened {locale.moment_date(quote.opened_at)}"</span>
    </figcaption>
  </figure>
}

view NearbyCard(street_name: Str, nearby: [Summary]) {
  <div class="card stack nearby">
    <h2>"Also on {street_name}"</h2>
    if nearby.is_empty() { <p class="muted">"No other incident has opened here."</p> }
    <ul class="list">
      for other in nearby.sorted_by(it => it.topic.week).reversed() key other.topic {
        <li>
          <ProblemIcon problem={other.topic.problem}/>
          <div>
            <a href={incident_link(other.topic)}>{other.topic.problem.label}</a>
            <small>"{span_text(other)} · {households_text(other)}"</small>
          </div>
        </li>
      }
    </ul>
  </div>
}
