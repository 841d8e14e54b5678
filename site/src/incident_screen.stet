// One incident, in the residents' words.
import icons { Icon }
import locale
import time
import ../../share/topics { Problem, Topic }
import ../../src/incidents { Quote, Summary }
import ./follow_up_views { FollowUpForm }
import ./shell { Shell }
import ./topic_views { incident_link, ProblemIcon, week_text }

view IncidentScreen(
  street: Int,
  week: time.Date,
  problem: Problem,
) at "/incidents/{street}/{week}/{problem}" in Shell {
  live incident = await Server.incidents.one(Topic { street, week, problem })
  live summaries = await Server.incidents.list()
  live summary = @incident.summary
  live nearby =
    @summaries.filter(other => other.topic.street == street and other.topic != @summary.topic)

  <title>"{problem.label} on {@summary.street_name}"</title>
  <a class="back" href="/incidents"><Icon name={icons.arrow_left}/>"All incidents"</a>
  <header>
    <hgroup>
      <h1>"{problem.label} on {@summary.street_name}"</h1>
      <p class="summary">
        "{week_text(week)} · {@summary.tip_count.with_noun("tip", "tips")} from {households_text(@summary)}"
      </p>
    </hgroup>
  </header>
  <div class="with-aside">
    <div class="stack">
      for i, quote in @incident.quotes key i { <QuoteCard quote={quote}/> }
    </div>
    <aside class="stack">
      <FollowUpForm topic={@summary.topic} update={@summary.update}/>
      <NearbyCard street_name={@summary.street_name} nearby={@nearby}/>
    </aside>
  </div>
}

fn households_text(summary: Summary) -> Text {
  summary.household_count.with_noun("household", "households")
}

view QuoteCard(quote: Quote) {
  <figure class="card">
    <blockquote class="words">{quote.words}</blockquote>
    <figcaption>
      if quote.contact is some(contact) {
        <span class="contact"><Icon name={icons.contact}/>{contact}</span>
      } else {
        <span class="contact muted">"Gave no way to reach them"</span>
      }
      <span class="muted opened">"Opened {locale.moment_date(quote.opened_at)}"</span>
    </figcaption>
  </figure>
}

view NearbyCard(street_name: Str, nearby: [Summary]) {
  <div class="card stack nearby">
    <h2>"Also on {street_name}"</h2>
    if nearby.is_empty() { <p class="muted">"No other incident has opened here."</p> }
    <ul class="list">
      for other in nearby.sorted_by(it => it.topic.week).reversed() key other.topic {
        <li>
          <ProblemIcon problem={other.topic.problem}/>
          <div>
            <a href={incident_link(other.topic)}>{other.topic.problem.label}</a>
            <small>"{week_text(other.topic.week)} · {households_text(other)}"</small>
          </div>
        </li>
      }
    </ul>
  </div>
}
