// Where each of a tip's weeks stands. Weeks that are alike are told together, so that a long tip
// stays short.
import icons { Icon }
import locale
import time
import ../../src/following { Opening, OwnTip, Stage }
import ./topic_views { Dates, Houses, other_households }

pub fn weeks_at(tip: OwnTip, stage: Stage) -> List<time.Date> {
  tip.weeks.filter(week => week.stage == stage).map(week => week.week)
}

pub view StageBadges(tip: OwnTip) {
  <div class="badges">
    for stage in [Stage.open, :sealed, :on_hold] key stage {
      if not weeks_at(tip, stage).is_empty() { <StageBadge stage={stage}/> }
    }
  </div>
}

view StageBadge(stage: Stage) {
  match stage {
    :sealed => <span class="badge primary stage"><Icon name={icons.lock}/>"Sealed"</span>
    :on_hold => <span class="badge warning stage"><Icon name={icons.pause}/>"On hold"</span>
    :open => <span class="badge success stage"><Icon name={icons.mail_open}/>"Open"</span>
  }
}

// What a waiting week's writer is told of other tips. No more can come on a removed street.
table Outlook  | of_only_week: Str | in_list: Str {
  reported     | "Reporters already have tips on this problem, street and week." | "Reporters already have tips like it"
  none_yet     | "No tip on this problem, street and week is open yet." | "No tip like it is open yet"
  none_to_come | ""                | "No tip like it is open"
}

table outlook_for(has_incident: Bool, is_street_removed: Bool) -> Outlook {
  true  | _     => :reported
  false | false => :none_yet
  false | true  => :none_to_come
}

// A week that's sealed or on hold.
data Waiting { week: time.Date, is_held: Bool, outlook: Outlook }

// A tip's only week is named in its card's header, so it gets a sentence in place of a list.
pub view Progress(tip: OwnTip, is_street_removed: Bool) {
  live is_one_week = tip.weeks.size == 1
  live needs = tip.sent.details.needs
  live open = tip.weeks.filter_map(week => some((week.week, try week.opening)))
  live waiting = tip.weeks.filter(week => week.stage is not :open).map(week => Waiting {
    week: week.week,
    is_held: week.stage is :on_hold,
    outlook: outlook_for(week.has_incident, is_street_removed),
  })

  if @open.first() is some((_, first)) {
    <div class="stack progress open">
      if @is_one_week { <OnlyOpenWeek opening={first}/> } else { <OpenWeeks weeks={@open}/> }
    </div>
  }
  if @waiting.first() is some(first) {
    <div class="stack progress" class.sealed={not are_held(@waiting)}>
      if @is_one_week {
        <OnlyWaitingWeek week={first} needs={@needs}/>
      } else {
        <WaitingWeeks weeks={@waiting} needs={@needs}/>
      }
      if is_street_removed {
        <p class="alert warning">
          "This street was removed, so no new tip can come to back this one. You can send another about a listed street."
        </p>
      }
      if are_held(@waiting) {
        <p class="alert warning">
          "You were taken out of the household that you sent this from, so a sealed week can't open or count until you save it again, even if you're back at the same address. Once your household is recorded, press Change and then Save, with or without changes. It will then count from there, and open at once if it has its backing."
        </p>
      } else {
        <small class="muted">
          "Your neighbors' sealed tips aren't shown, just as yours isn't shown to them."
        </small>
      }
    </div>
  }
}

// Leaving a household puts all of a tip's sealed weeks on hold, and saving takes them all off.
fn are_held(weeks: [Waiting]) -> Bool { weeks.any(week => week.is_held) }

view OnlyOpenWeek(opening: Opening) {
  <Houses others={opening.support} filled={opening.support}/>
  <p>
    "Reporters have had this since {locale.moment_date(opening.opened_at)}. It stands with {other_households(opening.support)}."
  </p>
}

view OpenWeeks(weeks: [(time.Date, Opening)]) {
  <h3>"Open in {weeks.size.with_noun("week", "weeks")}"</h3>
  <WeekList lines={weeks.map(((week, opening)) => Line { week, text: opening_text(opening) })}/>
}

fn opening_text(opening: Opening) -> Text {
  "Since {locale.moment_date(opening.opened_at)}, with {other_households(opening.support)}"
}

view OnlyWaitingWeek(week: Waiting, needs: Int) {
  if not week.is_held { <Houses others={needs} filled={0}/> }
  <p>"Only you can see this. It needs {other_households(needs)}. {week.outlook.of_only_week}"</p>
}

view WaitingWeeks(weeks: [Waiting], needs: Int) {
  <h3>
    "{if are_held(weeks) { "On hold" } else { "Sealed" }} in {weeks.size.with_noun("week", "weeks")}"
  </h3>
  <WeekList lines={weeks.map(it => Line { week: it.week, text: it.outlook.in_list })}/>
  if not are_held(weeks) { <Houses others={needs} filled={0}/> }
  <p>"Only you can see a sealed week. Each needs {other_households(needs)}."</p>
}

data Line { week: time.Date, text: Text }

view WeekList(lines: [Line]) {
  <dl>
    for text, alike in lines.group_by(line => line.text) {
      <div><dt><Dates weeks={alike.map(line => line.week)}/></dt><dd class="muted">{text}</dd></div>
    }
  </dl>
}
