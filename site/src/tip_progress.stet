// Where each of a tip's weeks stands. Weeks that are alike are told together, so that a long tip
// stays short.
import icons { Icon }
import locale
import time
import ../../src/following { Opening, OwnTip, Stage, Week }
import ./topic_views { Dates, Houses, other_households }

pub fn weeks_at(tip: OwnTip, stage: Stage) -> List<time.Date> {
  mondays(tip.weeks.filter(week => week.stage == stage))
}

fn mondays(weeks: [Week]) -> List<time.Date> { weeks.map(week => week.week) }

pub view StageBadges(tip: OwnTip) {
  <div class="badges">
    for stage in [Stage.open, :sealed, :on_hold] key stage {
      if not weeks_at(tip, stage).is_empty() { <StageBadge stage={stage}/> }
    }
  </div>
}

view StageBadge(stage: Stage) {
  match stage {
    :sealed => <span class="badge primary stage"><Icon name={icons.lock}/>"Sealed"</span>
    :on_hold => <span class="badge warning stage"><Icon name={icons.pause}/>"On hold"</span>
    :open => <span class="badge success stage"><Icon name={icons.mail_open}/>"Open"</span>
  }
}

pub view Progress(tip: OwnTip, is_street_removed: Bool) {
  live open = tip.weeks.filter(week => week.stage is :open)
  live waiting = tip.weeks.filter(week => week.stage is not :open)

  if not @open.is_empty() { <OpenWeeks weeks={@open} is_only={tip.weeks.size == 1}/> }
  if not @waiting.is_empty() {
    <WaitingWeeks
      weeks={@waiting}
      needs={tip.sent.details.needs}
      is_only={tip.weeks.size == 1}
      is_street_removed={is_street_removed}
    />
  }
}

// A tip's only week is named in its card's header.
view OpenWeeks(weeks: [Week], is_only: Bool) {
  <div class="stack progress open">
    if is_only and weeks.first()?.opening is some(opening) {
      <Houses others={opening.support} filled={opening.support}/>
      <p>
        "Reporters have had this since {locale.moment_date(opening.opened_at)}. It stands with {other_households(opening.support)}."
      </p>
    } else {
      <h3>"Open in {weeks.size.with_noun("week", "weeks")}"</h3>
      <WeekList weeks={weeks}/>
    }
  </div>
}

// Leaving a household puts all of a tip's sealed weeks on hold, and saving takes them all off.
view WaitingWeeks(weeks: [Week], needs: Int, is_only: Bool, is_street_removed: Bool) {
  live is_held = weeks.any(week => week.stage is :on_hold)

  <div class="stack progress" class.sealed={not @is_held}>
    if not is_only {
      <h3>
        "{if @is_held { "On hold" } else { "Sealed" }} in {weeks.size.with_noun("week", "weeks")}"
      </h3>
      <WeekList weeks={weeks} is_street_removed={is_street_removed}/>
    }
    if not @is_held { <Houses others={needs} filled={0}/> }
    <p>
      if is_only {
        "Only you can see this. It needs {other_households(needs)}. "
        if weeks.any(week => week.has_incident) {
          "Reporters already have tips on this problem, street and week."
        } else if not is_street_removed {
          "No tip on this problem, street and week is open yet."
        }
      } else {
        "Only you can see a sealed week. Each needs {other_households(needs)}."
      }
    </p>
    if is_street_removed {
      <p class="alert warning">
        "This street was removed, so no new tip can come to back this one. You can send another about a listed street."
      </p>
    }
    if @is_held {
      <p class="alert warning">
        "You were taken out of the household that you sent this from, so a sealed week can't open or count until you save it again, even if you're back at the same address. Once your household is recorded, press Change and then Save, with or without changes. It will then count from there, and open at once if it has its backing."
      </p>
    } else {
      <small class="muted">
        "Your neighbors' sealed tips aren't shown, just as yours isn't shown to them."
      </small>
    }
  </div>
}

view WeekList(weeks: [Week], is_street_removed: Bool = false) {
  <dl>
    for standing, alike in weeks.group_by(week => standing_of(week, is_street_removed)) {
      <div><dt><Dates weeks={mondays(alike)}/></dt><dd class="muted">{standing}</dd></div>
    }
  </dl>
}

fn standing_of(week: Week, is_street_removed: Bool) -> Text {
  if week.opening is some(Opening { opened_at, support }) {
    return "Since {locale.moment_date(opened_at)}, with {other_households(support)}"
  }

  if week.has_incident {
    "Reporters already have tips like it"
  } else if is_street_removed {
    "No tip like it is open"
  } else {
    "No tip like it is open yet"
  }
}
