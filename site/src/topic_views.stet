// How problems, weeks and households are shown.
import icons { Icon }
import locale
import time
import ../../share/topics { Problem, Topic }

pub view ProblemIcon(problem: Problem) {
  match problem {
    :no_water => <Icon name={icons.droplet_off}/>
    :dirty_water => <Icon name={icons.glass_water}/>
    :missed_garbage => <Icon name={icons.trash_2}/>
    :power_cut => <Icon name={icons.zap_off}/>
    :dark_streets => <Icon name={icons.lightbulb_off}/>
    :sewage => <Icon name={icons.waves}/>
    :road_damage => <Icon name={icons.traffic_cone}/>
    :missed_bus => <Icon name={icons.bus}/>
    :missed_mail => <Icon name={icons.mailbox}/>
  }
}

pub fn incident_link(topic: Topic) -> Href {
  "/incidents/{topic.street}/{topic.week}/{topic.problem.name}"
}

pub fn week_text(monday: time.Date) -> Text {
  sunday = monday.plus_days(6) else monday
  "{locale.date(monday, :month_and_day)} – {locale.date(sunday)}"
}

pub fn local_today(now: Moment) -> time.Date { locale.local_date(now) else time.date(now) }

pub fn other_households(count: Int) -> Text {
  count.with_noun("other household", "other households")
}

// The writer's house, and then one for each of `others`, of which the first `filled` are lit.
pub view Houses(others: Int, filled: Int) {
  <div class="houses" aria-hidden="true">
    <span class="own"><Icon name={icons.house}/></span>
    for i in 0..others key i {
      <span class={if i < filled { "lit" } else { "unlit" }}>
        <Icon name={icons.house}/>
      </span>
    }
  </div>
}
