// The newsroom's first screen, with every incident that has open tips.
import icons { Icon }
import widgets/tabs
import ../../src/incidents { Summary }
import ./follow_up_views { status_of }
import ./incident_table { IncidentTable }
import ./pattern_table { PatternTable }
import ./shell { Shell }

table Arrangement | label: Str {
  list            | "All incidents"
  pattern         | "By street and week"
}

view IncidentsScreen(edit show: Arrangement = :list) at "/incidents" in Shell {
  live summaries = await Server.incidents.list()

  <title>"Incidents"</title>
  <header>
    <hgroup>
      <h1>"Incidents"</h1>
      <p>"Problems that several households have reported. Sealed tips aren't shown or counted."</p>
    </hgroup>
  </header>
  if @summaries.is_empty() {
    <div class="empty">
      <Icon name={icons.newspaper}/>
      <h2>"Nothing has opened yet"</h2>
      <p>
        "An incident appears here once enough households report the same problem, street and week."
      </p>
    </div>
  } else {
    <Totals summaries={@summaries}/>
    <tabs.Tabs
      id="arrangement"
      aria-label="Arrangement"
      items={Arrangement.all}
      selected={@show}
      on.select={@show = value}
    >
      view label(arrangement) { {arrangement.label} }
    </tabs.Tabs>
    <tabs.Panel id="arrangement">
      match @show {
        :list => <IncidentTable summaries={@summaries}/>
        :pattern => <PatternTable summaries={@summaries}/>
      }
    </tabs.Panel>
  }
}

view Totals(summaries: [Summary]) {
  <dl class="stats">
    <div><dt>"Incidents"</dt><dd>{summaries.size}</dd></div>
    <div>
      <dt>"Streets affected"</dt><dd>{Set.of(summaries.map(it => it.topic.street)).size}</dd>
    </div>
    <div><dt>"Open tips"</dt><dd>{summaries.sum(it => it.tip_count)}</dd></div>
    <div>
      <dt>"Not picked up yet"</dt><dd>{summaries.count(it => status_of(it.update) is :new)}</dd>
    </div>
  </dl>
}
