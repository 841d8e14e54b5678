// Where a resident follows their own tips.
import icons { Icon }
import ../../src/following
import ../../src/home
import ../../src/streets
import ./home_card { HomeCard }
import ./shell { Shell }
import ./tip_card { TipCard }

view TipsScreen() at "/tips" in Shell {
  live my_tips = await Server.following.mine()
  live my_home = await Server.home.mine()
  live all_streets = await Server.streets.list()
  live open_count = @my_tips.count(tip => tip.weeks.any(week => week.stage is :open))

  <title>"Your tips"</title>
  <header>
    <hgroup>
      <h1>"Your tips"</h1>
      if not @my_tips.is_empty() {
        <p class="summary">"{@my_tips.size - @open_count} sealed, {@open_count} open"</p>
      }
    </hgroup>
    if @my_home.recorded is not none {
      <a class="button primary" href="/new-tip"><Icon name={icons.pen_line}/>"Send a tip"</a>
    }
  </header>
  <div class="with-aside" class.aside-first={@my_home.recorded is none}>
    <div class="stack">
      if @my_tips.is_empty() {
        <div class="empty">
          <Icon name={icons.lock}/>
          <h2>"No tips yet"</h2>
          <p>
            "When a public service fails you, write it down here. Nobody sees it until enough of your neighbors say the same."
          </p>
        </div>
      }
      for tip in @my_tips key tip.sent.id {
        street = @all_streets.first_where(it => it.id == tip.sent.id.subject.street)
        <TipCard tip={tip} street={street}/>
      }
    </div>
    <HomeCard mine={@my_home} all_streets={@all_streets}/>
  </div>
}
