// A resident's own screen.
import ../../src/home
import ../../src/streets
import ./home_card { HomeCard }
import ./shell { Shell }

view TipsScreen() at "/tips" in Shell {
  live my_home = await Server.home.mine()
  live all_streets = await Server.streets.list()

  <title>"Your tips"</title>
  <h1>"Your tips"</h1>
  <HomeCard mine={@my_home} all_streets={@all_streets}/>
}
