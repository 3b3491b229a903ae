// What the manager sets up.
import ../../src/account
import ../../src/crews
import ./crew_settings { CrewSettings }
import ./layout { Shell }

view SettingsScreen() at "/settings" in Shell {
  live me = await Server.account.me()
  live all_crews = await Server.crews.list()

  <title>"Settings"</title>
  <h1>"Settings"</h1>
  if @me.is_manager {
    <CrewSettings all_crews={@all_crews}/>
  } else {
    <p class="empty">"Only the manager can change the settings."</p>
  }
}
