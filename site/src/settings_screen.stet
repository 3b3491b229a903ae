// What the manager sets up.
import editing { Draft }
import widgets/toasts
import ../../share/crew { Hours }
import ../../src/account
import ../../src/alerts
import ../../src/crews
import ../../src/seasons
import ./crew_settings { CrewSettings }
import ./forms { Field }
import ./layout { Shell }
import ./season_settings { SeasonSettings }

view SettingsScreen() at "/settings" in Shell {
  live me = await Server.account.me()
  live all_crews = await Server.crews.list()
  live all_seasons = await Server.seasons.list()
  live answer_hours = await Server.alerts.answer_hours()

  <title>"Settings"</title>
  <h1>"Settings"</h1>
  if @me.is_manager {
    <CrewSettings all_crews={@all_crews}/>
    <SeasonSettings all_seasons={@all_seasons}/>
    <AlertSettings hours={@answer_hours}/>
  } else {
    <p class="empty">"Only the manager can change the settings."</p>
  }
}

view AlertSettings(hours: Hours) {
  var draft = Draft.of(hours)

  <section>
    <hgroup>
      <h2>"Overdue handoffs"</h2>
      <p>"Keys that wait this long are flagged in red, and you and the receiver get an email."</p>
    </hgroup>
    <form
      class="short"
      edits={edit @draft}
      key={1}
      on.submit={
        await Server.alerts.set_answer_hours(form)
        toasts.show("Saved. It applies to handoffs from now on.", kind: :success)
      }
    >
      <Field label="Working hours to answer" inputmode="numeric" value={edit @draft} required/>
      <div><button>"Save"</button></div>
    </form>
  </section>
}
