// The form that starts an apartment's clock.
import router
import ../../share/crew { Crew }
import ../../src/account
import ../../src/crews
import ../../src/vacancies
import ./forms { Field, FormButtons, TimeField }
import ./layout { Shell }
import ./now

view MoveOutScreen() at "/apartments/new" in Shell {
  live me = await Server.account.me()
  live all_crews = await Server.crews.list()

  <title>"Record a move-out"</title>
  <hgroup>
    <h1>"Record a move-out"</h1>
    <p>"The office is on the clock until a crew accepts the keys."</p>
  </hgroup>
  if @me.is_office {
    <MoveOutForm working={@all_crews.filter(it => not it.profile.is_retired)}/>
  } else {
    <p class="empty">"Only the office can record a move-out."</p>
  }
}

view MoveOutForm(working: List<Crew>) {
  // allow(unchecked-edit): The crews' usual jobs are only suggestions for a new vacancy.
  <form
    class="move-out"
    on.submit={
      id = await Server.vacancies.open(form)
      router.push("/apartments/{id}")
    }
  >
    <div class="columns">
      <Field label="Apartment" name="unit" placeholder="Maple 4B" required autocomplete="off"/>
      <Field
        label="Monthly rent, in dollars"
        name="rent"
        inputmode="numeric"
        required
        data-never-store=""
      />
      <TimeField label="Moved out" name="moved_out" start={now.minute}/>
    </div>
    <h2>"Jobs and allowances"</h2>
    if working.is_empty() {
      <p class="empty">"There are no crews yet. The manager adds them in Settings."</p>
    }
    for i, offered in working key offered.id { <JobFields row={i} offered={offered}/> }
    <FormButtons submit="Start the clock" on.cancel={router.push("/apartments")}/>
  </form>
}

view JobFields(row: Int, offered: Crew) {
  live profile = offered.profile
  var is_needed = true

  <div class="job">
    <label>
      <input type="checkbox" checked={edit @is_needed}/>
      <span class="holder color-{@profile.color.name}">{@profile.name}</span>
    </label>
    if @is_needed {
      <input type="hidden" name="jobs[{row}].crew_id" value={offered.id}/>
      <div>
        <input
          aria-label="Job for {@profile.name}"
          name="jobs[{row}].work"
          value={@profile.work}
          required
        />
      </div>
      <div>
        <span class="input">
          <input
            aria-label="Working hours for {@profile.name}"
            name="jobs[{row}].allowance"
            inputmode="numeric"
            value={@profile.allowance}
            required
          />
          <span>"working hours"</span>
        </span>
      </div>
    }
  </div>
}
