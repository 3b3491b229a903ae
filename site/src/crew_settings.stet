// The manager's list of crews, and the forms that add and edit one.
import editing { Draft }
import ../../share/crew { Color, Crew, Profile }
import ../../src/crews
import ./forms { Field, FormButtons, FormDialog }

pub view CrewSettings(all_crews: List<Crew>) {
  var is_adding = false
  live spare_color =
    Color.all.min_by(color => all_crews.count(it => it.profile.color == color)) else Color.orange

  <section>
    <header>
      <hgroup><h2>"Crews"</h2><p>"Add them in the order that they usually work."</p></hgroup>
      <button class="primary" on.click={@is_adding = true}>"Add a crew"</button>
    </header>
    if all_crews.is_empty() { <p class="empty">"There are no crews yet."</p> }
    <ul class="list crews">
      for listed in all_crews { <CrewRow listed={listed}/> }
    </ul>
    if @is_adding {
      <NewCrewDialog color={@spare_color} on.close={@is_adding = false}/>
    }
  </section>
}

view CrewRow(listed: Crew) {
  live profile = listed.profile
  var is_editing = false

  <li>
    <div>
      <span class="holder color-{@profile.color.name}">{@profile.name}</span>
      <small>"{@profile.work} · {@profile.allowance}h allowed"</small>
    </div>
    if @profile.is_retired { <span class="badge">"Retired"</span> }
    <button aria-label="Edit {@profile.name}" on.click={@is_editing = true}>"Edit"</button>
    if @is_editing {
      <CrewEditor listed={listed} key={listed.id} on.close={@is_editing = false}/>
    }
  </li>
}

view NewCrewDialog(color: Color, on.close) {
  var draft = Draft<Profile>.blank().preset((edit new) => new.color.set(color))

  <FormDialog title="New crew" on.close={on.close()}>
    <form
      edits={edit @draft}
      key={1}
      on.submit={
        _ = await Server.crews.add(form)
        on.close()
      }
    >
      <ProfileFields profile={edit @draft}/>
      <FormButtons submit="Add crew" on.cancel={on.close()}/>
    </form>
  </FormDialog>
}

view CrewEditor(listed: Crew, on.close) {
  var draft = Draft.of(listed.profile)

  <FormDialog title="Edit crew" on.close={on.close()}>
    <form
      edits={edit @draft}
      key={listed.id}
      on.submit={
        await Server.crews.update(listed.id, form)
        on.close()
      }
    >
      <ProfileFields profile={edit @draft}/>
      <label>
        <input type="checkbox" checked={edit @draft.is_retired}/>"Retired, and gets no new jobs"
      </label>
      <p class="muted">"Apartments that are already empty keep the allowances that they have."</p>
      <FormButtons submit="Save crew" on.cancel={on.close()}/>
    </form>
  </FormDialog>
}

view ProfileFields(edit profile: Draft<Profile>) {
  <Field label="Name" value={edit @profile.name} required/>
  <Field label="Usual job" value={edit @profile.work} required/>
  <Field
    label="Usual allowance, in working hours"
    inputmode="numeric"
    value={edit @profile.allowance}
    required
  />
  <fieldset class="swatches">
    <legend>"Color"</legend>
    for color in Color.all {
      <input
        type="radio"
        class="color-{color.name}"
        aria-label={color.name}
        value={color}
        checked={edit @profile.color}
      />
    }
  </fieldset>
}
