// Changing an apartment's jobs.
import calls
import icons { Icon }
import widgets/menus
import ../../share/crew { Holder }
import ../../share/history { Job }
import ../../src/plans
import ./apartment { Apartment }
import ./forms { Field, FormButtons, FormDialog, ReasonField }
import ./holders { Roster }

pub view NewJobDialog(shown: Apartment, roster: Roster, on.close) {
  // This stays as it was when the form opened, so that the suggestions can't become another crew's.
  var idle = roster.crews.filter(
    it => not it.profile.is_retired and shown.ledger.job_of(:crew(it.id)) is none
  )
  var chosen_id = ""
  live chosen = @idle.first_where(it => it.id == @chosen_id) else @idle.first()

  <FormDialog title="New job in {shown.unit}" on.close={on.close()}>
    if @chosen is some(chosen) {
      // allow(unchecked-edit): The crew's usual job is only a suggestion.
      <form
        on.submit={
          await Server.plans.add_job(shown.id, form)
          await on.close()
        }
      >
        <label>
          "Crew"
          <select name="crew_id" on.change={@chosen_id = value}>
            for choice in @idle { <option value={choice.id}>{choice.profile.name}</option> }
          </select>
        </label>
        <Field label="Job" name="work" value={chosen.profile.work} required/>
        <Field
          label="Allowance, in working hours"
          name="allowance"
          inputmode="numeric"
          value={chosen.profile.allowance}
          required
        />
        <FormButtons submit="Add job" on.cancel={on.close()}/>
      </form>
    } else {
      <p>"Every crew already has a job here."</p>
      <button on.click={on.close()}>"Close"</button>
    }
  </FormDialog>
}

// This is for the office and the manager.
pub view JobMenu(shown: Apartment, job: Job, roster: Roster, is_manager: Bool) {
  live owner = Holder.crew(job.crew_id)
  live may_drop = shown.ledger.is_droppable(job.crew_id)
    and (is_manager or not shown.ledger.adjusted_jobs.has(job.crew_id))
  live may_change = is_manager and not shown.ledger.is_struck_out()
  live decision = calls.deciding_on(job)
  var is_changing = false

  if @may_drop or @may_change {
    <menus.Menu class="ghost icon" aria-label="Change the job for {roster.name(@owner)}">
      view label() { <Icon name={icons.ellipsis}/> }
      if @may_change {
        <menus.MenuItem on.click={@is_changing = true}>"Change the allowance"</menus.MenuItem>
      }
      if @may_drop {
        <menus.MenuItem on.click={await Server.plans.drop_job(shown.id, job.crew_id)}>
          "Drop this job"
        </menus.MenuItem>
      }
    </menus.Menu>
  }
  if @is_changing {
    <FormDialog title="Allowance for {roster.name(@owner)}" on.close={@is_changing = false}>
      <form
        on.submit={
          await Server.plans.set_allowance(shown.id, @decision.seen, form)
          @is_changing = false
        }
      >
        <p class="muted">"The history will show that it was {job.allowance}h."</p>
        <Field
          label="Allowance, in working hours"
          name="hours"
          inputmode="numeric"
          value={job.allowance}
          required
        />
        <ReasonField/>
        <FormButtons submit="Save" on.cancel={@is_changing = false}/>
      </form>
    </FormDialog>
  }
}
