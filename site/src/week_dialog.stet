// The form in which the manager sets the time zone and the working week.
import editing { Draft }
import locale
import text_search
import time { TimeOfDay }
import tzdata
import widgets/combobox
import ../../share/working_hours { Opening, Week, day_names, round_the_clock }
import ../../src/hours
import ./forms { FormButtons, FormDialog }

const zone_names = tzdata.names()

const usual_day = Opening {
  opens: TimeOfDay { hour: 8, minute: 0, second: 0, ms: 0 },
  closes: TimeOfDay { hour: 17, minute: 0, second: 0, ms: 0 },
}

fn suggested_week() -> Week {
  Week {
    zone: locale.zone_name() else "UTC",
    days: List.filled_by(7, day => if day < 5 { some(usual_day) } else { none }),
  }
}

pub view WeekDialog(saved: Week?, on.close) {
  var draft = Draft.of(saved else round_the_clock)
    .preset((edit new) => if saved is none { new.set(suggested_week()) })
  live matches = zone_names.filter(
    name => text_search.contains(name.replace("_", " "), @draft.zone.text().replace("_", " "))
  )

  <FormDialog title="Working hours" on.close={on.close()}>
    <form
      edits={edit @draft}
      key={1}
      on.submit={
        await Server.hours.set_week(form)
        on.close()
      }
    >
      <div>
        <label>
          "Time zone"
          <combobox.Combobox
            text={@draft.zone.text()}
            options={@matches}
            no_options="No zone has that name. Try a large city nearby."
            form-part={edit @draft.zone}
            required
            on.input={@draft.zone.set(value)}
            on.pick={@draft.zone.set(value)}
          >
            view row(name) { {name} }
          </combobox.Combobox>
        </label>
      </div>
      for place, name in day_names key place {
        <DayFields name={name} day={edit @draft.days[place]}/>
      }
      <p class="muted">
        "To close at midnight, enter {locale.time(working_hours.midnight)}. The change applies from now on, and leaves earlier time as it was."
      </p>
      <FormButtons submit="Save the hours" on.cancel={on.close()}/>
    </form>
  </FormDialog>
}

view DayFields(name: Str, edit day: Draft<Opening?>) {
  <div class="day">
    <label><input type="checkbox" checked={edit @day}/>{name}</label>
    if @day.is_on() {
      <div><input type="time" aria-label="{name} opens" value={edit @day.opens} required/></div>
      <div><input type="time" aria-label="{name} closes" value={edit @day.closes} required/></div>
    } else {
      <span class="muted">"Closed"</span>
    }
  </div>
}
