// How a crew or the office is named and colored.
import ../../share/crew { Color, Crew, Holder, Profile }
import ../../share/minutes { in_hours }

pub data Roster { crews: List<Crew> }

fn Roster.profile(self, holder: Holder) -> Profile? {
  @crews.first_where(it => holder == :crew(it.id))?.profile
}

pub fn Roster.name(self, holder: Holder) -> Text {
  if holder is :office { "Office" } else { @profile(holder)?.name else "A new crew" }
}

// Lists each holder's minutes, as in "Office 2h, Painters 3h".
pub fn Roster.describe(self, shares: Map<Holder, Int>) -> Text {
  shares.map((holder, share) => "{@name(holder)} {in_hours(share)}").join(", ")
}

// Returns the class that sets `--holder`, in style.css.
pub fn Roster.color(self, holder: Holder) -> HtmlName {
  profile = @profile(holder) else return "color-office"
  "color-{profile.color.name}"
}

pub view HolderName(roster: Roster, holder: Holder) {
  <span class="holder {roster.color(holder)}">{roster.name(holder)}</span>
}

pub view HolderPicker(label: Str, roster: Roster, choices: List<Holder>, edit chosen: Holder) {
  <fieldset class="holder-picker">
    <legend>{label}</legend>
    for i, choice in choices key i {
      <label class={roster.color(choice)}>
        <input type="radio" checked={choice == @chosen} on.change={@chosen = choice}/>
        <HolderName roster={roster} holder={choice}/>
      </label>
    }
  </fieldset>
}
