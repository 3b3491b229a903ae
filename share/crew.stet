// The crews, and who can hold an apartment's keys.

// A form shows the message that follows each `where`.
pub type Name = Text
  where not it.is_blank() and it.char_count() <= 40, "Enter a name of up to 40 characters."

pub type Work = Text
  where not it.is_blank() and it.char_count() <= 80, "Say what the job is, in up to 80 characters."

pub type Hours = Int where 1 <= it <= 9_999, "Enter a whole number of hours, from 1 to 9,999."

// site/style.css says what each of these looks like.
pub type Color = orange | pink | cyan | lime | violet | yellow | blue | teal

// Each new vacancy starts out with the crew's usual `work` and `allowance`. A crew is retired and
// never removed, since its hours are part of past vacancies.
pub data Profile {
  name: Name,
  color: Color,
  work: Work,
  allowance: Hours,
  is_retired: Bool = false,
}

pub data Crew { key id: Text, profile: Profile }

pub type Holder = office | crew(id: Text)
