// A month of made-up turnovers.
import ../share/crew { Holder, Profile }
import ../share/history { Attribution, Entry, Event, History, Job }
import ../share/minutes { Minute, Span }
import ../share/rent { Rent }
import ../share/vacancy { Unit }

pub const profiles: List<Profile> = [
  Profile { name: "Repairs", color: :orange, work: "Punch list and appliances", allowance: 48 },
  Profile { name: "Painters", color: :pink, work: "Patch, and paint two coats", allowance: 40 },
  Profile { name: "Flooring", color: :lime, work: "Carpets and tile", allowance: 24 },
  Profile { name: "Cleaners", color: :cyan, work: "Deep clean", allowance: 20 },
]

const foremen: List<Text> = ["Ray", "Paloma", "Femi", "Carmen"]

// Each of these happens during or after the first job.
pub type Twist = plain | sent_back | open_contest | granted_contest | slow_answer

// `hours` is how long each crew takes, or 0 if it has no job.
pub data Story { unit: Unit, rent: Rent, hours_ago: Int, hours: List<Int>, twist: Twist = :plain }

pub const stories: List<Story> = [
  Story { unit: "Alder 1A", rent: 1_450, hours_ago: 690, hours: [44, 37, 20, 15] },
  Story {
    unit: "Birch 3C",
    rent: 1_980,
    hours_ago: 610,
    hours: [58, 49, 0, 17],
    twist: :sent_back,
  },
  Story { unit: "Cedar 2D", rent: 1_675, hours_ago: 520, hours: [0, 52, 22, 14] },
  Story { unit: "Alder 4B", rent: 2_250, hours_ago: 430, hours: [41, 44, 27, 21] },
  Story { unit: "Birch 1B", rent: 1_390, hours_ago: 330, hours: [46, 35, 0, 13] },
  Story {
    unit: "Cedar 5A",
    rent: 2_400,
    hours_ago: 190,
    hours: [71, 46, 21, 16],
    twist: :granted_contest,
  },
  Story { unit: "Alder 2C", rent: 1_725, hours_ago: 137, hours: [43, 47, 23, 18] },
  Story {
    unit: "Birch 4D",
    rent: 2_100,
    hours_ago: 118,
    hours: [62, 70, 22, 16],
    twist: :open_contest,
  },
  Story { unit: "Cedar 1C", rent: 1_550, hours_ago: 60, hours: [0, 36, 25, 15], twist: :sent_back },
  Story {
    unit: "Alder 3A",
    rent: 1_850,
    hours_ago: 47,
    hours: [37, 41, 0, 16],
    twist: :slow_answer,
  },
  Story { unit: "Birch 2A", rent: 1_600, hours_ago: 22, hours: [45, 38, 24, 17] },
]

// Tells the story as far as it has got by now. `crew_ids` has an id for each of `profiles`.
pub fn Story.history(self, crew_ids: [Text], now: Minute) -> History {
  moved_out = now - @hours_ago * 60
  var telling = Telling { at: moved_out + 250 }, jobs = List<Job>(), twist = Twist.plain
  for i, profile in profiles {
    if @hours[i] == 0 { continue }
    telling.hand_over(:crew(crew_ids[i]), foremen[i], twist)
    twist = if jobs.is_empty() { @twist } else { :plain }
    telling.work(@hours[i], twist)
    jobs.push(Job { crew_id: crew_ids[i], work: profile.work, allowance: profile.allowance })
  }

  telling.hand_over(:office, clerk, :plain)
  telling.at += 40 * 60
  telling.add(:moved_in(telling.at))
  History { moved_out, jobs, entries: telling.entries.filter(entry => entry.at <= now) }
}

const clerk = "Olive"

type Telling {
  at: Minute,
  holder: Holder = :office,
  person: Text = clerk,
  entries: List<Entry> = [],
}

fn Telling.add(edit self, take event: Event) {
  @entries.push(Entry { at: @at, by: @person, side: @holder, event })
}

fn Telling.hand_over(edit self, to: Holder, person: Str, twist: Twist) {
  if twist is :sent_back {
    @add(:offered(to, "", 2))
    @entries.push(Entry {
      at: @at + 40,
      by: person,
      side: to,
      event: :sent_back("The hall closet isn't done."),
    })

    @at += 215
  }

  @add(:offered(to, "", 2))
  @at += if twist is :slow_answer { 9 * 60 } else { 20 + @entries.size * 7 }
  (@holder, @person) = (to, person)
  @add(:accepted)
}

fn Telling.work(edit self, hours: Int, twist: Twist) {
  wait = Span { from: @at + 20 * 60, to: @at + 42 * 60 }
  @at += hours * 60
  if twist is :open_contest | :granted_contest {
    @add(:contested(Attribution {
      span: wait,
      whose: :office,
      reason: "We were waiting for the stove to be delivered.",
    }))
  }

  if twist is :granted_contest {
    ruling = Attribution { span: wait, whose: :office, reason: "We ordered it a day late." }
    @entries.push(Entry { at: @at, by: "Manager", side: :office, event: :ruled(0, ruling) })
  }
}
