# Empty Apartment Clock

A shared scoreboard that runs each empty apartment like a chess clock. Its time is charged to whichever crew holds the keys, or else to the office.

- **Crews** pass the keys on from their phones, accept them or send them back, and contest time that wasn't their doing.
- **The office** records move-outs and move-ins, corrects a move-out's time, and plans each apartment's jobs.
- **The manager** rules on contests, and sets allowances, working hours and seasons. Any manager can demote or disable another.
- **The wall** ranks the crews by working hours against their allowances, above a strip for each vacancy and the rent that it has lost. It flags overdue handoffs, and can replay a season.

NOTES.md has the rules, and any open questions about the brief.

## Starting it
It's written in Stet, and needs Node 22.15 or later to run this way.

    ADMIN_EMAIL=you@example.com ADMIN_PASSWORD=a-long-password stet run --watch

Open http://127.0.0.1:8081, sign in as that manager, and choose "Load a sample month" to look around. Everyone else joins by invitation, and `stet run` prints the mail that it would send. For the screen on the wall, invite an account with the role "Wall display", and leave it on /wall.

    stet prove --thorough
    stet test --thorough --scripts    # this needs Chromium and Python 3

## Working hours
Every minute is charged to someone, but only working minutes count against an allowance or the time to answer a handoff. The manager sets them on the Hours screen, where everyone can see them. Until she does, every minute is a working minute. The limits are:
- The property has one time zone and one week, for all of its crews. At least one day is open.
- A day has one opening time and a later closing time, in whole minutes. A closing time of 0:00 is the midnight that ends the day, so 0:00 to 0:00 is all day. No day runs past midnight or has a break.
- Whole dates can be closed or opened again, one at a time, from today to the end of 9999. The week has to be set first.
- A change applies from the minute in which it's saved. It can't be backdated or removed, and a new week can't be scheduled ahead. There's no limit on the number of changes or of closed dates.
- The zone is a name in IANA's database, such as America/New_York, spelled as it is there. The program has its own copy of that (2026f), which the server and every device go by. If a country changes its clocks, build it again with a newer copy before then. A copy that comes late also corrects the minutes since that change.

A release from before working hours may refuse the data once this one has run, so take a backup first.

## Correcting a move-out
On an apartment's screen, the office or the manager chooses More and then "Correct the move-out time". That works before and after the move-in, any number of times. The limits are:
- It takes a reason of up to 300 characters, and another minute than the one that it has.
- The time is from the year 2000 to now. As for a new move-out, one that's up to 5 minutes ahead is taken as now.
- It can't be after the move-in, or after a crew first accepted the keys, since the clock starts with them in the office. It can be in the same minute as either, and after an offer that's still waiting.
- It can't go back into another vacancy of the same apartment.
- It can't take off time that's under an open contest, until that's ruled on or dropped.
- Only the manager can move it across time that she has ruled on or reassigned, in either direction.
- A vacancy that's struck out has to be put back first.

A release from before corrections refuses data that has one, so take a backup first.

## Replaying a season
The wall's Replay button plays its season through in about half a minute, and the slider goes to any minute of it.
- A replay runs each vacancy from its move-out to its move-in as they stand today, whenever those were recorded or corrected. So it can differ from what the wall showed at the time.
- A move-in that was undone doesn't stop it. From the date of its move-in, a vacancy has no waiting offer.
- It starts at the season's start or its earliest such move-out, whichever is later.
- Handoffs, contests, rulings and changes to jobs appear when they were recorded.
- It ends with "End replay", when the slider reaches its right end, or after five minutes in which it has neither played nor been moved.

## What's proved
About the figures, in share/, site/src/replay.stet and site/src/shares_table.stet:
- A vacancy's stretches cover each minute from move-out to move-in exactly once.
- Each holder's share is just the minutes that are charged to them. The shares add up to the whole vacancy, and their dollars to its lost rent, if its history is *sound* (see below). How the dollars are divided among them is only tested.
- The shares start from the move-out's latest correction, if there has been one. That the list, the strips and each season's wall go by it too is only tested.
- The hours that are worked out for "Put back on the clock" are just what each holder's share gains from the stop until now.
- A job's counted time is exactly the working minutes that are charged to its crew. It's never more than its charged time, and is all of it until the hours are set.
- At each minute of a replay, a vacancy that isn't struck out is empty just if that's between its move-out and its move-in as they stand today, and its length is the part of that time that has passed. From its move-in it has no waiting offer. Which vacancies a season's replay has, where it starts and the wall's totals are only tested.
- Rounding never hides a crew that's over: its score is above 100% exactly when its total time is above its total allowance. Adding up those totals from its jobs is only tested.
- An offer is overdue exactly when it has waited the working hours that it was given, and no change to the hours can undo that. The server works out when to check on it, and that time is never too late under the current hours. Making that check and sending the mail are only tested.

About every change that the server can make, apart from loading and clearing the sample, in src/state.stet and src/soundness.stet:
- A history is only added to. Each entry has the time at which it was saved, and its writer's crew or else the office. The office decides who is on which crew, and nothing is proved about the writer's name.
- The figures come from going through a history's entries in order, each of them once.
- A real vacancy's history starts out sound and stays so. That means that its entries are in order, nobody got the keys before the move-out, everyone who is charged time has exactly one row in the shares table, and an open contest's time is still charged to its crew.
- Only the holder offers or withdraws the keys, and only the receiver accepts them or sends them back.
- A crew contests only time that's charged to it, and only an open contest is ruled on.
- Only the office or the manager corrects a move-out.
- Only the manager rules, reassigns time, recalls keys, strikes out, puts back or reopens a vacancy, edits a job's allowance or edits a crew. The office can still drop a job and add it with another allowance, within the limits below.
- Only the office or the manager opens or renames a vacancy, sets a rent or someone else's name, or puts someone on a crew. Only the manager changes the seasons or the time to answer.

About the working hours, in src/state.stet and src/hours.stet:
- Only the manager changes them. A change is added to the end of their list, and is never dated before the minute in which it's saved.
- No change to them alters whether an earlier minute was a working minute.
- A change to them touches no history and no rent, which are all that charged time and lost rent are worked out from.

About what each entry in a history does, in src/promises.stet and share/ledger.stet:
- The keys change hands only by an acceptance or a recall, and the clock runs for whoever has them. No entry changes who held them before it.
- The minutes that a ruling or a reassignment names go to whom the manager named, and no others move. Nothing else changes whose an earlier minute is.
- A move-in takes away just the minutes from its date on. Nobody but the manager can take away a minute that she has ruled on, or one of a crew's that's over an hour old.
- Correcting a move-out changes only when the vacancy starts, so the keys and any offer stay as they were. It adds or takes away only minutes in which the office had the keys.
- The office's correction changes no crew's time, and none that the manager has ruled on. The manager's can, and so can change a score.
- Once a crew has been offered the keys, its job can't be dropped, and only the manager can change it.
- Once the manager has changed a job's allowance, nobody else can change it or drop that job.
- The manager can always grant an open contest as it asks, unless she has struck out the vacancy. That leaves out one which blames a crew whose job was dropped under an earlier release.
- A settled contest's outcome never changes, though the manager can still reassign its time.
- A vacancy that's struck out and then put back has the move-in, turns, rulings and jobs that it had.
- Only the entry that restarts the clock undoes a move-in, and a request to undo a strike-out never saves that one (src/vacancies.stet).

About rents, in src/access.stet and src/privacy.stet:
- Only one function can read a saved rent. It takes the signed-in user, whom a route can't make up, and gives none for a crew member.
- Changing a rent makes no difference to what a crew member gets from any of the five queries that send rents, even in a refusal.

### Where the proofs stop
- They take the store's word for its rows, and the sign-in's for who is calling. They say nothing of a call that panics.
- They're mostly about what can't happen. A history's rules are proved to allow the receiver's answer, the sender's withdrawal, the undoing of a strike-out and a ruling as asked. That a fair request succeeds is otherwise only tested.
- Those about what each entry does assume the rules in src/state.stet. If one of those rules were removed, a test would notice, but these proofs wouldn't.
- They start from the entry that's saved, and end at the figures. That a form saves the entry that it says it will, and that a screen shows every figure in its place, are only tested.
- They take the time zone library's word for when the clocks change. Which minutes the week, the zone and the closed dates make working minutes is only tested.
- The proof that a crew's replies don't depend on a rent covers just those five queries. It leaves out the other routes, mail and how long a reply takes.

## What's checked at run time
Every save is checked against the rules above, and against these, which aren't proved:
- Opening, renaming, reopening or putting back a vacancy, or correcting its move-out, never puts an apartment on the clock twice for the same time. When names are compared, case and outer spaces are ignored, and any run of white space counts as one space. An accented letter is the same however it was typed. Any other difference makes another apartment, even a zero-width space, so "Maple 1", "Maple1" and "Maple #1" are three.
- The sample's histories are sound. So are those that another release saved, or the server doesn't start.

## What's only tested
- That a whole history comes out as on a plain chess clock. The random histories have every kind of entry. In them, a move-in that's recorded late also has to end each job as a prompt one would.
- That the working minutes are those that reading the property's clock each minute gives, over random changes in seven zones, around the days when the clocks change. The overdue mail is checked against the same count, while the hours change at random.
- That names are compared as above, over random changes and every kind of white space.
- That data from an earlier release keeps its figures and keeps working, with a drop and a pair of names that are now refused. src/old_data/ has the files that three of them saved.
- Which routes each role may call, and that no other route tells a crew member a rent or an email address.
- Which jobs count toward a score, the ranking, seasons and mail.
- That a replay's totals are right at every hour, after random records that are late, corrected, undone and struck out, and that it ends by itself.
- Every screen and its figures, and what happens with stale screens, forms that are open while others make changes, races, lost replies and crashes.
- The correction for a device whose clock is ahead, is behind or jumps. A jump is put right as soon as the server can be reached.
- Size. The shares table is tried with 261 jobs. The wall is tried in Chromium with 300 vacancies, 40 of them empty and overdue, and the built server with 1,000, with 1,000 changes to the hours while 40 offers wait, and with 1,000 corrections of one move-out. The wall's fit on the screen is tried with up to 16 crews, and with the longest names.

## Finding your way
- share/ is the clock, which both the server and the page run. Read history, timeline, working_hours, calendar, ledger and scores, in that order.
- src/ is the server. state.stet has the data and its rules, access.stet, referee.stet and hours_referee.stet say who may do what, journal.stet adds to a history, and hours.stet changes the hours. promises.stet and privacy.stet hold only proofs.
- site/ is the page, which starts in site/src/app.stet.

The page uses Stet's look, data table, pagination, dialogs, menus, combobox, toasts, tooltips and icons. The wall's ranking and the lists of strips don't use extra/data_table, since they're drawings in a fixed order, with nothing to sort or select. Nor do the week and the closed dates, which are plain lists like those in Settings. Waits don't use widgets/relative_time, since they have to agree with the clock to the minute.

## Putting it online
Stet's pages are experimental.

For a hosting service, run `stet release --verify --target x86_64-linux-gnu` and then `stet deploy docker`, which adds a Dockerfile and out/backup. Ship everything in out/, and give it these settings. `stet doc DEPLOY BACKUPS` has the rest.
- HOST=0.0.0.0 serves other machines, and PORT is 8080 by default. HOSTS lists the names that people call it by, separated by commas, such as notes.example.com or a router's nas.lan or nas.fritz.box. The server refuses any other, apart from an address or a local name such as localhost.
- STET_BEHIND_PROXY=https says that a proxy in front of it handles TLS. With no proxy, as on a local network, set it to `none`. Passwords and cookies then travel unencrypted.
- DATA is the folder that it saves in, which has to be on a disk that lasts. After the first start, set DATA_THERE=1, so that it won't start empty if that disk is missing. Back it up with `out/backup --from FOLDER --to NEW_FOLDER`, and never with cp.
- ADMIN_EMAIL and ADMIN_PASSWORD add the first manager. Use an address that's yours, since its mail can reset the password. If no manager can sign in, a new address adds another.
- SMTP is the mail relay's HOST:PORT, and SMTP_LOGIN is user:password@HOST if it needs a login. MAIL_FROM is the sender's address, and SITE_URL is where a mail's links lead.
