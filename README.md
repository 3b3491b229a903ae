# Empty Apartment Clock

This web app shows a property manager who is holding up each empty apartment, and how much rent that costs. It runs each vacancy like a chess clock, which charges every minute to the crew that holds the keys, or else to the office.

The office records move-outs and move-ins, and gives each crew a job with an allowance of hours. Crews pass the keys on from their phones, and contest time that wasn't their doing. The manager rules on those contests. A wall display ranks the crews against their allowances, above a strip for each vacancy.

## Your first turnover
The app is written in Stet, and needs Node 22.15 or later to run this way. Start it from this folder, where it will keep its data in data/.

    ADMIN_EMAIL=you@example.com ADMIN_PASSWORD=a-long-password stet run

1. **Sign in.** Once it prints `ready 8080`, open http://127.0.0.1:8080 and sign in with that address and password. You're the manager, who can also do all that the office does.
2. **Add a crew.** Choose Settings and then "Add a crew". Enter Painters as the name, Paint as the job and 10 as the allowance, and press "Add crew".
3. **Invite a painter.** Choose People and then "Invite someone". Enter Pat and pat@example.com, pick Painters as the crew, and press "Send invitation". The server prints the mail instead of sending it. Open its link in a private window, set a password, and sign in there as pat@example.com.
4. **Record a move-out.** In your own window, choose Keys and then "Record a move-out". Enter Maple 1 and a rent of 2160, set the date back by one day, and press "Start the clock". The apartment has been empty for 24h and has lost $72, all on the office's clock.
5. **Hand over the keys.** Press "Pass the keys on" and then "Offer the keys". In Pat's window, press "Accept the keys". The painters' 10 hours start to count down.
6. **Record the move-in.** Wait a minute, so that the painters have some time to score. Then press "Record the move-in" and "Stop the clock" in your own window.
7. **Look at the wall.** Choose Wall. The painters rank first, at 1% of their allowance, and Maple 1's strip reads 1d 0h and $72. Those figures are a little higher if you took longer.

To see a busier wall, choose "Load a sample month" before you record any move-out. For a real screen on the wall, invite an account with the role "Wall display", and leave it on /wall. NOTES.md has the rest of the rules.

## Limits
### Working hours
Only working minutes count against an allowance or the time to answer a handoff. The manager sets them on the Hours screen, and until she does, every minute is one.
- The property has one time zone and one week for all of its crews, and at least one day is open.
- A day has one opening time and a later closing time, in whole minutes. A closing time of 0:00 is the midnight that ends the day, so 0:00 to 0:00 is all day. No day runs past midnight or has a break.
- Once the week is set, whole dates can be closed or opened again, one at a time, from the property's today to the end of 9999.
- A change applies from the minute in which it's saved. It can't be backdated or removed, and a new week can't be scheduled ahead. There's no limit on the number of changes or of closed dates.
- The zone is a name in IANA's database, spelled as it is there, such as America/New_York. The server and every device go by the program's own copy of that (2026f). If a country changes its clocks, build the program again with a newer copy before then. A copy that comes late also corrects the minutes since that change.

### Correcting a move-out
On an apartment's screen, the office or the manager chooses More and then "Correct the move-out time". That works before and after the move-in, any number of times.
- It takes a different minute, and a reason of up to 300 characters.
- The time is from the year 2000 to now. As for a new move-out, one that's up to 5 minutes ahead is taken as now.
- It can't be after the move-in. Nor can it be after a crew first accepted the keys, since that crew's turn has to stay visible and the manager can reassign its time. It can be in the same minute as either, and after an offer that's still waiting.
- It can't go back into another vacancy of the same apartment, or take off time that's under an open contest.
- Only the manager can move it across time that she has ruled on or reassigned, in either direction.
- A vacancy that's struck out has to be put back first.

### Replaying a season
The wall's Replay button plays its season through in about half a minute, and the slider goes to any minute of it.
- A replay runs each vacancy from its move-out to its move-in as they stand today, so it can differ from what the wall showed at the time. Handoffs, contests, rulings and changes to jobs appear when they were recorded.
- A move-in that was undone doesn't stop it. From the date of its move-in, a vacancy has no waiting offer.
- It starts at the season's start or its earliest move-out, whichever is later.
- It ends with "End replay", at the slider's right end, or after five minutes in which it has neither played nor been moved.

### Apartments' names
Case and outer spaces are ignored, any run of white space counts as one space, and an accented letter is the same however it was typed. Any other difference makes another apartment, even a zero-width space, so "Maple 1", "Maple1" and "Maple #1" are three.

### Older releases
A release from before working hours may refuse the data once this one has run, and one from before corrections refuses data that has one. So take a backup before you upgrade.

## What's proved, and what's only tested
The first of these commands checks the proofs. The second runs the tests, and needs Chromium and Python 3.

    stet prove --thorough
    stet test --thorough --scripts

These things are proved:
- **The shares add up.** Each minute of a vacancy is charged to exactly one holder, and the shares add up to its length and its lost rent. A job's counted time is exactly the working minutes that are charged to its crew. Rounding never hides a crew that's over.
- **The keys move only by consent or recall.** Only the holder offers or withdraws them, and only the receiver answers. The sender's clock runs until they're accepted, or the manager recalls them.
- **A history is only added to.** Each entry has the time at which it was saved and its writer's side, and none changes who held the keys before it.
- **Only the manager moves time,** and just the minutes that she names. The office's move-in or correction touches no minute that she has ruled on, and none of a crew's but the last hour before a move-in is recorded.
- **A contest is settled once.** A crew contests only time that's charged to it, and the office can't keep the manager from granting that.
- **Each role keeps to its part.** Only the manager rules, recalls keys, strikes out or puts back a vacancy, or changes an allowance, a crew or a setting. Only she or the office opens or renames a vacancy, corrects a move-out, sets a rent, or puts someone on a crew. The office can't drop a job, and so replace it, once its crew has been offered the keys or she has changed its allowance.
- **Undoing a strike-out loses nothing** of the move-in, turns, rulings or jobs. The hours that are worked out for "Put back on the clock" are just what each holder gains since the stop.
- **New working hours leave the past alone,** along with charged time and lost rent. An offer is overdue exactly when it has waited its working hours, and then stays so.
- **A replay has a vacancy empty** just between its move-out and its move-in as they stand today.
- **Crews aren't sent rents.** No rent makes any difference to what a crew member gets from the five queries that send them. That leaves out the other routes, mail and how long a reply takes.

The proofs trust the store, the sign-in and the time zone library. They leave out the sample, and say nothing of a call that panics. They mostly say what can't happen, and those about each entry assume the rules in `State.rules`, whose removal only a test would notice.

Two rules are checked at every save instead. One is that an apartment is never on the clock twice. The other is that the sample's histories are sound, as src/soundness.stet defines that. The server won't start on another release's data unless those histories are sound too.

Everything else is only tested, including these things:
- A fair request succeeds, each form saves what it says, and each screen shows its figures in the right places.
- The week, the zone and the closed dates give the right working minutes, and overdue mail goes on time.
- The right jobs add up to each crew's score. The ranking, each holder's dollars, a season's vacancies and the wall's totals are right, in a replay too.
- Each role can call only its own routes, and no other route tells a crew member a rent or an email address.
- The app copes with stale screens, races, lost replies, crashes, devices whose clocks are wrong, and data from three earlier releases.
- It works at size. The shares table is tried with 261 jobs, and the wall with 300 vacancies, 40 of them overdue, and with 16 crews and the longest names. The built server is tried with 1,000 vacancies, 1,000 changes to the hours while 40 offers wait, and 1,000 corrections of one move-out.

## Finding your way
The folder share/ has the clock, which both the server and the page run. Read history, timeline, working_hours, calendar, ledger and scores there, in that order. The server is in src/, with the tests, and the page starts in site/src/app.stet. AGENTS.md says where to make each kind of change.

The page uses Stet's look, data table, pagination, dialogs, menus, combobox, toasts, tooltips and icons. The wall's ranking, the strips, the week and the closed dates don't use extra/data_table, since they're in a fixed order, with nothing to sort or select. Waits don't use widgets/relative_time, since they have to agree with the clock to the minute.

## Putting it online
Stet's pages are experimental.

For a hosting service, run `stet release --verify --target x86_64-linux-gnu` and then `stet deploy docker`, which adds a Dockerfile and out/backup. Ship everything in out/, and give it these settings. `stet doc DEPLOY BACKUPS` has the rest.
- HOST=0.0.0.0 serves other machines, and PORT is 8080 by default. HOSTS lists the names that people call it by, separated by commas, such as notes.example.com or a router's nas.lan or nas.fritz.box. The server refuses any other, apart from an address or a local name such as localhost.
- STET_BEHIND_PROXY=https says that a proxy in front of it handles TLS. With no proxy, as on a local network, set it to `none`. Passwords and cookies then travel unencrypted.
- DATA is the folder that it saves in, which has to be on a disk that lasts. After the first start, set DATA_THERE=1, so that it won't start empty if that disk is missing. Back it up with `out/backup --from FOLDER --to NEW_FOLDER`, and never with cp.
- ADMIN_EMAIL and ADMIN_PASSWORD add the first manager. Use an address that's yours, since its mail can reset the password. If no manager can sign in, a new address adds another.
- SMTP is the mail relay's HOST:PORT, and SMTP_LOGIN is user:password@HOST if it needs a login. MAIL_FROM is the sender's address, and SITE_URL is where a mail's links lead.
