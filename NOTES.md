# Notes

## Rules that always hold
1. Every minute from move-out to move-in belongs to exactly one crew or the office. So the shares on an apartment's screen add up to its whole vacancy and its lost rent, however many jobs it has.
2. An apartment is never put on the clock twice for the same time, however its name is spaced.
3. Only those who hold the keys can offer or withdraw them, and only the receiver can accept them, or send them back with a reason. The sender's clock runs until the receiver accepts, and goes on after a send-back or a withdrawal.
4. Only the manager reassigns time, and who really held the keys can still be seen afterward. The office's late move-in or corrected move-out changes no time that she has ruled on. Its correction changes only its own time, and its move-in takes at most the last hour of a crew's, even if that makes the job on time.
5. An apartment's history is only ever added to, in order. Nobody writes in it for another crew, or with a false time.
6. A crew contests only time that's charged to it, and each contest is ruled on once. Nothing that the office does can keep the manager from ruling on an open contest as it asks.
7. A crew agrees to its allowance by accepting the keys. From then on, only the manager changes it. Nobody else can change or remove an allowance that she has changed, even if she changed it back.
8. Crews never see a rent, or a figure that's worked out from one.
9. A job's counted time is exactly the working minutes that are charged to its crew.
10. Only the manager changes the working hours. No change alters whether an earlier minute was a working minute, or anyone's charged time or lost rent.
11. Only the office or the manager corrects a move-out, and every figure for that vacancy is then worked out from the new time.
12. Putting a vacancy back in the scores never undoes its move-in.
13. A replay shows an apartment as empty, and losing rent, only between a move-out and its move-in as they stand today.

## Other rules
### People
| Who | Sees | Does |
|-|-|-|
| A visitor | The sign-in form | Nothing. People join by invitation |
| A crew member | Every apartment, history and score, and the working hours with their changes, but no money | Passes, accepts and sends back their crew's keys, and contests its time |
| A wall display | The same, with the money | Nothing, so it can be left signed in |
| The office | The same, and people's email addresses | Records move-outs, move-ins and rents, corrects move-outs, adds jobs, handles the office's keys, invites crew members, and can disable them or a wall display |
| The manager | Everything | All that the office does. She also rules on time, sets allowances, working hours, crews, seasons and roles, and can demote or disable another manager |

- The office is trusted with the crews' accounts, so it can invite any address to a crew, under any name, even one with an open invitation as a wall display. It can enable a crew member whom the manager disabled.
- Anyone can change their own name, and a history keeps only the name.
- A sign-in lasts 30 days, the wall's too.

### Vacancies
- The clock counts whole minutes, and starts with the keys in the office. Nights and weekends are charged and lose rent.
- Apartments are typed, and not picked from a list. A history has no limit on its length.
- Rents are in whole dollars. Lost rent takes a month as 30 days, and is rounded to a dollar.
- The office can change any vacancy's name or rent, even in a past season, and the history doesn't show that.
- A move-out or a move-in can be recorded late, but not in advance. Only the manager can date a move-in before the keys last changed hands, before the end of any time that she has ruled on, or over an hour back while a crew has the keys.
- Correcting a move-out moves no keys, doesn't change when an offer is overdue, and mails nobody. Everyone sees it in the history, with both times, the reason, who made it and when, and the list of apartments gives each move-out's date and time. A ruling counts for nothing while its time is before the move-out, and applies again if the manager brings that time back.
- A move-in stops the clock, whoever has the keys. So does the manager's strike-out of a vacancy that was recorded by mistake, which then counts for nothing and keeps its history. Either ends a waiting offer, so the keys have to be offered again once the vacancy is put back.
- The manager can put a vacancy back, which undoes its strike-out or else its move-in. If it then has no move-in, its clock runs on as if it had never stopped, with the keys where they were. That's the only way to change a move-in's date, and it's refused once that apartment has a later vacancy.
- The form that puts a vacancy back on the clock names everyone who will be charged, and how long each, as of now. For one that's struck out, it gives the time before the strike-out as well as the time since.
- A form that can no longer do what it says gives the reason and changes nothing, however often it's pressed. So one that was opened to undo a strike-out never undoes a move-in, nor the other way round.
- Before the first move-out, the manager can load sample apartments. They're the one exception to rule 5: they come with a past, and she can delete them. Only her Keys screen says that they're made up. A real crew with the name of one of the sample's is shown those keys as its own, and is ranked on those jobs.

### Keys and jobs
- Keys can be passed at any hour, but only to the office or to a crew that has a job in that apartment. A crew has one job there, however often it gets the keys.
- The manager can take keys back to the office at any time, with a reason. That ends any offer of them.
- Everyone on the receiving side is mailed when keys are offered. A handoff is overdue as soon as it has waited 2 working hours, or however many the manager had set when it was offered, and then they and the manager are mailed once. If the working hours change meanwhile, the rest of its wait follows the new ones. Being overdue moves no time.
- The office can add a job while an apartment is empty. A job can be dropped until its crew is first offered the keys or charged time, however that offer ends, but not while an open contest names that crew as owning the time. One that's added after a drop starts afresh.
- The manager can change an allowance even after move-in, with a reason.
- A retired crew gets no new jobs, and keeps the ones that it has.

### Contests
- Contested time stays with the crew until the manager rules, and she can't move it any other way meanwhile. She can give all or part of it to the office or another crew, or leave it where it is.
- A crew can drop its open contest. It can't contest the same time again once she has ruled.
- Time can be contested and reassigned after move-in, with no deadline. The office can't contest time.
- The Contests screen has every open contest, and the settled ones from the last 30 vacancies that had any.

### Working hours
- A minute is a working minute if the property's clock then reads from that day's opening time to just before its closing time, on a date that isn't closed. So an hour that the clocks repeat can count twice, and one that they skip never counts.
- Each minute goes by the hours that applied then, also in past seasons, in a replay and for a move-out that's recorded late.
- A closed date stays closed if the week or the zone changes. Opening it again gives it its weekday's hours, if that has any.
- Left, to spare, over, on time, the percentage and the ranking all go by counted time, so work outside working hours counts as no time.
- Contests, rulings and reassignments cover every minute that they name. Their lengths, the office's share of empty time, its hour for a late move-in and the wait that's shown beside an offer are in hours on the clock.
- Outside working hours, a crew's card for keys that it holds or has been offered says until when its allowance is paused. That time and the working hours are by the property's clock, and other times are by the device's.

### Scores, seasons and the wall
- A crew's score is its counted time over its allowances, as a percentage that's rounded up. The lowest ranks first, and equal scores share a rank. The office isn't ranked.
- A job counts once its crew has passed the keys on or the tenant has moved in, however short it was. One that hasn't begun, is under way or was recalled counts only if it's over its allowance.
- A job goes by its crew's last turn, so a recall undoes its having been finished in an earlier one. A turn that began at the move-in or later counts for nothing, and nor does a recall that came after it.
- A season lasts until the manager starts the next. A job counts in the season in which its crew last gave up the keys, so a late ruling or a second turn can still change a past season.
- A past season's wall has each of its vacancies as it stands today, so one that's still empty keeps growing. A wall that's opened by a season's link in Settings stays on that season.
- A replay runs on through a strike-out that was undone, as through a move-in that was. An offer that either of them ended still ends when that was recorded. The replay's line of news tells of neither, and tells of the move-in that stands at its date.
- The wall shows eight vacancies at a time, and turns its own pages if more than that are empty. Its alert names the three overdue handoffs that have waited longest, and counts the rest. On a screen of 1280 by 720 or more, it all fits without scrolling: the ranking stays in one row, whose print shrinks with over seven crews, and long names are cut short.
- The wall's "Hide rent" switch hides the money, and anyone who can touch that screen can switch it back. Where crews can reach it, it can be signed in as a crew member with no crew, who is never sent a rent.

### Data from earlier releases
- Two vacancies of one apartment that an earlier release let overlap both keep counting, until one is renamed or struck out. Their keys pass, and each can be moved in, renamed or struck out. Neither can be put back if it would then overlap the other, and neither's move-out can be corrected so that they overlap more.
- A move-in doesn't wait for a contest whose named crew lost its job under an earlier release. The manager has to add that job back before she can give that crew the time, so after a move-in she has to put the vacancy back on the clock first.
