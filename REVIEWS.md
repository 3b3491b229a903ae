# Reviews
The five bugs below have been fixed, and the owner has answered the questions. A replay now goes by today's move-outs and move-ins, and ends by itself. All else stays as it was, and NOTES.md has the rules.

## 2027-01-08, at 8b3968e
I read the server and the page, and then tried these:
- **The built server:** a stranger and each role on routes that aren't theirs, six corrections and four acceptances at once, a kill and restart, extreme dates, odd apartment names in mail, a relay that refuses or defers one recipient, and 3,000 turnovers with handoffs (the wall's query took 0.2 s).
- **The page, in scenes:** forms left open or reloaded, lost replies, a demotion with a screen open, a wall through a 3-hour outage, the hour that the clocks repeat, seasons and replays, and a ruling and a correction across a weekend when the clocks go forward, checked by hand.

I found four bugs, and saw the first three in Chromium too. In the cases below, dates are in March 2027, times are in UTC and no working hours are set. Maple 1 rents for $2,160, with jobs for the painters (10h) and the cleaners (4h).

### Bugs, worst first
1. **"Put back in the scores" can undo the move-in and restart a crew's clock.**
   - Input: the tenant moves out on Monday at 10:00, and the painters accept the keys at once. The move-in is at 15:00, and the manager then strikes out the vacancy. On Wednesday at 15:00 she opens "Put back in the scores" and types a reason. Meanwhile a second manager puts it back. She presses "Put it back", is told "Please check it and try again", and presses it again.
   - Right answer: the move-in stands, and the painters have 5h, with 5h to spare. The form still says "It counts again as it did before, and its move-in stands", and so does NOTES.md.
   - What it did: the history says "The manager restarted the clock". The apartment is empty again, with 53h and $159 lost, and the painters are 43h over and still running. One manager can do this alone: if the replies to her first press are lost for two minutes, the form stays open, and the third press restarts the clock.
2. **A replay leaves out a vacancy whose move-in was recorded late, and dated before the season.**
   - Input: Maple 1 and Oak 2, at the same rent, are empty from Monday at 10:00. A new season starts on Tuesday at 8:00. At 15:00 the office records that Maple 1's tenant moved in on Monday at 17:00. Replay the new season at 12:00.
   - Right answer: what the wall showed at 12:00, which is both apartments, "Empty 2" and $24 lost this season. NOTES.md says that a replay shows a move-in "at the time that it was recorded".
   - What it did: it shows only Oak 2, "Empty 1" and $12.
3. **With 25 jobs in one apartment, the shares table loses the office's row.** That's far more crews than most properties have, but nothing limits them.
   - Input: add 25 crews, and record a move-out 5 hours ago with a job for each. Open the apartment.
   - Right answer: a row for the office with 5h and $15, so that the shares add up to the vacancy (SPEC.md, and rule 1 in NOTES.md). With 24 jobs, that row is there.
   - What it did: it shows 25 rows of 0m and $0 under "Time empty 5h", with no way to see more and no sign that a row is missing.
4. **"Put back on the clock" can name the wrong crew.**
   - Input: the painters accept the keys on Monday at 10:00, and the cleaners at 15:00. At 20:00 the manager records a move-in for 12:00, and then chooses "Put back on the clock".
   - Right answer: a form that says truly who will be charged, since she decides by it. Of the 8h that come back, 3h are the painters'.
   - What it did: it says "All the time since the clock stopped will be charged to Cleaners". The figures afterward are right, so the painters go from 2h to 5h without warning.

### For the owner to decide
I tried each of these. They follow the notes or could be meant, but could hurt someone.
- **Should a mistyped move-out stay in the replay?** One that was typed a year early, and corrected in the same minute, takes up nearly all of the opening season's replay. Halfway through, the wall shows $13,178 lost on an apartment that wasn't empty.
- **Should a past season's wall stop at the season's end?** Painters who were at 240% when it ended, and still have the keys, read "No job finished yet" in its "Final standings". Its strips keep growing too: three days on, the only strip reads $288, under $72 for the season.
- **Should the manager be able to close a date afterward?** It's refused, so a holiday that she forgot counts against every crew that held keys. She can only reassign the time or raise allowances, an apartment at a time.
- **Should the office be able to change a wall display's invitation?** Inviting that address again, before it's accepted, renames it and makes it a crew member. NOTES.md gives roles to the manager. A manager's invitation is safe from this.
- **Should the manager be able to correct a move-out to after a crew first accepted the keys?** It's refused. This is the open question in NOTES.md.

These were put to the owner before, and are now rules in NOTES.md. They still hold:
- The office can invite its own second address to the painters as "pat", and accept keys. The history can't be told from the real Pat's.
- The office's hour for a late move-in turned a job that was 1h over into one that's on time.
- A crew that accepts the keys and passes them straight on ranks first, at 0%.
- "Maple 1" and "Maple #1" are both on the clock, and the wall counts the rent twice.
- A wrong move-in can't be reopened to fix it once that apartment has a later vacancy.

## 2027-01-08, second review, at a49f370
The code is as it was for the review above, so its four bugs are still there. I read the server and the page again, and tried what that review didn't:
- **Chromium, on the built server:** the main screens on a phone, a double tap on "Accept the keys" with a second offer below it, a time that's half typed when the minute changes, rents typed in other languages, Back after a painter signs in on the office's device, disabling a wall that's on, and a wall left on for a quarter of an hour.
- **Size:** a wall of 2,000 vacancies on seven sizes of screen up to 4K, its replay (31 s), and one history of 5,000 entries (an offer and its withdrawal then took 0.06 s).
- **Accounts and data:** two managers demoting each other at once 200 times, invitations that are repeated or canceled, odd addresses, old names of time zones, no mail settings, and data that's cut short, missing, behind a link or in use by another server.
- **Scenes:** the move-out and week forms while others make changes, lost replies to a move-out, a contest and a new season, a send-back from a phone that was asleep, a crew's second turn, the sample beside real crews, and replays of late entries.

I found one more bug, and saw it in Chromium too. Dates, times, rents and jobs are as in the review above.

### Bug
1. **A replay can show one apartment twice, and count its rent twice.**
   - Input: Maple 1 is empty from Monday at 10:00. On Thursday at 10:00 the office catches up. It records that a tenant moved in on Monday at 17:00, and then a new move-out for Wednesday at 10:00. Replay Wednesday at 22:00. An office would get here by forgetting a move-in, and finding out when that apartment's next move-out is refused.
   - Right answer: Maple 1 once, "Empty 1" and $72 a day. An apartment is never on the clock twice for the same time (rule 2 in NOTES.md). The wall had one strip of $180 at that time, and by what's known now $57 had been lost.
   - What it did: it shows two running strips for Maple 1, of $180 and $36, with "Empty 2", "Losing each day $144" and $216 lost this season. The live wall is right.

### For the owner to decide
I tried each of these. They could be meant, but could hurt someone.
- **Should an offer still be waiting when a vacancy is put back?** The painters offer the keys after 8h, and the manager strikes out the vacancy and puts it back a minute later. The offer is gone, so the cleaners can't accept it, and it's never overdue. Neither form warns her, nobody is mailed, and the history shows the offer with no answer. Five hours on, the painters are 3h over their allowance. A claim says that a strike-out ends an offer, but NOTES.md says so only of a move-in and a recall, and says that the clock "runs on as if it had never stopped".
- **Should a wall go back to the present by itself?** Drag the replay's slider and return it to its right end, and the wall stays at that minute until someone presses "End replay". Three hours on, it had neither a new move-out nor its overdue handoff, under a small "Replay" label. Likewise, a wall that's opened by the current season's link in Settings stays on that season when the next one starts.
- **Should a change to a name or a rent be in the history?** The office renamed a finished vacancy and set its rent to $0. A past season's lost rent went from $24 to $0, and no screen shows who did it or what the rent was.
- **Should a recall cancel a job that was finished earlier?** The painters finish at 80% and pass the keys on. They get them back for 10 minutes, and the manager recalls them. Even after the move-in, the painters read "No job finished yet".
- **Should everyone be told that the sample is made up?** Only the manager's Keys screen says so. If a real crew is named Painters, its phones show the sample's keys as their own, and the wall ranks it on the sample's jobs.
- **Should the office be able to enable a crew member whom the manager disabled?** It can, and they sign in with their old password. NOTES.md says only that the office can disable them.
