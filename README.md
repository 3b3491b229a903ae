# Empty Apartment Clock

A shared scoreboard that runs each empty apartment like a chess clock. Its time is charged to whichever crew holds the keys, or else to the office.

- **Crews** pass the keys on from their phones, accept them or send them back, and contest time that wasn't their doing.
- **The office** records move-outs and move-ins, and plans each apartment's jobs.
- **The manager** rules on contests, and sets allowances and seasons. Any manager can demote or disable another.
- **The wall** ranks the crews against their allowances, above a strip for each vacancy and the rent that it has lost. It flags overdue handoffs, and can replay a season.

NOTES.md has the rules, and the open questions about the brief.

## Starting it
It's written in Stet, and needs Node 22.15 or later to run this way.

    ADMIN_EMAIL=you@example.com ADMIN_PASSWORD=a-long-password stet run --watch

Open http://127.0.0.1:8081, sign in as that manager, and choose "Load a sample month" to look around. Everyone else joins by invitation, and `stet run` prints the mail that it would send. For the screen on the wall, invite an account with the role "Wall display", and leave it on /wall.

    stet prove --thorough
    stet test --thorough --scripts    # the scripts need Chromium and Python 3

## What's proved
About the clock, in share/:
- A vacancy's stretches cover each minute from move-out to move-in exactly once, and the holders' shares add up to the whole. Splitting its lost rent never gains or loses a dollar.
- The keys change hands only by an acceptance or a recall, and the receiver's turn starts at the minute that they accept.
- No entry in a history changes who held the keys before it. Only a ruling or a reassignment changes whose an earlier minute is, and only within the time that it names. A move-in that's recorded late does shorten the vacancy.
- A score reads as over 100% exactly when its time is over its allowance.

About every change that the server can make, apart from loading and clearing the sample:
- A history is only added to, and nobody writes in it for another side or with an earlier time.
- Only the holder offers or withdraws the keys, and only the receiver accepts them or sends them back.
- A crew contests only time that's charged to it, and only an open contest is ruled on.
- Only the manager rules, reassigns time, recalls keys, strikes out or reopens a vacancy, edits a job's allowance or edits a crew.

About rents: only one function can read a saved rent, and it gives none for a crew member's role.

## What's only tested
- That every query asks for rents with the caller's own role. A test changes a rent, and compares everything that a crew member is sent.
- Playing a history's entries through in order, and laying the result out as the shares table. The proofs above rely on that to know who holds the keys. Random histories are compared with a plain chess clock.
- Which jobs count toward a score, the ranking, seasons, replay and mail.
- That the office can't get round an agreed allowance by dropping the job and adding it again.
- That an apartment is never empty twice at once. That's also checked on every save.
- Every screen and its figures, and what happens with stale screens, races, lost replies and crashes.

The page also corrects for a device whose clock is wrong, which is neither proved nor tested.

## Finding your way
- share/ is the clock, which both the server and the page run. Read history, timeline, ledger and scores, in that order.
- src/ is the server. state.stet has the data and its rules, access.stet and referee.stet say who may do what, and journal.stet adds to a history.
- site/ is the page, which starts in site/src/app.stet.

The page uses Stet's look, data table, pagination, dialogs, menus, toasts, tooltips and icons. The wall's ranking and the lists of strips don't use extra/data_table, since they're drawings in a fixed order, with nothing to sort or select. Waits don't use widgets/relative_time, since they have to agree with the clock to the minute.

## Putting it online
Stet's pages are experimental.

For a hosting service, run `stet release --verify --target x86_64-linux-gnu` and then `stet deploy docker`, which adds a Dockerfile and out/backup. Ship everything in out/, and give it these settings. `stet doc DEPLOY BACKUPS` has the rest.
- HOST=0.0.0.0 serves other machines, and PORT is 8080 by default. HOSTS lists the names that people call it by, separated by commas, such as notes.example.com or a router's nas.lan or nas.fritz.box. The server refuses any other, apart from an address or a local name such as localhost.
- STET_BEHIND_PROXY=https says that a proxy in front of it handles TLS. With no proxy, as on a local network, set it to `none`. Passwords and cookies then travel unencrypted.
- DATA is the folder that it saves in, which has to be on a disk that lasts. After the first start, set DATA_THERE=1, so that it won't start empty if that disk is missing. Back it up with `out/backup --from FOLDER --to NEW_FOLDER`, and never with cp.
- ADMIN_EMAIL and ADMIN_PASSWORD add the first manager. Use an address that's yours, since its mail can reset the password. If no manager can sign in, a new address adds another.
- SMTP is the mail relay's HOST:PORT, and SMTP_LOGIN is user:password@HOST if it needs a login. MAIL_FROM is the sender's address, and SITE_URL is where a mail's links lead.
