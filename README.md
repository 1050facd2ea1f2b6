# Two Scientists, One Dive

A web app for a submersible team. The expedition leader lists the dive sites and the standard tasks. Each scientist chooses a site and marks tasks as essential or optional. The app ranks their partners by the minutes that shared tasks save, and shows each pair a plan to adjust, discuss and accept. Agreed dives go on a board for the whole team, each with a sheet to print. The leader books them on dive days, in a schedule that can be printed too, and logs each once it's made. When equipment breaks, the leader marks its task out of service, and plans leave it out until it's put back.

    ADMIN_EMAIL=you@example.com ADMIN_PASSWORD=… stet run --watch

Open http://127.0.0.1:8081, sign in as that admin, and go to Setup, where you can load some example sites and tasks. Scientists create their own accounts, with a code that `stet run` prints in place of mailing it. On a ship that has no mail, a leader invites them instead (below). The admin can do all that a leader does, and makes other people leaders on the People screen. Admins can demote or disable each other. It needs Node 22.15 or later.

Nobody can take another account's name, whatever its spacing or capitals. Look-alike letters aren't caught, so "Bo" with a Cyrillic "о" counts as a different name.

The app can't know that a dive was made until it's logged, so **log each dive promptly**. If one of its scientists first leaves the site, is disabled or agrees another dive there, its day is freed or gets the new plan, and the dive can't be logged as it was made. Removing its site loses it too. Leaving, disabling and removing all warn of that first, and so do the plans of anyone who has a day held.

NOTES.md has the rules, and who may do what.

## What's proved, and what's tested
### Proved
`stet prove` shows the rules below, of the server. These limits apply to all of them:

- The page is only tested, both what it draws and that it sends what it showed.
- The store and the sign-in code are taken on trust.
- A rule that says when a request is refused covers that request's own code. A full disk, or one of the checks in the next section, could still refuse it.
- Data that an earlier release saved isn't covered.

An acceptance *counts* until something ends it, as "Agreeing" says.

**Plans**
- Two scientists at a site have a plan exactly when their essentials fit, and none of those is out of service. The reason that they're given for having none is only tested.
- A saved list has each task as it was marked. That it has no others is only tested.
- A plan has all of both scientists' essentials, whatever either has edited. It has no task twice and none that's out of service, and fits in the time on the bottom.
- The suggested plan saves as much as any plan could, and leaves out no task that's in service and that there's time for. Its order, and whose optional tasks get the spare time, are only tested.
- A pair's plan is that suggestion, unless they've edited it or an acceptance of it counts. Accepting isn't an edit.
- An edit lasts until either list changes, or they go back to the suggestion. While no acceptance counts, an edited plan has the tasks that they picked, in order, less any that are out of service or don't fit. That each edit does what was asked, or is refused for the right reason, is only tested.

**Partners**
- A scientist's ranking has exactly those who have a plan with them and no agreed dive at the site with someone else. Each is listed once, with that plan.
- Partners are in order of minutes saved, most first. That's how much longer the plan's tasks would take if each dived alone. The order of a tie is only tested.

**Agreeing**
- A dive is agreed exactly while both scientists' acceptances count. Both are of the same tasks, in the same order.
- A change to the plan, to a task in it, to the tasks on either list or to the time on the bottom ends an acceptance, even if the change is undone. So does leaving the site, or being disabled.
- When a dive is agreed, anyone else who had accepted a plan there with either of its scientists has to accept again.
- Withdrawing is never refused, and takes back that acceptance and no other.
- Accepting another plan at the site, or logging the dive, also ends an acceptance. That nothing else does is only tested.
- Nothing but a scientist's own request accepts a plan, and it's the plan that they saw. It's refused exactly when that isn't their plan with that partner, or it's empty, or either has agreed another dive there.
- The plan screen and the ranking say truly whose acceptance counts.
- The board and the sheets have every agreed dive and no other, each with the plan that was accepted. That no dive is listed twice, and who is listed as unpaired, are only tested.
- Nobody has two agreed dives at one site.

**Tasks that are out of service**
- A leader can mark any standard task, or put it back. Neither changes another task, a list, an edit or a logged dive. That the mark is shown, and outlasts an edit of the task, is only tested.
- Marking a task ends the acceptances of the plans that had it, and no others. A day that was booked for such a plan is then held, with the same pair and tasks.
- Putting it back ends no acceptance, and changes no accepted plan.

**Days**
- A day only ever gets a plan that both of its scientists accepted at that site.
- The schedule has every day in date order, with its site, pair and plan. A day shows as booked exactly while both accept the plan that it shows.
- A scientist's plan screen is told of a held day exactly when they have one at that site.
- A leader can book a dive exactly when it's agreed, no day is found for it, and the chosen day is free and at its site.
- Moving takes a booking to a free day at its site, and frees the old one. Booking, moving and freeing change no list, edit or acceptance.
- Only a free day can be removed, unless its whole site is.
- Taking off the done tasks, disabling an account and removing a site lose no booked or held day whose date didn't come with the request. That those are the dates that the question named, and that the request then goes through, are only tested.
- Finding a dive's day, as for the board, the sheet, the plan and the list of waiting dives, is only tested. So are the names on the schedule.

**The log**
- A logged dive is never removed, and only its note can change. The log shows every entry as it was saved. The scientists' names and their counts of dives are only tested.
- A new entry has its day's pair and plan, as the leader saw them, with the leader's ticks and note, and the site's name and depth. That logging isn't refused without cause is only tested.
- Logging uses up the pair's acceptances of their plan, and changes no list, edit or conversation.
- Taking the done tasks off a list removes the tasks that were offered, and no others. That those are the ones that were done, and who gets the offer, are only tested.

**Who may do what**
- Nobody accepts or withdraws for someone else, or changes another's list, or another pair's plan or conversation. Agreeing or logging a dive may end others' acceptances, as above, and a leader may remove a whole list, or a site and all that belongs to it.
- Only leaders change the sites and tasks, mark a task out of service or put it back, add, remove or book days, or write in the log. What a scientist does can at most free a day, or give it the plan that its pair has newly agreed.
- Who may make someone a leader, or invite or disable them, is only tested. So is that an invitation's link works once, and never opens an account that has been used.
- Nobody dismisses someone else's notice about a message, a booking or a logged dive.
- No account is given a name that another has. Which spellings count as the same name, and that a free name is never refused, are only tested.
- A message is saved as it was written, and is never changed or removed, except with its site. It's refused exactly when the two aren't a pair at that site, or its author's count has reached 200. The counting is only tested.
- Only its pair can open a conversation, or be sent its words in a notice. That they're sent all of it is only tested.
- While both have chosen the site, a message that's found to be unanswered has a notice, whatever has become of their plan. Finding it, and so when a notice comes and goes, is only tested.
- A site's screen is sent a link for exactly those conversations of the viewer's that have a message and whose two scientists have both chosen the site. Counting the messages is only tested.
- The plan screen is sent the caller's own plan. What it's sent as left out, or as changed, is only tested.
- A pair's edits before they agree make no difference to anyone else's plan screen, or to any sheet. That they show nowhere else is only tested.

Two things are proved only for any two or three moments: that undoing a change doesn't bring an acceptance back, and that an acceptance fixes a plan's tasks only while it counts. The step from there to every history is an argument in the comments of src/lapsing.stet, which the prover doesn't check.

### Checked on every change
A change that breaks one of these is refused. The proofs above about essentials and undoing rely on the last two, which are also checked when a release first starts.

- Only a leader sets someone else's name.
- A new acceptance is of the current plan, and an edit keeps the essentials.
- An agreed dive ends everyone else's acceptance of its scientists, and nothing else marks one that way.
- A date has one day or one entry in the log, and nobody has two days booked or held at one site.
- A new agreement books its pair's held day with the new plan, and frees one that either had with someone else. No day is kept for someone who has left its site. Only a leader frees a day for any other reason.
- A task that's taken off a list is remembered, so that an unsaved change to it can come back.
- A site's rows are removed with it, apart from its logged dives.
- A conversation doesn't grow past 200 messages from each person, and 200 lines that record edits and answers. It loses one of the latter only once it has 200 newer ones.
- A list's site and tasks exist, and a task stays while someone wants it.
- No row has a revision that's still to come.

### Only tested
`stet test --thorough --scripts` covers what's called tested above, and these.

- Random histories at two sites are compared with a plain model of who has accepted, edited and booked what. People edit, start over, leave, are disabled and undo things, the leader marks tasks out of service and puts them back, and books, moves, frees and logs days, and the server restarts.
- That no reply shows an outsider a member's email address, or what a pair says or does before agreeing, even while a day is held for them. Each scene is played with two different secrets, and outsiders try every route but the few that its notes name. That doesn't cover mail, or how long a reply takes.
- That each role is kept to its own routes, and that someone who has been disabled can use none that needs signing in.
- That no generated request breaks a rule or gets a 500. That's a short search, and its notes name the mutations that it never got to save anything.
- That each start ends the rival acceptances of dives that an earlier release agreed, and that an admin who is added then gets a free name. Those tests call the functions, and don't start a server.
- That someone is told when their dive is off, and can take back an acceptance, after any two things that their partner or the leader does.
- Other random histories compare everyone's notices of messages, and links to conversations, with a plain model of who has written and dismissed what.
- That unsaved marks come back, whatever has happened to the saved list.
- That the built server lets a leader bring someone in with the settings below for a ship that has no mail. That test stays on the loopback address.
- Everything on the page, along with the notices, stale screens, lost replies and restarts. People acting at once are tried in only a few orders.

## Finding your way around
- src/state.stet has the saved data, src/rules/ the rules for changing it, and src/access.stet who may see what.
- A plan isn't saved. src/pairs.stet works it out from the lists, with src/suggestion.stet to propose tasks and src/planner.stet to fit them. src/agreement.stet says whether it's agreed.
- A day saves a copy of the plan that its pair last agreed, and src/bookings.stet works out whether it's booked or only held. Logging moves that copy to the log.
- src/lapsing.stet, src/privacy.stet and src/proofs/ have only proofs.
- Most other files in src/ export what the screens in site/src/ call. share/ has what both sides use.
- The .tests files are the tests, and src/expedition.tests has their sample teams. After changing a saved type, run `stet accept`.

The page uses Stet's data table, sortable list, dialogs, saved drafts, toasts, tooltips and relative times. It leaves out the combobox, since each task has three answers and they should all be in view, and tabs and menus, since no screen has enough to hide. The agreed dives are cards and not a table, because each is a drawing, and so are the log's entries, because each has its own list of tasks.

To take a screenshot with a realistic team:

    stet eval src/main.stet 'team_at_sea().1.client.open_tab("/").screenshot("home")'
    stet eval src/main.stet 'busy_schedule().0.leader.open_tab("/schedule").screenshot("schedule")'

## Putting it online
Stet's pages are experimental, and `stet doc KNOWN.pages` lists their known bugs.

For a hosting service, run `stet release --verify --target x86_64-linux-gnu` and then `stet deploy docker`, which adds a Dockerfile and out/backup. Ship everything in out/, and give it these settings. `stet doc DEPLOY BACKUPS` has the rest.
- HOST=0.0.0.0 serves other machines, and PORT is 8080 by default. HOSTS lists the names that people call it by, separated by commas, such as notes.example.com or a router's nas.lan or nas.fritz.box. The server refuses any other, apart from an address or a local name such as localhost.
- STET_BEHIND_PROXY=https says that a proxy in front of it handles TLS. With no proxy, as on a local network, set it to `none`. Passwords and cookies then travel unencrypted.
- DATA is the folder that it saves in, which has to be on a disk that lasts. After the first start, set DATA_THERE=1, so that it won't start empty if that disk is missing. Back it up with `out/backup --from FOLDER --to NEW_FOLDER`, and never with cp.
- The data is also held in memory. A conversation takes up to about 2 MB, and each pair at each site can have one. There's no other quota for an account.
- ADMIN_EMAIL and ADMIN_PASSWORD add an admin. Use an address that's yours, since its mail can reset the password. If no admin can sign in, a new address adds another.
- SMTP is the mail relay's HOST:PORT, and SMTP_LOGIN is user:password@HOST if it needs a login. MAIL_FROM is the sender's address, and SITE_URL is where links lead. SMTP=log is only for a trial on your own machine.

### On a ship that has no mail
Give it DATA and an admin as above, and these, with the server's own name in place of ship.lan. Leave SMTP unset.

    HOST=0.0.0.0 HOSTS=ship.lan STET_BEHIND_PROXY=none SITE_URL=http://ship.lan:8080

A leader then invites each person on the People screen, and is shown a link to hand over, with which they choose a password. It works once, within a week. Their email address is only a name to sign in with.

- **Nobody can join unasked, or reset a password,** and the page says so. Someone who forgets theirs needs a new account, under another address and name, and the leader disables the old one. If it's the only admin, a new ADMIN_EMAIL adds another.
- **Nobody can get a link for an account that has been used.** But whoever holds a link could use it first, including the leader. So if someone says that theirs doesn't work, and People no longer shows them as invited, disable that account. Make someone a leader or an admin only once they've said that they're in.
