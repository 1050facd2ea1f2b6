# Two Scientists, One Dive

A research submersible has room for two scientists, and only a few hours on the bottom. This web app helps a team decide who dives with whom, by pairing people whose tasks overlap enough for both to finish in one dive.

The expedition leader lists the dive sites, and the standard tasks with their durations. Each scientist chooses a site and marks tasks there as essential or optional. The app ranks their partners by the minutes that shared tasks save, and shows each pair a plan to adjust, discuss and accept. Once both have accepted, the dive goes on a board for the whole team, with a sheet to print. The leader books it on a day in the schedule, which can be printed too, and logs it once it's made. When equipment breaks, the leader marks its task out of service, and plans leave it out until it's put back.

NOTES.md has the detailed rules, and says who may do what.

## From starting the server to a first agreed dive
You need Stet, and Node 22.15 or later. Run this in the project's folder, and wait until it prints "Open http://127.0.0.1:8081". It saves in data/, and the steps below assume that it has saved nothing yet.

    ADMIN_EMAIL=leader@example.com ADMIN_PASSWORD=deep-sea-vents stet run --watch

1. Open http://127.0.0.1:8081, and sign in as `leader@example.com` with the password `deep-sea-vents`. Go to **Setup**, press **Load the examples**, and then press **Sign out**.
2. Press **Create an account**. Enter the email `ann@example.com`, the name `Ann` and the password `two-seats-only`, and press **Join**. The server prints a mail in the terminal, in place of sending it. Enter the code from that mail, and press **Join** again.
3. Open **Rainbow**, and press **Choose your tasks**. Mark Vent survey as essential and Rock samples as optional. Press **Save and find partners**, and then **Sign out**.
4. Create an account for `bo@example.com` in the same way, with the name `Bo`. At Rainbow, mark Vent survey and Sediment cores as essential, and save. Ann is now listed as a partner who saves 60 minutes, since the survey is only done once.
5. Press **See the plan**. It has all three tasks, and takes 2 h 5 min of Rainbow's 4 hours. Press **Accept this plan**, and then **Sign out**.
6. Sign in as Ann, who is told that Bo has accepted. Press **Open the plan**, and then **Accept this plan**. The screen says "This dive is agreed", and **Dives** now lists Ann and Bo.

The leader can then add a day and book the dive on the **Schedule** screen.

The first account is an admin, who can do all that a leader does, and makes other people leaders or admins on the **People** screen. If the server has mail, anyone with an email address can join as Ann did, and is then a scientist. On a ship that has no mail, a leader invites each person, as "Putting it online" says.

## Limits
**Logging**
- The app can't know that a dive was made until it's logged, so **log each dive promptly**. If one of its scientists first leaves the site, is disabled or agrees another dive there, its day is freed or gets the new plan, and the dive can't be logged as it was made. Removing its site loses it too. Leaving, disabling and removing all warn of that first, and so do the plans of anyone who has a day held.
- A mistyped year, such as 0027, is accepted, and can't be corrected once the day is logged.
- Reloading the logging form clears its ticks.

**Lists**
- Someone whose own essentials have become too long for the site can't save a new goal alone. They have to make a task optional, or drop one, in the same save.

**Names**
- Nobody can take another account's name, whatever its spacing or capitals, but look-alikes aren't caught. "Bo" with a Cyrillic "о" counts as another name, and so does a name that's followed by the blank U+2800.
- The board cuts off long names, so two lanes can read the same.
- "Dr" or "Prof" with no period is taken for a first name.
- A name that starts with an accented letter is sorted last. So Álvaro comes after Zoe among partners who save the same, and in the log's table.

**Accounts**
- Any admin can demote or disable any other.
- Without mail, nobody can join unasked or reset a password, and the page says so. Someone who forgets theirs needs a new account, under another address and name, and the leader disables the old one. If it's the only admin, a new ADMIN_EMAIL adds another.
- Without mail, whoever holds an invitation's link could use it first, including the leader. So if someone says that theirs doesn't work, and People no longer shows them as invited, disable that account. Make someone a leader or an admin only once they've said that they're in.

**Browsers and the server**
- In a window that's about 780 pixels wide, a leader's "Sign out" is off the screen.
- Without TLS, passwords and cookies travel unencrypted, and six windows of one browser can stall the app.
- All the data is held in memory. A conversation takes up to about 2 MB, and each pair at each site can have one. There's no other quota for an account.
- Stet's pages are experimental, and `stet doc KNOWN.pages` lists their known bugs.

## What's proved
`stet prove` shows that the server keeps the rules below, for every input. The proofs don't cover the page, or data that an earlier release saved, and they take the store and the sign-in code on trust. A rule that says when a request is refused covers that request's own code, so a full disk or one of the checks in the next section could still refuse it.

An acceptance *counts* until something ends it, as "Agreeing" says.

**Plans**
- Two scientists at a site have a plan exactly when their essentials fit, and none of those is out of service.
- A saved list has each task that was marked, as it was marked.
- A plan has all of both scientists' essentials, whatever either has edited. It has no task twice and none that's out of service, and fits in the time on the bottom.
- The suggested plan saves as much as any plan could, and leaves out no task that's in service and that there's time for.
- A pair's plan is that suggestion, unless they've edited it or an acceptance of it counts. Accepting isn't an edit.
- An edit lasts until either list changes, or they go back to the suggestion. While no acceptance counts, an edited plan has the tasks that were saved as their picks, in order, less any that are out of service or don't fit.

**Partners**
- A scientist's ranking has exactly those who have a plan with them and no agreed dive at the site with someone else. Each is listed once, with that plan.
- Partners are in order of minutes saved, most first. That's how much longer the plan's tasks would take if each dived alone.

**Agreeing**
- A dive is agreed exactly while both scientists' acceptances count. Both are of the same tasks, in the same order.
- A change to the plan, to a task in it, to the tasks on either list or to the time on the bottom ends an acceptance, even if the change is undone. So does leaving the site, or being disabled.
- Accepting another plan at the site, or logging the dive, also ends an acceptance.
- When a dive is agreed, anyone else who had accepted a plan there with either of its scientists has to accept again.
- Withdrawing is never refused, and takes back that acceptance and no other.
- Nothing but a scientist's own request accepts a plan, and it's the plan that came with the request. It's refused exactly when that isn't their plan with that partner, or it's empty, or either has agreed another dive there.
- The plan screen and the ranking are told truly whose acceptance counts.
- The board and the sheets are sent every agreed dive and no other, each with the plan that was accepted.
- Nobody has two agreed dives at one site.

**Tasks that are out of service**
- A leader can mark any standard task, or put it back. Neither changes another task, a list, an edit or a logged dive.
- Marking a task ends the acceptances of the plans that had it, and no others. A day that was booked for such a plan is then held, with the same pair and tasks.
- Putting it back ends no acceptance, and changes no accepted plan.

**Days**
- A day only ever gets a plan that both of its scientists accepted at that site.
- The schedule has every day in date order, with its site, pair and plan. A day shows as booked exactly while both accept the plan that it shows.
- A scientist's plan screen is told of a held day exactly when they have one at that site.
- A leader can book a dive exactly when it's agreed, no day is found for it, and the chosen day is free and at its site.
- Moving takes a booking to a free day at its site, and frees the old one. Booking, moving and freeing change no list, edit or acceptance.
- Only a free day can be removed, unless its whole site is.
- Taking off the done tasks, disabling an account and removing a site lose no booked or held day whose date didn't come with the request.

**The log**
- A logged dive is never removed, and only its note can change. The log's screen is sent every entry as it was saved.
- A new entry has its day's pair and plan, as the leader saw them, with the leader's ticks and note, and the site's name and depth.
- Logging uses up the pair's acceptances of their plan, and changes no list, edit or conversation.
- Taking the done tasks off a list removes the tasks that were offered, and no others.

**Conversations**
- A message is saved as it was written, and is never changed or removed, except with its site. It's refused exactly when the two aren't a pair at that site, or its author's count has reached 200.
- Only its pair can open a conversation, or be sent its words in a notice.
- While both have chosen the site, a message that's found to be unanswered has a notice, whatever has become of their plan.
- A site's screen is sent a link for exactly those conversations of the viewer's in which a message is counted, and whose two scientists have both chosen the site.

**Who may do what**
- Nobody accepts or withdraws for someone else, or changes another's list, or another pair's plan or conversation. Agreeing or logging a dive may end others' acceptances, as above, and a leader may remove a whole list, or a site and all that belongs to it.
- Only leaders change the sites and tasks, mark a task out of service or put it back, add, remove or book days, or write in the log. What a scientist does can at most free a day, or give it the plan that its pair has newly agreed.
- Nobody dismisses someone else's notice about a message, a booking or a logged dive.
- No account is given a name that counts as the same as another's.
- The plan screen is sent the caller's own plan.
- A pair's edits before they agree make no difference to anyone else's plan screen, or to any sheet.

Two things are proved only for any two or three moments: that undoing a change doesn't bring an acceptance back, and that an acceptance fixes a plan's tasks only while it counts. The step from there to every history is an argument in the comments of src/lapsing.stet, which the prover doesn't check.

## What's checked on every change
These aren't proved, but the server refuses any change that would break one. The proofs about essentials and undoing rely on the last two, which are also checked when a release first starts.

- Only a leader sets someone else's name.
- A new acceptance is of the current plan, and an edit keeps the essentials.
- An agreed dive ends everyone else's acceptance of its scientists, and nothing else marks one that way.
- A date has one day or one entry in the log, and nobody has two days booked or held at one site.
- A new agreement books its pair's held day with the new plan, and frees one that either had with someone else. No day is kept for someone who has left its site. Only a leader frees a day for any other reason.
- A task that's taken off a list is remembered, so that an unsaved change to it can come back.
- A site's lists, plans, conversations, notices and days are removed with it, apart from its logged dives.
- A conversation doesn't grow past 200 messages from each person, and 200 lines that record edits and answers. It loses one of the latter only once it has 200 newer ones.
- A list's site and tasks exist, and a task stays while someone wants it.
- No saved row has a revision that's still to come. A revision is the number by which the server tells that a row has changed since a plan was accepted.

## What's only tested
`stet test --thorough --scripts` tries the following on chosen and random cases, so a case that it didn't try could still be wrong.

- **The page** is only tested, both what it draws and that it sends what it showed. That includes stale screens, lost replies, unsaved marks that have to come back, and the example above.
- **Plans.** Tests cover the reason that's given for having no plan, the order of a suggestion, and whose optional tasks get its spare time. They check that a saved list has no task that wasn't marked, and that each edit does what was asked or is refused for the right reason. They also cover what the plan screen lists as left out or as changed, and the order of partners who save the same.
- **Agreeing.** Tests check that nothing else ends an acceptance, such as a message, a new goal, or a change to a site other than its time. They check that the board lists no dive twice, and whom it lists as unpaired. They also check that someone is told when their dive is off, and can take back an acceptance, after any two things that their partner or the leader does.
- **Tasks that are out of service.** Tests check that the mark is shown, and outlasts an edit of the task.
- **Days.** Finding a dive's day is only tested, as for booking, the board, the sheet, the plan and the list of waiting dives. So are the names on the schedule. Tests also check that the dates which come with a request are those that its question named, and that the request then goes through.
- **The log.** Tests cover the scientists' names and their counts of dives, and check that logging isn't refused without cause. They also cover who gets the offer to take tasks off, and that its tasks are the ones that were done.
- **Conversations.** Counting messages is only tested. So is finding the one that's unanswered, and therefore when its notice comes and goes. Tests also check that a pair is sent all of their conversation.
- **Accounts.** Tests cover who may make someone a leader, or invite or disable them. They check that an invitation's link works once, and never opens an account that has been used. They cover which spellings count as the same name, and check that a free name isn't refused. One runs the built server with the settings below for a ship that has no mail, on the loopback address.
- **Privacy.** Tests check that no reply shows an outsider a member's email address, or what a pair says or does before agreeing, even while a day is held for them. Each scene is played with two different secrets, and outsiders try every route but the few that the test's notes name. That doesn't cover mail, or how long a reply takes. Other tests check that each role is kept to its own routes, and that someone who has been disabled can use none that needs signing in.
- **Whole histories.** Random histories at two sites, with restarts, are compared with a plain model of who has accepted, edited and booked what. Others compare the notices of messages, and the links to conversations, with a model of who has written and dismissed what. People acting at once are tried in only a few orders.
- **Odd requests.** A short search looks for a request that breaks a rule or gets a 500. Its notes name the mutations that it never got to save anything.
- **Starting up.** Each start ends the rival acceptances of dives that an earlier release agreed, and an admin who is added then gets a free name. Those tests call the functions, and don't start a server.

## Putting it online
For a hosting service, run `stet release --verify --target x86_64-linux-gnu` and then `stet deploy docker`, which adds a Dockerfile and out/backup. Ship everything in out/, and give it these settings. `stet doc DEPLOY BACKUPS` has the rest.
- HOST=0.0.0.0 serves other machines, and PORT is 8080 by default. HOSTS lists the names that people call it by, separated by commas, such as dives.example.com. The server refuses any other, apart from an address or a local name such as localhost.
- STET_BEHIND_PROXY=https says that a proxy in front of it handles TLS. With no proxy, as on a local network, set it to `none`.
- DATA is the folder that it saves in, which has to be on a disk that lasts. After the first start, set DATA_THERE=1, so that it won't start empty if that disk is missing. Back it up with `out/backup --from FOLDER --to NEW_FOLDER`, and never with cp.
- ADMIN_EMAIL and ADMIN_PASSWORD add an admin. Choose a password of your own, and use an address that's yours, since its mail can reset the password. If no admin can sign in, a new address adds another.
- SMTP is the mail relay's HOST:PORT, and SMTP_LOGIN is user:password@HOST if it needs a login. MAIL_FROM is the sender's address, and SITE_URL is where links lead. SMTP=log is only for a trial on your own machine.

### On a ship that has no mail
Give it DATA and an admin as above, and these, with the server's own name in place of ship.lan. Leave SMTP unset.

    HOST=0.0.0.0 HOSTS=ship.lan STET_BEHIND_PROXY=none SITE_URL=http://ship.lan:8080

A leader then invites each person on the People screen, and is shown a link to hand over, with which they choose a password. It works once, within a week, and nobody can get one for an account that has been used. Their email address is only a name to sign in with. "Limits" says what to watch for.

## Finding your way around
The server is in src/, the page is in site/src/, and share/ has what both use. AGENTS.md says what to keep in mind when you change them.

- src/state.stet has the saved data, and src/access.stet says who may see what. src/rules/ has the rules for changing the data, in a file for each subject.
- A plan isn't saved. src/pairs.stet works it out from the lists, or says why there's none. It uses src/suggestion.stet to propose tasks, and src/planner.stet to fit them. src/agreement.stet says whether it's agreed.
- A day saves a copy of the plan that its pair last agreed, and src/bookings.stet works out whether it's booked or only held. Logging moves that copy to the log.
- src/lapsing.stet, src/privacy.stet and src/proofs/ have only proofs. Most other files in src/ export what the screens call.
- In site/src/, the files whose names end in `_screen` or `_screens` have the screens, and the others have the parts that those draw.
- The .tests files are the tests, and src/expedition.tests has their sample teams and helpers.

The page uses Stet's data table, sortable list, dialogs, saved drafts, toasts, tooltips and relative times. It leaves out the combobox, since each task has three answers and they should all be in view, and tabs and menus, since no screen has enough to hide. The agreed dives are cards and not a table, because each is a drawing, and so are the log's entries, because each has its own list of tasks.

These commands save screenshots of a lifelike team in tmp/screenshots:

    stet eval src/main.stet 'team_at_sea().1.client.open_tab("/").screenshot("home")'
    stet eval src/main.stet 'busy_schedule().0.leader.open_tab("/schedule").screenshot("schedule")'
