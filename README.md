# Two Scientists, One Dive

A web app for a submersible team. The expedition leader lists the dive sites and the standard tasks. Each scientist chooses a site and marks tasks as essential or optional. The app ranks their partners by the minutes that shared tasks save, and shows each pair a plan to adjust, discuss and accept. Agreed dives go on a board for the whole team, each with a sheet to print. The leader books them on dive days, in a schedule that can be printed too, and logs each once it's made. When equipment breaks, the leader marks its task out of service, and plans leave it out until it's put back.

    ADMIN_EMAIL=you@example.com ADMIN_PASSWORD=… stet run --watch

Open http://127.0.0.1:8081, sign in as that admin, and go to Setup, where you can load some example sites and tasks. Scientists create their own accounts, with a code that `stet run` prints in place of mailing it. The admin can do all that a leader does, and makes other people leaders on the People screen. Admins can demote or disable each other. It needs Node 22.15 or later.

Nobody can take another account's name, whatever its spacing or capitals. Look-alike letters aren't caught, so "Bo" with a Cyrillic "о" counts as a different name.

The app can't know that a dive was made until it's logged, so **log each dive promptly**. If one of its scientists first leaves the site, is disabled or agrees another dive there, its day is freed or gets the new plan, and the dive can't be logged as it was made. The Leave dialog warns of that, and so do the plans of anyone who has a day held.

NOTES.md has the rules, and who may do what.

## What's proved, and what's tested
### Proved
`stet prove` shows these of the server. It takes the store's own code on trust, and covers calls that return. Each stops at what an export returns, so what the page draws from that is only tested.

**Plans**
- Two scientists at a site have a plan exactly when their essentials fit, and none of those is out of service.
- A list that's saved has each task as it was marked. That it has no others is only tested.
- A plan has all of both scientists' essentials, whatever either has edited. It has no task twice and none that's out of service, and fits in the time on the bottom at the leader's durations.
- Among the tasks that are in service, no other choice that has the essentials and fits would save more than the suggested plan, which leaves out none that there's time for. How it orders the tasks, and whose optional tasks get the spare time, is only tested.
- A plan that neither has edited, and for which neither's acceptance counts, is that suggestion. Accepting isn't an edit, and going back to the suggestion makes a plan unedited.
- Once a pair has edited a plan, and while no acceptance counts, it has the tasks that they picked, in order, apart from any that are out of service or that there's no time for. That each edit picks what was asked for is only tested.

**Tasks that are out of service**
- Marking a task or putting it back sets its mark, and changes no other task, list, edit, day or logged dive. It's refused to a leader only if the task is gone.
- Marking it ends exactly the acceptances of plans that had it. Putting it back ends none, and leaves each accepted plan as it is.
- Showing the mark, keeping it when the task is edited, refusing to add the task to a plan, and the reasons given for having no plan are only tested.

**Partners**
- A scientist's ranking has everyone at the site who has a plan with them and no agreed dive there with another. It has each once, with that plan, and nobody else.
- A plan's minutes saved are how much longer its tasks would take if each dived alone, and partners come in that order, most first. The order of a tie is only tested.

**Agreeing**
- A dive is agreed exactly when each has a saved acceptance of the plan as it is now, given at its latest revision and since their partner last agreed another dive there. The answers that the plan screen and the ranking are sent go by the same test. Both acceptances are of the same tasks, in the same order.
- An acceptance never counts again once the plan has been any different, or its time on the bottom, the tasks on either list or a task that's in it has, even if that's undone. That covers leaving and coming back, and being disabled. That nothing but these, withdrawing, logging the dive and a partner's other dive cancels an acceptance is only tested.
- When a dive is agreed, everyone else's acceptance of a plan there with either of its scientists stops counting, until its owner accepts again. No other acceptance is ended that way.
- Only a request to `answers.accept` saves an acceptance, and it's of the plan that the caller sent as the one they saw. It's refused exactly when that isn't their plan with that partner, or it's empty, or either has agreed another dive there. That the page sends the plan that it shows is only tested.
- Withdrawing is never refused, and takes back that acceptance and no other. Leaving a site or being disabled removes the list, and so the dive.
- The board has every agreed dive and no other, and there's a sheet exactly for those. Each has the plan that was accepted. That no dive is listed twice, and who is listed as unpaired, is only tested.
- Nobody has two agreed dives at one site.

**Days**
- A day is only ever given a plan that both of its scientists have accepted at that site, or one that's moved there unchanged from another of the site's days.
- The schedule has every day in date order, with its saved site, pair and plan. A day shows as booked exactly while both accept the plan that it shows. The names on it, the list of waiting dives, and the date on the board, the sheet and the plan are only tested.
- The plan screen is sent a held date exactly when the caller has a day at that site that's no longer agreed. The warning that it draws from that is only tested.
- Booking is refused exactly when the day isn't free at that site, or the dive isn't agreed or is found to have a day. Moving takes a booking to a free day at its site, and frees the old one. Booking, moving and freeing change no list, edit or acceptance. Only a free day can be removed on its own.

**The log**
- No mutation removes a logged dive, or changes anything in it but its note. The log shows every entry as it was saved. The scientists' names and their counts of dives are only tested.
- A new entry has the pair and the plan that its day had, which are those that the leader sent as the ones they saw. It has their ticks and note, and the site's name and depth. That the page sends what it shows, and that logging isn't refused without cause, is only tested.
- Logging leaves neither scientist with an acceptance of a plan there with the other, and changes no list, edit or conversation.
- Taking the done tasks off removes the offer's tasks from the caller's list, and no others. That the offer has the tasks that were done, and who gets one, is only tested.

**Who may do what**
- No mutation lets anyone accept or withdraw for someone else, change another's list, edit another pair's plan, change another pair's conversation, or rewrite a line. Agreeing a dive may end someone else's acceptance, logging one uses up its pair's, a leader may remove a whole list, and a site's rows go with it. Only leaders change sites and tasks, which includes marking a task out of service and putting it back.
- Only leaders add, remove or book days, or write in the log. Anyone else's change can at most free a day or renew its pair's plan. Nobody dismisses someone else's notice about a booking or a dive.
- No change gives an account a name that another has. Deciding which spellings are the same name, and that a free one is never refused, is only tested.
- A message is saved as it was written, and no mutation removes one, except with its site. It's refused exactly when the two aren't a pair at that site, or its author has 200 counted in that conversation. That the count is of their own messages, and that the pair is shown them all, is only tested.
- A conversation is only ever opened for a caller who is one of its pair.
- The plan that the plan screen is sent is the caller's own. The rest of that reply, such as what's left out and what has changed, is only tested. A pair's edits before they agree make no difference to anyone else's plan screen or to any sheet, refusals included. The same is only tested of the other replies.

src/lapsing.stet has the proofs about undoing, and about how long an acceptance fixes a plan's tasks, each for any two or three moments. That they fit every history rests on what src/rules.stet proves of each single change, and on the claims of `answers.accept`. Joining those is an argument in that file's comments. Rows that an upgrade converts, or that another release saved, aren't covered.

### Checked on every change
A change that breaks one of these is refused. The proofs above about essentials and undoing rely on the last two, which are also checked when a release first starts.

- Only a leader sets someone else's name.
- A new acceptance is of the current plan, and an edit keeps the essentials.
- An agreed dive ends everyone else's acceptance of its scientists, and nothing else marks one that way.
- A date has one day or one entry in the log, and nobody has two days booked or held at one site.
- A new agreement books its pair's held day with the new plan, and frees one that either had with someone else. No day is kept for someone who has left its site. Only a leader frees a day for any other reason.
- A site's rows are removed with it, apart from its logged dives.
- A conversation doesn't grow past 200 messages from each person, and 200 lines that record edits and answers. It loses one of the latter only once it has 200 newer ones.
- A list's site and tasks exist, and a task stays while someone wants it.
- No row has a revision that's still to come.

### Only tested
`stet test --thorough --scripts` covers what's called tested above, and these.

- Random histories at two sites are compared with a plain model of who has accepted, edited and booked what. People edit, start over, leave, are disabled and undo things, the leader marks tasks out of service and puts them back, and books, moves, frees and logs days, and the server restarts.
- That no reply shows an outsider a member's email address, or what a pair says or does before agreeing, even while a day is held for them. Each scene is played with two different secrets, and outsiders try every route but the few that its notes name. That doesn't cover mail, or how long a reply takes.
- That each role is kept to its own routes, and that someone who has been disabled can use none that needs signing in.
- That no generated request breaks a rule or gets a 500. That's a short search, and its notes name the mutations that it never got to save anything.
- That each start ends the rival acceptances of dives that an earlier release agreed, and that an admin who is added then gets a free name. Those tests call the functions, and don't start a server.
- That someone is told when their dive is off, and can take back an acceptance, after any two things that their partner or the leader does.
- Everything on the page, along with the notices, stale screens, lost replies and restarts. People acting at once are tried in only a few orders.

## Finding your way around
- src/state.stet has the saved data, src/rules.stet the rules for changing it, and src/access.stet who may see what.
- A plan isn't saved. src/pairs.stet works it out from the lists, with src/suggestion.stet to propose tasks and src/planner.stet to fit them. src/agreement.stet says whether it's agreed.
- A day saves a copy of the plan that its pair last agreed, and src/bookings.stet works out whether it's booked or only held. Logging moves that copy to the log.
- src/lapsing.stet, src/privacy.stet and src/proofs/ have only proofs.
- Most other files in src/ export what the screens in site/src/ call. share/ has what both sides use.
- The .tests files are the tests, and src/expedition.tests has their sample teams. After changing a saved type, run `stet accept`.

The page uses Stet's data table, sortable list, dialogs, saved drafts, toasts, tooltips and relative times. It leaves out the combobox, since each task has three answers and they should all be in view, and tabs and menus, since no screen has enough to hide. The agreed dives are cards and not a table, because each is a drawing, and so are the log's entries, because each has its own list of tasks.

To take a screenshot with a realistic team:

    stet eval src/main.stet 'team_at_sea()[0].client.open_tab("/").screenshot("home")'
    stet eval src/main.stet 'busy_schedule().0.leader.open_tab("/schedule").screenshot("schedule")'

## Putting it online
Stet's pages are experimental, and `stet doc KNOWN.pages` lists their known bugs.

For a hosting service, run `stet release --verify --target x86_64-linux-gnu` and then `stet deploy docker`, which adds a Dockerfile and out/backup. Ship everything in out/, and give it these settings. `stet doc DEPLOY BACKUPS` has the rest.
- HOST=0.0.0.0 serves other machines, and PORT is 8080 by default. HOSTS lists the names that people call it by, separated by commas, such as notes.example.com or a router's nas.lan or nas.fritz.box. The server refuses any other, apart from an address or a local name such as localhost.
- STET_BEHIND_PROXY=https says that a proxy in front of it handles TLS. With no proxy, as on a local network, set it to `none`. Passwords and cookies then travel unencrypted.
- DATA is the folder that it saves in, which has to be on a disk that lasts. After the first start, set DATA_THERE=1, so that it won't start empty if that disk is missing. Back it up with `out/backup --from FOLDER --to NEW_FOLDER`, and never with cp.
- The data is also held in memory. A conversation takes up to about 2 MB, and each pair at each site can have one. There's no other quota for an account.
- ADMIN_EMAIL and ADMIN_PASSWORD add an admin. Use an address that's yours, since its mail can reset the password. If no admin can sign in, a new address adds another.
- SMTP is the mail relay's HOST:PORT, and SMTP_LOGIN is user:password@HOST if it needs a login. MAIL_FROM is the sender's address, and SITE_URL is where a mail's links lead. Nobody can join without mail, so on a ship that has none, set SMTP=log and pass on the codes and links that the server prints.
