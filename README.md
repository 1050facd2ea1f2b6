# Two Scientists, One Dive

A web app for a submersible team. The expedition leader lists the dive sites and the standard tasks. Each scientist chooses a site and marks tasks as essential or optional. The app ranks their partners by the minutes that shared tasks save, and shows each pair a plan to adjust, discuss and accept. Agreed dives go on a board for the whole team, each with a sheet to print.

    ADMIN_EMAIL=you@example.com ADMIN_PASSWORD=… stet run --watch

Open http://127.0.0.1:8081, sign in as that admin, and go to Setup, where you can load some example sites and tasks. Scientists create their own accounts, with a code that `stet run` prints in place of mailing it. The admin can do all that a leader does, and makes other people leaders on the People screen. Admins can demote or disable each other. It needs Node 22.15 or later.

NOTES.md has the rules, who may do what, and the questions that the brief left open.

## What's proved, and what's tested
`stet prove` shows these, for any saved data. It takes the store's own code on trust, and covers calls that return.

- Two scientists at a site have a plan exactly when their essentials fit, and nobody is suggested without one.
- A plan has all of both scientists' essentials, whatever either has edited. It has no task twice, and fits in the time on the bottom at the leader's durations.
- A plan's minutes saved are how much longer its tasks would take if each dived alone, and partners come in that order, most first.
- A dive counts as agreed only if each has a saved acceptance of the plan as it is now, and none of the rows that it's made from has a later revision. Every edit of a plan, and every change to a list's tasks, a standard task or a time on the bottom, gets a new revision.
- Nobody has two agreed dives at one site.
- No mutation lets anyone accept or withdraw for someone else, change another's list or another pair's plan, or write in another pair's conversation. A leader may remove a whole list, and a site's rows go with it. Only leaders change sites and tasks.

These are checked on every change, which is refused if it breaks one: an acceptance is of the current plan, an edit keeps the essentials, and a task stays while someone wants it.

The rest is only tested, by `stet test --thorough --scripts`.

- That both have to accept again even after a change is undone, and that nothing else cancels an acceptance. Random sequences of changes are compared with a plain model.
- That no other choice of tasks saves more than the suggestion, which is compared with trying them all, and that spare time is shared in turn.
- That everyone who fits and is free is suggested.
- That nobody else can learn what a pair says, or does before agreeing. The compiler also checks that only one function can read a conversation.
- Everything on the page, along with stale screens, lost replies, people acting at once and restarts.

## Finding your way around
- src/state.stet has the saved data, src/rules.stet the rules for changing it, and src/access.stet who may see what.
- A plan isn't saved. src/pairs.stet works it out from the lists, with src/suggestion.stet to propose tasks and src/planner.stet to fit them. src/agreement.stet says whether it's agreed.
- Most other files in src/ export what the screens in site/src/ call. share/ has what both sides use.
- The .tests files are the tests, and src/expedition.tests has their sample teams. After changing a saved type, run `stet accept`.

The page uses Stet's data table, sortable list, dialogs, toasts, tooltips and relative times. It leaves out the combobox, since each task has three answers and they should all be in view, and tabs and menus, since no screen has enough to hide. The agreed dives are cards and not a table, because each is a drawing.

To take a screenshot with a realistic team:

    stet eval src/main.stet 'team_at_sea()[0].client.open_tab("/").screenshot("home")'

## Putting it online
Stet's pages are experimental, and `stet doc KNOWN.pages` lists their known bugs.

For a hosting service, run `stet release --verify --target x86_64-linux-gnu` and then `stet deploy docker`, which adds a Dockerfile and out/backup. Ship everything in out/, and give it these settings. `stet doc DEPLOY BACKUPS` has the rest.
- HOST=0.0.0.0 serves other machines, and PORT is 8080 by default. HOSTS lists the names that people call it by, separated by commas, such as notes.example.com or a router's nas.lan or nas.fritz.box. The server refuses any other, apart from an address or a local name such as localhost.
- STET_BEHIND_PROXY=https says that a proxy in front of it handles TLS. With no proxy, as on a local network, set it to `none`. Passwords and cookies then travel unencrypted.
- DATA is the folder that it saves in, which has to be on a disk that lasts. After the first start, set DATA_THERE=1, so that it won't start empty if that disk is missing. Back it up with `out/backup --from FOLDER --to NEW_FOLDER`, and never with cp.
- ADMIN_EMAIL and ADMIN_PASSWORD add an admin. Use an address that's yours, since its mail can reset the password. If no admin can sign in, a new address adds another.
- SMTP is the mail relay's HOST:PORT, and SMTP_LOGIN is user:password@HOST if it needs a login. MAIL_FROM is the sender's address, and SITE_URL is where a mail's links lead. Nobody can join without mail, so on a ship that has none, set SMTP=log and pass on the codes and links that the server prints.
