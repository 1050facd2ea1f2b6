# Notes

## Open questions
None.

## Rules that must always hold
1. A task that both scientists want takes its time only once, and partners are ranked by the minutes that this saves, most first.
2. No plan takes longer than the site's time on the bottom, so no pair is suggested unless all of their essentials fit in it.
3. Every plan has all of both scientists' essentials. Neither can remove the other's.
4. A dive is agreed only while both scientists have accepted the plan as it stands. After any change to its tasks, both have to accept again, even if the change is undone.
5. Nobody accepts for someone else, or accepts a plan that they haven't seen.
6. Nobody has two agreed dives at one site. Once your partner has agreed to dive there with someone else, you have no dive with them there until you accept again.
7. Only you can change your list of tasks. A leader can only take it away whole, by removing the site or disabling your account.
8. Only leaders change the sites and the standard tasks, or mark a task out of service or put it back. Marking it or putting it back changes nobody's list.
9. Only its two scientists can change a plan, or see it before it's agreed. Only they see their conversation, or a notice about it.
10. A message is kept for as long as its site is. While both have chosen the site, each scientist is told of the other's messages, and can read all that either has written. While either has left the site, their conversation is closed and gives no notice.
11. A date has at most one dive, at that day's site. A dive has at most one day.
12. A day only ever has a plan that both of its scientists accepted, and shows as booked only while they still do.
13. A logged dive never disappears or changes, apart from its note and its scientists' names, whatever happens to its site, tasks or people.
14. Nobody can take a name that another account has.
15. A leader can't get into an account that someone else uses.

## Other rules
These are the ones that neither SPEC.md nor README.md gives.

### Who may see and do what
| Who | Sees | Does |
|-|-|-|
| A visitor | The sign-in form, and whether the server has mail | Joins, or signs in |
| A scientist | The sites, the standard tasks, who has chosen each site, how many want each task there, the agreed dives, the schedule, the log and how many dives each scientist has made. At a site that they've chosen, their plan with each other scientist, which shows that person's list | Keeps a list at any number of sites. Changes, accepts and discusses their own plans |
| A leader | The same, and everyone's email address | The same. Changes any site or standard task, changes the schedule, logs dives, and invites and disables scientists |
| An admin | What a leader does | What a leader does, and gives out roles |

### Accounts
- An invitation can be sent again until its owner has chosen a password, which ends the earlier link. Disabling or deleting the account ends it too.
- Where a leader is shown the link, it's shown only once, and inviting is refused if SITE_URL isn't set.
- A name is taken even if its account is only invited or is disabled, and the refusal suggests adding an initial. A newcomer is only told once they've entered their code, which then still works.
- Anyone can respace or recapitalize their own name, even one that an earlier release let another account have too.
- An admin who is added at start-up is called Admin, or if that's taken, Admin 2 and so on.
- Disabling an account deletes that person's lists, and enabling it doesn't bring them back.

### Sites, tasks and lists
- A site has its own time on the bottom, from 30 minutes to 12 hours, and a depth from 1 to 11,000 meters, which is only shown. A standard task takes the same time at every site, from 1 minute to 12 hours.
- No two sites, and no two tasks, have the same name, however it's spaced or capitalized.
- A list needs at least one task, and is refused if its own essentials don't fit.
- Unsaved changes to a list stay on the device, for that account, until they're saved, canceled or discarded. They're merged with the saved list task by task. Saving first asks about each task that was changed differently in both, and names it if it had been on the list before.

### Plans
- The suggested plan has the essentials first, and then the shared optional tasks that save the most. What time is left goes to each scientist's own optional tasks, starting with whoever has had less time to themselves.
- Partners who save the same are in order of name, and one who saves nothing is still suggested.
- A plan labels its scientists by first name, or by their whole names if those would be the same.
- Either scientist can add, remove or reorder optional tasks, and can move essentials. To drop an essential of your own, change your list.
- "Back to the suggestion" is shown whenever the plan differs from the suggestion.
- A scientist is told when their partner has accepted, until that's withdrawn, the plan changes, or either agrees another dive.
- A scientist is told when a plan that they accepted changes or falls through, and can drop it from that notice. If their partner agreed another dive and is free again, it asks them to accept again, and says that the plan has changed only if it has.

### Tasks that are out of service
- A task is out of service at every site at once. The plan screen lists it among the tasks left out, marked "Out of service". Adding it is refused, saying why.
- It stays on people's lists, with that mark, and can still be chosen. As an essential, it still counts toward the time that a list has to fit in.
- An edited plan has it again once it's back, unless the pair has edited the plan since or an acceptance counts.
- If it leaves a pair with no plan, the site's screen, the plan screen and the notice to anyone who had accepted all name it. That's the reason given even if their essentials are also too long.

### Conversations
- A message that's over its author's 200 is refused, saying why, and stays in its field.
- A conversation gives its reader one notice, with the partner's latest message, beside any others. It stays until the reader dismisses it or writes back, and reading it isn't enough. The partner's card shows the message for just as long.

### Days and bookings
- A dive day is a date and a site, and is free, booked, held or made. Past dates are allowed, and nothing depends on today's date.
- The agreed dives that have no day are listed below the schedule. The board, the sheet and the pair's plan show the date of one that has.
- If a booked dive stops being agreed, its day is held for the pair and marked "No longer agreed". It shows the plan that they last agreed, and can be moved, freed or logged with that plan.
- Moving, freeing or logging is refused if the day's pair or plan has changed since the leader saw it.
- When a scientist's leaving, being disabled or agreeing another dive has freed a day, undoing that doesn't bring the booking back.
- Only the scientist who has a day held is warned of it on their plans, and the warning doesn't stop them.
- "Take off and leave", disabling an account and removing a site each name the days that they would lose. If another day has joined those since the question, the change is refused, and the next press names it.
- Both scientists get a notice when their dive is booked or moved, or its day becomes free for any reason. It stays until they dismiss it, or a later one about that pair's booking there takes its place.

### The log
- The leader ticks the tasks that were done, which may be none, and may add a note of up to 500 characters.
- Logging first asks, giving the date, the pair, and which tasks were and weren't done. Backing out keeps the ticks and the note. Enter on a tick does nothing.
- The log has the latest date first. Each task has its name, its minutes, how each scientist had marked it, and whether it was done. The log counts the dives of everyone who has made one or has chosen a site.
- Logging uses up the pair's acceptances even of a newer plan than a held day shows, and doesn't tell them that it fell through. An acceptance of a plan with someone else stays.
- Each scientist whose list at that site has a done task gets an offer to take the done tasks off, or to keep them. It goes once they've answered, or their list has none of those tasks.
- Taking them off is their own change to their list. If nothing remains, they leave the site, and the offer warns of that. It isn't refused when the essentials that remain are too long.
