# Notes

## Open questions
None.

## Rules that must always hold
1. A task that both scientists want takes its time only once.
2. No pair is suggested unless all of their essential tasks fit in the site's time on the bottom.
3. No plan takes longer than the time on the bottom.
4. Every plan has all of both scientists' essentials. Neither can remove the other's.
5. Partners are ranked by the minutes that shared tasks save, most first.
6. A dive is agreed only while both scientists have accepted the plan as it stands. After any change to its tasks, both have to accept again, even if the change is undone.
7. Nobody accepts for someone else, or accepts a plan that they haven't seen.
8. Nobody has two agreed dives at one site.
9. Only you can change your list of tasks. A leader can only take it away whole, by removing the site or disabling your account.
10. Only leaders change the sites and the standard tasks.
11. Only its two scientists can change a plan, or see it before it's agreed. Only they see their conversation, or a notice about it.
12. What you write to your partner stays for as long as the site does, and you can both read all of it.
13. Once your partner has agreed to dive at a site with someone else, you have no dive with them there until you accept again.
14. Nobody can take a name that another account has.
15. A logged dive never disappears or changes, apart from its note and its scientists' names, whatever happens to its site, tasks or people.
16. A date has at most one dive, at that day's site. A dive has at most one day.
17. A day only ever has a plan that both of its scientists accepted, and shows as booked only while they still do.
18. Only a leader marks a task out of service, or puts it back. Doing either changes nobody's list, and no logged dive.
19. A leader can't get into an account that someone else uses.
20. While both have chosen the site, each scientist is told of the other's messages, and can get to all of them.

## Who may see and do what
| Who | Sees | Does |
|-|-|-|
| A visitor | The sign-in form, and whether the server has mail | Joins, or signs in |
| A scientist | The sites, the standard tasks, who has chosen each site, how many want each task there, the agreed dives, the schedule, the log and how many dives each scientist has made. At a site that they've chosen, their plan with each other scientist, which shows that person's list | Keeps a list at each site. Changes, accepts and discusses their own plans |
| A leader | The same, and everyone's email address | The same. Lists the sites and tasks, marks tasks out of service, changes the schedule, logs dives, and invites and disables scientists |
| An admin | What a leader does | What a leader does, and gives out roles |

## Other rules
- If the server has mail, anyone with an email address may join, and is then a scientist.
- A leader is shown an invitation's link only if the server can't send mail, and only once. Inviting that person again ends the link and gives another, until they've chosen a password. The link leads to SITE_URL, and inviting is refused if that isn't set.
- Joining, inviting or renaming is refused if another account has that name, however it's spaced or capitalized, and the refusal suggests adding an initial. Invited and disabled accounts count. A newcomer is only told once they've entered their code, which then still works.
- Anyone can respace or recapitalize their own name, and an invitation can be sent again. Accounts that already share a name keep it.
- An admin who is added at start-up is called Admin, or if that's taken, Admin 2 and so on.
- A site has its own time on the bottom, from 30 minutes to 12 hours. A standard task takes the same time at every site, from 1 minute to 12 hours.
- A site is from 1 to 11,000 meters deep. The depth is only shown, and doesn't change the time.
- No two sites, and no two tasks, have the same name, however it's spaced or capitalized.
- A list needs at least one task, and is refused if its own essentials don't fit.
- Unsaved changes to a list stay on the device, for that account, until they're saved, canceled or discarded, whatever happens to the saved list meanwhile. The two are merged task by task. Saving first asks about each task that was changed differently in both, and names it if it had been on the list before.
- The suggested plan has the essentials first. Then it has the shared optional tasks that save the most. What time is left goes to each scientist's own optional tasks, starting with whoever has had less time to themselves.
- A plan labels its scientists by first name, or by their whole names if those would be the same.
- A shared task that's left out of the plan saves nothing. A pair with nothing in common is suggested last, if their essentials fit.
- Partners who save the same are in order of name.
- Either scientist can add, remove or reorder optional tasks, and can move essentials. To drop an essential of your own, change your list.
- These count as a change to a plan: adding, removing or moving a task, a change to the tasks on either list, a leader's change to a task that's in it, such as marking it out of service, and a new time on the bottom. A message, a new goal and a site's new name, depth or description don't.
- A dive stays agreed when its site gets a new name or depth, and nobody is told.
- A leader may change any standard task, even one that's essential to their own partner, since the partner still has to accept the result.
- An acceptance fixes a plan's tasks only while it counts. A plan that neither has edited, and for which neither's acceptance counts, is today's suggestion.
- A plan that has been edited keeps its tasks until either list changes, or either presses "Back to the suggestion", which is offered whenever the two differ. One that an earlier release saved as accepted counts as edited. Partners are ranked by the plan as it stands. When a leader's change makes it too long, optional tasks are left out until there's time for them again.
- A scientist can choose several sites, and has one agreed dive at a time at each.
- An offer is turned down in a message. Its notice stays until it's withdrawn, the plan changes, or either agrees another dive.
- You can have accepted one plan at a site at a time. Accepting another takes back the first, unless it's agreed, in which case you have to withdraw first.
- A scientist is told when a plan that they accepted changes or falls through, and can drop it from that notice. If their partner agreed another dive and is free again, it asks them to accept again, and says that the plan has changed only if it has.
- A dive that was both agreed and called off under an earlier release, which kept no record of that, doesn't end anyone else's acceptance. One that still stands at the upgrade does.
- A plan with no tasks can't be accepted.
- Someone who has an agreed dive at a site isn't suggested to others there.
- Each person may write 200 messages in a conversation. A further one is refused, saying why, and stays in its field. Their partner can still write.
- A conversation keeps the latest 200 of the lines that record edits and answers, so it never stops an edit, an acceptance or a withdrawal.
- A conversation can be opened only while both have chosen the site. The site's screen then links to it, if it has a message.
- A conversation that can be opened gives its reader one notice, with the partner's latest message, beside any others. It stays until the reader dismisses it or writes back, whatever either does to a plan. Reading it isn't enough. The partner's card shows the message for just as long.
- That notice is hidden while either has left the site, and is back when they are. After an upgrade, each message that's still the last in its conversation has one.
- Disabling an account deletes that person's lists, and enabling it doesn't bring them back.
- A task can't be removed while it's on someone's list. Removing a site removes its lists, plans, conversations, notices and days, except the days that were made.

### Tasks that are out of service
- In Setup, a leader marks a standard task out of service, at every site, or puts it back. Saved and new tasks start in service, and editing one doesn't change that mark.
- No plan has such a task, so it saves nothing. A suggestion gives its time to other tasks. An edited plan goes without it, and has it again once it's back, unless the pair has edited the plan since or an acceptance counts.
- The plan screen lists it among the tasks left out, marked "Out of service". Adding it is refused, saying why.
- It stays on people's lists, with that mark, and can still be chosen. As an essential, it still counts toward the time that a list has to fit in.
- A scientist to whom it's essential has no plan at that site until it's back, or is no longer essential. So they aren't suggested to anyone, a dive that they had agreed is off, and its day is held. The site's screen, the plan screen and the notice to anyone who had accepted all name the task.
- A plan that loses the task has to be accepted again, even once the task is back. Other agreed dives stay agreed, and putting it back disturbs none.
- A held day still shows the plan that was last agreed, with the task, and can be logged with it.

### Days and bookings
- A dive day is a date and a site, and is free, booked, held or made. No two have the same date, even once a made day's site is gone. Past dates are allowed, and nothing depends on today's date. Only a free day can be removed.
- The schedule is in date order, and can be printed. Below it are the agreed dives that have no day, which after an upgrade is all of them.
- A leader books a waiting dive on a free day at its site. They can move a booking, held or not, to another such day, or free its day. None of that changes the plan or its acceptances. Moving or freeing is refused if the day's pair or plan has changed since they saw it.
- The board, the sheet and the pair's plan show the date.
- If a booked dive stops being agreed, its day is held for the pair and marked "No longer agreed". It shows the plan that they last agreed, and nothing that they've done since. When they agree again, it's booked again, with the new plan.
- While a scientist has a day held at a site, each of their plans there warns that agreeing frees that day, or with the same partner replaces its plan, so a dive that was made should be logged first. It doesn't stop them, and a partner who has no day isn't warned.
- A day becomes free when either scientist agrees a dive there with someone else, leaves the site or is disabled. Undoing that doesn't bring the booking back.
- "Take off and leave", disabling an account and removing a site first name each booked or held day that they would free or remove, and say that a dive that was made should be logged first. Backing out changes nothing. If another day has joined those since the question, the change is refused, and the next press names it.
- Both scientists get a notice when their dive is booked or moved, or its day becomes free for any reason. It stays until they dismiss it, or a later one about that pair's booking there takes its place.

### The log
- A leader logs a booked or held day as made, with the plan that the day shows. They tick the tasks that were done, which may be none, and may add a note of up to 500 characters. It's refused if the day's pair or plan has changed since they saw it, or if it's already logged.
- Logging first asks, giving the date, the pair, and which tasks were and weren't done. Backing out keeps the ticks and the note. Enter on a tick does nothing.
- An entry keeps the date, the site's name and depth as they were when it was logged, and the plan's time on the bottom and tasks. Each task has its name, its minutes, how each scientist had marked it, and whether it was done. Scientists are shown by their present names. A leader can correct the note, and nothing else.
- The log has the latest date first. It counts the dives of everyone who has made one or has chosen a site.
- Logging uses up the pair's acceptances of their plan there, even of a newer plan than a held day shows, and doesn't tell them that it fell through. An acceptance of a plan with someone else stays. Both can then agree another dive at the site.
- Logging changes no list, edit or message. Each scientist whose list there has a done task gets a notice that offers to take the done tasks off, or to keep them. It goes once they've answered, or their list has none of those tasks.
- Taking them off is their own change to their list. If nothing remains, they leave the site, and the notice warns of that. It isn't refused when the essentials that remain are too long.
