# Notes

## Open questions
There are none.

## Rules that must always hold
1. A task that both scientists want takes its time only once.
2. No pair is suggested unless all of their essential tasks fit in the site's time on the bottom.
3. No plan takes longer than the time on the bottom.
4. Every plan has all of both scientists' essentials. Neither can remove the other's.
5. Partners are ranked by the minutes that shared tasks save, most first.
6. A dive is agreed only while both scientists have accepted the plan as it stands. After any change to its tasks, both have to accept again, even if the change is undone.
7. Nobody accepts for someone else, or accepts a plan that they haven't seen.
8. Nobody has two agreed dives at one site.
9. Only you can change your list of tasks. A leader can only take it away whole, by removing the site or disabling your account.
10. Only leaders change the sites and the standard tasks.
11. Only its two scientists can change a plan, or see it before it's agreed. Only they can read their conversation.
12. What you write to your partner stays for as long as the site does, and you can both read all of it.
13. Once your partner has agreed to dive at a site with someone else, you have no dive with them there until you accept again.
14. Nobody can take a name that another account has.

## Who may see and do what
| Who | Sees | Does |
|-|-|-|
| A visitor | The sign-in form | Joins, or signs in |
| A scientist | The sites, the standard tasks, who has chosen each site, how many want each task there, and the agreed dives. At a site that they've chosen, their plan with each other scientist, which shows that person's list | Keeps a list at each site. Changes, accepts and discusses their own plans |
| A leader | The same, and everyone's email address | The same. Lists the sites and tasks, and invites and disables scientists |
| An admin | What a leader does | What a leader does, and gives out roles |

## Other rules
- Anyone with an email address may join, and is then a scientist.
- Joining, inviting or renaming is refused if another account has that name, however it's spaced or capitalized, and the refusal suggests adding an initial. Invited and disabled accounts count. A newcomer is only told once they've entered their code, which then still works.
- Anyone can respace or recapitalize their own name, and an invitation can be sent again. Accounts that already share a name keep it.
- An admin who is added at start-up is called Admin, or if that's taken, Admin 2 and so on.
- A site has its own time on the bottom, from 30 minutes to 12 hours. A standard task takes the same time at every site, from 1 minute to 12 hours.
- A site is from 1 to 11,000 meters deep. The depth is only shown, and doesn't change the time.
- No two sites, and no two tasks, have the same name, however it's spaced or capitalized.
- A list needs at least one task, and is refused if its own essentials don't fit.
- Unsaved changes to a list stay on the device, for that account, until they're saved, canceled or discarded. Changes from two devices are merged task by task, after asking.
- The suggested plan has the essentials first. Then it has the shared optional tasks that save the most. What time is left goes to each scientist's own optional tasks, starting with whoever has had less time to themselves.
- A plan labels its scientists by first name, or by their whole names if those would be the same.
- A shared task that's left out of the plan saves nothing. A pair with nothing in common is suggested last, if their essentials fit.
- Partners who save the same are in order of name.
- Either scientist can add, remove or reorder optional tasks, and can move essentials. To drop an essential of your own, change your list.
- These count as a change to a plan: adding, removing or moving a task, a change to the tasks on either list, a leader's change to a task that's in it, and a new time on the bottom. A message, a new goal and a site's new name, depth or description don't.
- A dive stays agreed when its site gets a new name or depth, and nobody is told.
- A leader may change any standard task, even one that's essential to their own partner, since the partner still has to accept the result.
- An acceptance fixes a plan's tasks only while it counts. A plan that neither has edited, and for which neither's acceptance counts, is today's suggestion.
- A plan that has been edited keeps its tasks until either list changes, or either presses "Back to the suggestion", which is offered whenever the two differ. One that an earlier release saved as accepted counts as edited. Partners are ranked by the plan as it stands. When a leader's change makes it too long, optional tasks are left out until there's time for them again.
- A scientist can choose several sites, and agrees one dive at each. The app doesn't put dives on a calendar, or record that one has been made.
- An offer is turned down in a message. Its notice stays until it's withdrawn, the plan changes, or either agrees another dive.
- You can have accepted one plan at a site at a time. Accepting another takes back the first, unless it's agreed, in which case you have to withdraw first.
- A scientist is told when a plan that they accepted changes or falls through, and can drop it from that notice. If their partner agreed another dive and is free again, it asks them to accept again, and says that the plan has changed only if it has.
- A dive that was both agreed and called off under an earlier release, which kept no record of that, doesn't end anyone else's acceptance. One that still stands at the upgrade does.
- A plan with no tasks can't be accepted.
- Someone who has an agreed dive at a site isn't suggested to others there.
- Each person may write 200 messages in a conversation. A further one is refused, saying why, and stays in its field. Their partner can still write.
- A conversation keeps the latest 200 of the lines that record edits and answers, so it never stops an edit, an acceptance or a withdrawal.
- A conversation can be opened only while both have chosen the site.
- Disabling an account deletes that person's lists, and enabling it doesn't bring them back.
- A task can't be removed while it's on someone's list. Removing a site removes its lists, plans and conversations.
