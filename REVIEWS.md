# Reviews

## 9 January 2027, at dd2c4c0
I found three bugs, all in what the page shows. I found no wrong plan, ranking, agreement, booking or log entry, and no loss of saved data.

### What I tried
- On the built server: about 28,000 random calls by six scientists and a leader, mostly four at a time, with six kills. There was no 500, and each restart gave the same replies. Before each kill, every plan had its essentials, fitted, had no task that was out of service and was the same from both sides, and the rankings were in order.
- A stranger's calls, a scientist's use of a leader's, and data saved by the release at 6f7f6c2, whose plans, four agreed dives and conversations all came through.
- 40 scientists at each of 15 sites, each wanting 60 of 120 tasks. The first screen's query took 0.1 seconds.
- On the page: a list changed in two places, in 32 ways. Logging through a reload, a changed plan and a broken task. A double click on Accept, a shared device, odd dates, numbers and names, far time zones, tablets and printing.

### Bugs, worst first
**1. All the unsaved marks on a list are lost if one of the changed tasks is taken off the saved list.**
- Input: Ann's saved list has Survey as essential, and Cores and Probe as optional. On the list screen she marks Cores and Rocks essential and Mussels optional, and clicks Dives without saving. On another device she takes Cores off, and saves. On the first, she presses Back.
- Right answer: Rocks and Mussels are still marked, and she's asked about Cores, as she is if she stays on the screen. NOTES.md says that unsaved changes stay until they're saved, canceled or discarded, and that changes from two devices are merged task by task, after asking.
- What it did: all three tasks show Skip. The form says "You typed this earlier, and it hasn't been saved", just as it does when the marks have come back. Save asks nothing, and her list is Survey and Probe, without the essentials that she marked.
- One device is enough. From the same list, she marks Survey optional, Rocks essential and Mussels optional, and types a goal. She goes to Sites, and presses "Take them off" for a logged dive on which Survey was done. Back on her list, the marks are gone, and only the goal is named as what "couldn't be put back".

**2. A message from someone who has an agreed dive is sent, but its reader has no way to it.**
- Input: Ann, Bo and Cy have chosen Rainbow. Cy writes "Dive with me?" to Ann, without accepting a plan. Ann and Bo agree. Under "If your plans change", Ann opens her plan with Cy, and sends "I can swap to you. Shall I?"
- Right answer: Cy can read it. Rule 12 says that both can read all of a conversation, and NOTES.md closes one only when someone has left the site. It also has people turn an offer down in a message, which is when this happens.
- What it did: Ann sees it as sent. Cy gets no notice, and none of Sites, Rainbow, Dives, Schedule and Log shows the message or links to the conversation. Rainbow says only "Diving with Bo". While that dive stands, he needs the plan's address, or a notice left by an acceptance of his.

**3. Two scientists with the same first name can get the same label on the board.** This one is small.
- Input: Alexandra Santos and Alexandra Silva agree a dive. Open Dives, 1,280 pixels wide.
- Right answer: the two lanes can be told apart. NOTES.md says that a plan then labels them by their whole names.
- What it did: both lanes read "Alexand…", and the board has no legend. The sheet's lanes are the same, but its legend and its tasks have the whole names.

### For the owner to decide
I saw each of these. They may be deliberate, but could hurt someone.

- **A dive that was made but isn't logged yet can be lost with no warning of that.** README.md gives the limit, and says that the Leave dialog and a held day's plans warn. These three don't:
  - "Take off and leave". Bo's dive on 3 March is logged, and he's booked with Cy on 4 March. He answers the notice about the first, which says only that he'll leave the site. One click frees 4 March.
  - Removing a site. Its dialog says "The dives that were made stay in the log", but a booked day that isn't logged goes, and its scientists get no notice. README.md's limit doesn't name this way.
  - Disabling an account. Its dialog says only that their dives will be off.
- **When one scientist leaves a site, the other can't read their conversation,** as NOTES.md says. But "Take off and leave" makes leaving the usual end of a dive, and neither it nor the Leave dialog says so. Rule 12 promises that both can read it for as long as the site stays.
- **A message is easy to miss.** Bo writes "Can we drop cores?", and Ann has a notice. He then removes Cores, and both her notice and the line on his card go, though she hasn't opened the plan. And once a dive is agreed, a partner's message, such as "I am ill, cannot dive", gives no notice at all. It shows only on the site's and the plan's screens.
- **An essential that's out of service ends a booked dive,** which is the open question in NOTES.md. It works as described there: the notice names the task, and the day is held.
- **Passing as a colleague doesn't need a look-alike letter.** Cy renamed himself "bo" followed by U+2800, a blank, and Ann's ranking then had two partners called "bo". Anyone may join, so a stranger could do that.
- **A leader's top bar is too wide for some tablets.** For Marisol Vega, at 780 pixels "Sign out" is almost wholly off the screen, and at 820 it's cut. The page scrolls sideways to it.
