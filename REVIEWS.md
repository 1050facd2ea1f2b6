# Reviews

## 9 January 2027, at dd2c4c0
I found three bugs, all in what the page shows. I found no wrong plan, ranking, agreement, booking or log entry, and no loss of saved data.

### What I tried
- On the built server: about 28,000 random calls by six scientists and a leader, mostly four at a time, with six kills. There was no 500, and each restart gave the same replies. Before each kill, every plan had its essentials, fitted, had no task that was out of service and was the same from both sides, and the rankings were in order.
- A stranger's calls, a scientist's use of a leader's, and data saved by the release at 6f7f6c2, whose plans, four agreed dives and conversations all came through.
- 40 scientists at each of 15 sites, each wanting 60 of 120 tasks. The first screen's query took 0.1 seconds.
- On the page: a list changed in two places, in 32 ways. Logging through a reload, a changed plan and a broken task. A double click on Accept, a shared device, odd dates, numbers and names, far time zones, tablets and printing.

### Bugs, worst first
**1. All the unsaved marks on a list are lost if one of the changed tasks is taken off the saved list.**
- Input: Ann's saved list has Survey as essential, and Cores and Probe as optional. On the list screen she marks Cores and Rocks essential and Mussels optional, and clicks Dives without saving. On another device she takes Cores off, and saves. On the first, she presses Back.
- Right answer: Rocks and Mussels are still marked, and she's asked about Cores, as she is if she stays on the screen. NOTES.md says that unsaved changes stay until they're saved, canceled or discarded, and that changes from two devices are merged task by task, after asking.
- What it did: all three tasks show Skip. The form says "You typed this earlier, and it hasn't been saved", just as it does when the marks have come back. Save asks nothing, and her list is Survey and Probe, without the essentials that she marked.
- One device is enough. From the same list, she marks Survey optional, Rocks essential and Mussels optional, and types a goal. She goes to Sites, and presses "Take them off" for a logged dive on which Survey was done. Back on her list, the marks are gone, and only the goal is named as what "couldn't be put back".

**2. A message from someone who has an agreed dive is sent, but its reader has no way to it.**
- Input: Ann, Bo and Cy have chosen Rainbow. Cy writes "Dive with me?" to Ann, without accepting a plan. Ann and Bo agree. Under "If your plans change", Ann opens her plan with Cy, and sends "I can swap to you. Shall I?"
- Right answer: Cy can read it. Rule 12 says that both can read all of a conversation, and NOTES.md closes one only when someone has left the site. It also has people turn an offer down in a message, which is when this happens.
- What it did: Ann sees it as sent. Cy gets no notice, and none of Sites, Rainbow, Dives, Schedule and Log shows the message or links to the conversation. Rainbow says only "Diving with Bo". While that dive stands, he needs the plan's address, or a notice left by an acceptance of his.

**3. Two scientists with the same first name can get the same label on the board.** This one is small.
- Input: Alexandra Santos and Alexandra Silva agree a dive. Open Dives, 1,280 pixels wide.
- Right answer: the two lanes can be told apart. NOTES.md says that a plan then labels them by their whole names.
- What it did: both lanes read "Alexand…", and the board has no legend. The sheet's lanes are the same, but its legend and its tasks have the whole names.

### For the owner to decide
I saw each of these. They may be deliberate, but could hurt someone.

- **A dive that was made but isn't logged yet can be lost with no warning of that.** README.md gives the limit, and says that the Leave dialog and a held day's plans warn. These three don't:
  - "Take off and leave". Bo's dive on 3 March is logged, and he's booked with Cy on 4 March. He answers the notice about the first, which says only that he'll leave the site. One click frees 4 March.
  - Removing a site. Its dialog says "The dives that were made stay in the log", but a booked day that isn't logged goes, and its scientists get no notice. README.md's limit doesn't name this way.
  - Disabling an account. Its dialog says only that their dives will be off.
- **When one scientist leaves a site, the other can't read their conversation,** as NOTES.md says. But "Take off and leave" makes leaving the usual end of a dive, and neither it nor the Leave dialog says so. Rule 12 promises that both can read it for as long as the site stays.
- **A message is easy to miss.** Bo writes "Can we drop cores?", and Ann has a notice. He then removes Cores, and both her notice and the line on his card go, though she hasn't opened the plan. And once a dive is agreed, a partner's message, such as "I am ill, cannot dive", gives no notice at all. It shows only on the site's and the plan's screens.
- **An essential that's out of service ends a booked dive,** which is the open question in NOTES.md. It works as described there: the notice names the task, and the day is held.
- **Passing as a colleague doesn't need a look-alike letter.** Cy renamed himself "bo" followed by U+2800, a blank, and Ann's ranking then had two partners called "bo". Anyone may join, so a stranger could do that.
- **A leader's top bar is too wide for some tablets.** For Marisol Vega, at 780 pixels "Sign out" is almost wholly off the screen, and at 820 it's cut. The page scrolls sideways to it.

## 9 January 2027, second review, at fc129d0
I found three more bugs. The first stops a ship that has no mail from using the app, and the other two are small. I found no wrong plan, agreement, booking or log entry, and no loss of data. The code hasn't changed since the review above, whose findings I haven't repeated.

### What I tried
All of it was on the built server, and the page was in Chromium.
- README.md's settings for putting it online: a local network without TLS, a proxy's settings, a mail relay, no relay, and a new ADMIN_EMAIL. The server stayed on the loopback address, and the browser called it ship.lan.
- Accounts: inviting a member or someone already invited, joining with such an address, a disabled invitation, an old reset link, a session that ends during an edit, and Back after signing out.
- The data: a file that's cut short, emptied, missing or has one bit changed, a folder reached through a link, and a second server on the same folder. Each time it had the logged dive, or refused to start.
- The page: typing before its script has come, a slow line, ten tabs, one list in two tabs, double clicks, moving a task while the partner edits or accepts, a day that changes hands while it's being logged, and HTML in names, goals, notes and messages.
- Printouts of 120 days and of 45 logged dives, which had every date.

I couldn't try Docker or a backup, since `stet deploy docker` doesn't run in this copy of Stet.

### Bugs, worst first
**1. On a ship that has no mail, set up as README.md says, nobody can get an account.**
- Input: run the release with `SMTP=log HOSTS=ship.lan STET_BEHIND_PROXY=none SITE_URL=http://ship.lan:8080`, with MAIL_FROM and an admin set too. Try to create an account, and "Forgot your password?". Then, as the admin, invite someone.
- Right answer: the server prints the code or the link. README.md says "on a ship that has none, set SMTP=log and pass on the codes and links that the server prints".
- What it did: all three are refused with "This site can't send email yet.", and no code or link is printed. So no scientist can be added, and someone who joined ashore and forgets their password is locked out. The server starts, and /healthz answers 200. Its log warns that SMTP=log "is only for development on this machine".
- It's the same with `STET_BEHIND_PROXY=https`, and without SITE_URL and MAIL_FROM. It works without HOSTS on a server that only its own machine can reach, so a trial on a laptop passes.

**2. A title with no period is taken for a first name.** This one is small.
- Input: Dr Ana Colaço and Prof Bo Lindqvist agree a dive, which is then logged.
- Right answer: they're labeled Ana and Bo, as they would be with "Dr." and "Prof.". NOTES.md says that a plan labels its scientists by first name.
- What it did: the board's lanes, the sheet and the log entry call them "Dr" and "Prof", as in "Dr: essential". Her plan screen says "Waiting for Prof".

**3. A name that starts with an accented letter is put after Z.** This one is small too.
- Input: Álvaro, Cy, Émile and Zoe have the same list at Rainbow. A fifth scientist there opens the site.
- Right answer: Álvaro, Cy, Émile, Zoe. NOTES.md says that partners who save the same are in order of name.
- What it did: Cy, Zoe, Álvaro, Émile. The log's table of dives made starts in that order too, and changes to the right one when its Scientist heading is clicked.

### For the owner to decide
I saw each of these. They may be deliberate, but could hurt someone.

- **One slip of a key logs a dive for good.** The leader ticks Survey, tabs to the next task, and presses Enter in place of the space bar. That sends the form, with no question, and the dive is logged with only Survey done. By rule 15, the ticks can never be corrected.
- **Logging a held day takes back a newer acceptance, and tells nobody,** as NOTES.md says. After their dive, Ann and Bo change their lists, and Ann accepts a plan for a second dive. The leader then logs the first. Her acceptance and Bo's notice about the new plan both go, and their conversation still ends with her accepting it.
- **A message's notice can't be dismissed.** Dee writes "See you on deck" while her dive with Cy is agreed, which gives him no notice. Once the dive is logged, it appears on his first screen as if it were new. Reading it doesn't clear it, and a reply would only give Dee a notice in its place.
- **Without TLS, six open windows stall the app.** With `STET_BEHIND_PROXY=none`, and six windows of one browser showing it, the next took about 19 seconds to open. Tabs in the background did no harm, and nor did nine windows on 127.0.0.1.
