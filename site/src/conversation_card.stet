// A pair's messages, among the things that each has done to the plan.
import icons { Icon }
import widgets/relative_time { RelativeTime }
import ../../share/wording { first_name }
import ../../src/conversation { Entry, Event }
import ../../src/plans { PlanView }

pub view ConversationCard(shown: PlanView, entries: List<Entry>) {
  live partner = first_name(shown.partner_name)

  <div id="conversation" class="card stack conversation">
    <h2>"Conversation"</h2>
    if entries.is_empty() {
      <p class="muted">"Only you and {@partner} can read what's written here."</p>
    } else {
      <ol tabindex="0" aria-label="Messages" follow={entries.count(entry => entry.is_mine)}>
        for i, entry in entries key i {
          <EntryLine entry={entry} author={if entry.is_mine { "You" } else { @partner }}/>
        }
      </ol>
    }
    <form
      key={shown.partner_id}
      on.submit={
        await Server.conversation.send(shown.site_id, shown.partner_id, form)
        form.reset()
      }
    >
      <div>
        <input
          name="message"
          aria-label="Message"
          placeholder="Write to {@partner}"
          autocomplete="off"
          required
        />
      </div>
      <button class="icon" aria-label="Send"><Icon name={icons.send}/></button>
    </form>
  </div>
}

view EntryLine(entry: Entry, author: Str) {
  <li class.is-mine={entry.is_mine} class.is-message={entry.event is :said(_)}>
    <p>{describe(entry.event, author)}</p>
    <small class="muted">
      if entry.event is :said(_) { "{author} · " }
      <RelativeTime at={entry.at} is_past={true}/>
    </small>
  </li>
}

fn describe(event: Event, author: Str) -> Text {
  match event {
    :said(message) => message
    :added(name) => "{author} added {name}."
    :removed(name) => "{author} removed {name}."
    :reordered => "{author} changed the order."
    :started_over => "{author} went back to the suggestion."
    :accepted => "{author} accepted the plan."
    :withdrew => "{author} withdrew."
  }
}
