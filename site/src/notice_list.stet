// The things that are waiting for a scientist.
import avatar { Avatar }
import calls
import ../../src/answers
import ../../src/conversation
import ../../src/done_tasks { Offer }
import ../../src/notices { DayNews, Notice }
import ./dates { written }
import ./unlogged_question { confirm_losing }

// How one kind of notice is shown. A pair can have one notice on each `topic` at once.
data Kind {
  topic: Text,
  buttons: Buttons,
  is_on_card: Bool = false,  // At its site, the partner's card shows it instead.
  is_setback: Bool = false,  // It's colored as a warning.
  is_whole: Bool = false,    // It's never cut short.
}

type Buttons =
  | plan(can_open: Bool, can_drop: Bool)
  | message(number: Int)
  | booking(DayNews)
  | offer(Offer)

fn kind_of(notice: Notice) -> Kind {
  match notice.news {
    :accepted => Kind {
      topic: "plan",
      buttons: :plan(can_open: true, can_drop: false),
      is_on_card: true,
    }
    :changed => Kind {
      topic: "plan",
      buttons: :plan(can_open: true, can_drop: true),
      is_on_card: true,
    }
    :withdrew | :taken | :free_again | :no_plan(_) => Kind {
      topic: "plan",
      buttons: :plan(can_open: true, can_drop: true),
      is_setback: true,
    }
    :left => Kind {
      topic: "plan",
      buttons: :plan(can_open: false, can_drop: true),
      is_setback: true,
    }
    :wrote(latest) => Kind { topic: "message", buttons: :message(latest.number) }
    :scheduled(news) => Kind { topic: "booking", buttons: :booking(news), is_whole: true }
    :made(offer) => Kind { topic: "dive {offer.date}", buttons: :offer(offer), is_whole: true }
  }
}

pub view NoticeList(notices: List<Notice>) {
  if not notices.is_empty() {
    <ul class="notices" aria-label="Waiting for you">
      for notice in notices key (notice.site_id, notice.partner_id, kind_of(notice).topic) {
        <NoticeRow notice={notice}/>
      }
    </ul>
  }
}

// Those of them that go on one site's screen.
pub view SiteNotices(site_id: Str, notices: List<Notice>) {
  <NoticeList notices={notices.filter(it => it.site_id == site_id and not kind_of(it).is_on_card)}/>
}

view NoticeRow(notice: Notice) {
  live kind = kind_of(notice)

  <li class.is-setback={@kind.is_setback} class.is-whole={@kind.is_whole}>
    <Avatar name={notice.partner_name}/>
    <p>{sentence(notice)}</p>
    match @kind.buttons {
      :plan(can_open, can_drop) => <PlanButtons
        notice={notice}
        can_open={can_open}
        can_drop={can_drop}
      />
      :message(number) => <MessageButtons notice={notice} number={number}/>
      :booking(news) => <BookingButton notice={notice} news={news}/>
      :offer(offer) => <OfferButtons offer={offer} site_name={notice.site_name}/>
    }
  </li>
}

fn about(notice: Notice) -> Text { "{notice.site_name} with {notice.partner_name}" }

view PlanButtons(notice: Notice, can_open: Bool, can_drop: Bool) {
  if can_open {
    <a
      class="button"
      href="/sites/{notice.site_id}/with/{notice.partner_id}"
      aria-label="Open {about(notice)}"
    >
      "Open the plan"
    </a>
  }
  if can_drop {
    <button
      aria-label="Drop {about(notice)}"
      on.click={await Server.answers.withdraw(notice.site_id, notice.partner_id)}
    >
      "Drop this plan"
    </button>
  }
}

view MessageButtons(notice: Notice, number: Int) {
  <a
    class="button"
    href="/sites/{notice.site_id}/with/{notice.partner_id}#conversation"
    aria-label="Open the conversation with {notice.partner_name} at {notice.site_name}"
  >
    "Open the conversation"
  </a>
  <button
    aria-label="Dismiss {notice.partner_name}'s message about {notice.site_name}"
    on.click={await Server.conversation.dismiss(notice.site_id, notice.partner_id, number)}
  >
    "Dismiss"
  </button>
}

view BookingButton(notice: Notice, news: DayNews) {
  <button
    aria-label="Dismiss {about(notice)}"
    on.click={await Server.notices.dismiss(notice.site_id, notice.partner_id, news)}
  >
    "Dismiss"
  </button>
}

view OfferButtons(offer: Offer, site_name: Str) {
  live decision = calls.deciding_on(offer)

  fn take_off() {
    warned = if offer.is_whole_list {
      await confirm_losing(:leaving(offer.site_id), "Leave {site_name}?", "Leave") else return
    } else {
      []
    }

    await Server.done_tasks.take_off(@decision.seen, warned)
  }

  <button aria-label="Take off the tasks done on {written(offer.date)}" on.click={await take_off()}>
    if offer.is_whole_list { "Take off and leave" } else { "Take them off" }
  </button>
  <button
    aria-label="Keep the tasks done on {written(offer.date)}"
    on.click={await Server.done_tasks.keep(offer.site_id, offer.date)}
  >
    "Keep them"
  </button>
}

fn sentence(notice: Notice) -> Text {
  (partner, site) = (notice.partner_name, notice.site_name)
  match notice.news {
    :accepted => "{partner} has accepted a plan with you at {site}."
    :changed => "Your plan with {partner} at {site} has changed, and needs accepting again."
    :wrote(latest) => "{partner} wrote about {site}: “{latest.message}”"
    :scheduled(:booked(date)) =>
      "Your dive with {partner} at {site} was booked for {written(date)}."
    :scheduled(:moved(from, to)) =>
      "Your dive with {partner} at {site} was moved from {written(from)} to {written(to)}."
    :scheduled(:freed(date)) =>
      "Your dive with {partner} at {site} is no longer on {written(date)}."
    :made(offer) =>
      "Done at {site} on {written(offer.date)}: {offer.task_names.join(", ")}. {question(offer)}"
    :withdrew => "{partner} has withdrawn from your plan at {site}."
    :left => "{partner} is no longer planning to dive at {site}."
    :taken => "{partner} has agreed to dive with someone else at {site}."
    :free_again => "{partner} is free again at {site}. Accept your plan again, or drop it."
    :no_plan(why) => why.notice(partner, site)
  }
}

fn question(offer: Offer) -> Str {
  if offer.is_whole_list {
    "That's all of your list, so if you take the done tasks off, you leave the site."
  } else {
    "Take the done tasks off your list? Any plan there would need accepting again."
  }
}
