// The things that are waiting for a scientist.
import avatar { Avatar }
import calls
import widgets/dialog
import ../../src/answers
import ../../src/conversation
import ../../src/done_tasks { Offer }
import ../../src/notices { Notice }
import ../../src/unlogged
import ./dates { unlogged_warning, written }

pub view NoticeList(notices: List<Notice>) {
  if not notices.is_empty() {
    <ul class="notices" aria-label="Waiting for you">
      for notice in notices key (notice.site_id, notice.partner_id, topic(notice)) {
        <NoticeRow notice={notice}/>
      }
    </ul>
  }
}

// A pair can have a notice on each of these at once.
fn topic(notice: Notice) -> Text {
  match notice.news {
    :scheduled(_) => "booking"
    :made(offer) => "dive {offer.date}"
    :wrote(_) => "message"
    else => "plan"
  }
}

view NoticeRow(notice: Notice) {
  live about = "{notice.site_name} with {notice.partner_name}"

  <li class.is-setback={is_setback(notice)} class.is-whole={is_about_a_day(notice)}>
    <Avatar name={notice.partner_name}/>
    <p>{sentence(notice)}</p>
    if notice.news is :scheduled(news) {
      <button
        aria-label="Dismiss {@about}"
        on.click={await Server.notices.dismiss(notice.site_id, notice.partner_id, news)}
      >
        "Dismiss"
      </button>
    } else if notice.news is :wrote(latest) {
      <a
        class="button"
        href="/sites/{notice.site_id}/with/{notice.partner_id}#conversation"
        aria-label="Open the conversation with {notice.partner_name} at {notice.site_name}"
      >
        "Open the conversation"
      </a>
      <button
        aria-label="Dismiss {notice.partner_name}'s message about {notice.site_name}"
        on.click={
          await Server.conversation.dismiss(notice.site_id, notice.partner_id, latest.number)
        }
      >
        "Dismiss"
      </button>
    } else if notice.news is :made(offer) {
      <OfferButtons offer={offer} site_name={notice.site_name}/>
    } else if notice.news is not :left {
      <a
        class="button"
        href="/sites/{notice.site_id}/with/{notice.partner_id}"
        aria-label="Open {@about}"
      >
        "Open the plan"
      </a>
    }
    if is_setback(notice) or notice.news is :changed {
      <button
        aria-label="Drop {@about}"
        on.click={await Server.answers.withdraw(notice.site_id, notice.partner_id)}
      >
        "Drop this plan"
      </button>
    }
  </li>
}

view OfferButtons(offer: Offer, site_name: Str) {
  live decision = calls.deciding_on(offer)

  fn take_off() {
    dates = if offer.is_whole_list {
      await Server.unlogged.dates(:leaving(offer.site_id))
    } else {
      []
    }

    if dates.is_empty()
        or await dialog.confirm(
          "Leave {site_name}?",
          detail: unlogged_warning("frees", dates),
          accept: "Leave",
          is_destructive: true,
        ) {
      await Server.done_tasks.take_off(@decision.seen, dates)
    }
  }

  <button aria-label="Take off the tasks done on {written(offer.date)}" on.click={await take_off()}>
    if offer.is_whole_list { "Take off and leave" } else { "Take them off" }
  </button>
  <button
    aria-label="Keep the tasks done on {written(offer.date)}"
    on.click={await Server.done_tasks.keep(offer.site_id, offer.date)}
  >
    "Keep them"
  </button>
}

pub fn is_setback(notice: Notice) -> Bool {
  notice.news is :withdrew | :left | :taken | :free_again | :no_plan(_)
}

pub fn is_about_a_day(notice: Notice) -> Bool { notice.news is :scheduled(_) | :made(_) }

fn sentence(notice: Notice) -> Text {
  (partner, site) = (notice.partner_name, notice.site_name)
  match notice.news {
    :accepted => "{partner} has accepted a plan with you at {site}."
    :changed => "Your plan with {partner} at {site} has changed, and needs accepting again."
    :wrote(latest) => "{partner} wrote about {site}: “{latest.message}”"
    :scheduled(:booked(date)) =>
      "Your dive with {partner} at {site} was booked for {written(date)}."
    :scheduled(:moved(from, to)) =>
      "Your dive with {partner} at {site} was moved from {written(from)} to {written(to)}."
    :scheduled(:freed(date)) =>
      "Your dive with {partner} at {site} is no longer on {written(date)}."
    :made(offer) =>
      "Done at {site} on {written(offer.date)}: {offer.task_names.join(", ")}. {question(offer)}"
    :withdrew => "{partner} has withdrawn from your plan at {site}."
    :left => "{partner} is no longer planning to dive at {site}."
    :taken => "{partner} has agreed to dive with someone else at {site}."
    :free_again => "{partner} is free again at {site}. Accept your plan again, or drop it."
    :no_plan(why) => why.notice(partner, site)
  }
}

fn question(offer: Offer) -> Str {
  if offer.is_whole_list {
    "That's all of your list, so if you take the done tasks off, you leave the site."
  } else {
    "Take the done tasks off your list? Any plan there would need accepting again."
  }
}
