// What needs a scientist's attention, at every site.
import server/backend { Tx, User }
import ../share/no_plan { NoPlan }
import ./access
import ./account
import ./agreement
import ./answers
import ./conversation { Unanswered }
import ./done_tasks { Offer }
import ./pairs { Pair }
import ./sites { Site }
import ./state { State }

pub type DayNews = state.DayNews

pub type News =
  | accepted  // The partner has, and is waiting.
  | changed   // The plan has, since the viewer accepted it.
  | wrote(Unanswered)
  | scheduled(DayNews)
  | made(Offer)

  // The rest are why a plan that the viewer accepted has fallen through.
  | withdrew
  | left
  | taken
  | free_again  // The partner was taken, and the plan is still as it was.
  | no_plan(NoPlan)

pub data Notice { site_id: Text, site_name: Text, partner_id: Text, partner_name: Text, news: News }

export query mine(user: User, db: State) -> List<Notice> {
  claim before access.latest_entries(_, read_for, _) { read_for.first_id == user.id }
  claim before access.latest_message(_, read_for) { read_for.first_id == user.id }

  // Whatever has become of their plan, a message that's unanswered has its notice.
  claim succeeds and every pair: Pair {
    if is_open_to(db, user.id, pair) and conversation.unanswered(db, pair) returns some(latest) {
      tells_of(result, pair, latest)
    }
  }

  all_sites = sites.all(db)
  var notices = List<Notice>()
  for at, site in all_sites {
    invariant every pair: Pair {
      if is_open_to(db, user.id, pair)
          and (any done in all_sites[..at] { done.id == pair.site_id })
          and conversation.unanswered(db, pair) returns some(latest) {
        tells_of(notices, pair, latest)
      }
    }

    notices.append(about_plans(db, user.id, site))
    notices.append(about_messages(db, user.id, site))
    notices.append(about_days(db, user.id, site))
  }

  notices
}

fn about_plans(db: State, user_id: Str, site: Site) -> List<Notice> {
  access.own_pairs(db, user_id, site.id)
    .filter_map(pair => some(notice_of(db, site, pair.second_id, try news_of(db, pair))))
}

fn about_messages(db: State, user_id: Str, site: Site) -> List<Notice> {
  claim every pair: Pair {
    if is_open_to(db, user_id, pair)
        and pair.site_id == site.id
        and conversation.unanswered(db, pair) returns some(latest) {
      tells_of(result, pair, latest)
    }
  }

  access.open_pairs(db, user_id, site.id).filter_map(
    pair => some(notice_of(db, site, pair.second_id, :wrote(try conversation.unanswered(db, pair))))
  )
}

fn about_days(db: State, user_id: Str, site: Site) -> List<Notice> {
  var notices = List<Notice>()
  for (partner_id, news) in access.own_day_news(db, user_id, site.id) {
    notices.push(notice_of(db, site, partner_id, :scheduled(news)))
  }

  for (date, row) in access.own_offers(db, user_id, site.id) {
    offer = done_tasks.shown(db, user_id, site.id, date, row)
    notices.push(notice_of(db, site, row.partner_id, :made(offer)))
  }

  notices
}

fn notice_of(db: State, site: Site, partner_id: Str, news: News) -> Notice {
  Notice {
    site_id: site.id,
    site_name: site.details.name,
    partner_id,
    partner_name: account.name_of(db, partner_id),
    news,
  }
}

// The news is named, so that an old screen can't dismiss any that has come since.
export mutation dismiss(
  edit db: State,
  edit tx: Tx,
  site_id: Text,
  partner_id: Text,
  news: DayNews,
) {
  key = (site_id, tx.user_id, partner_id)
  if db.day_news.get(key) == news { db.day_news.remove(key) }
}

fn news_of(db: State, pair: Pair) -> News? {
  (mine, theirs) = (agreement.answer(db, pair), agreement.answer(db, pair.reversed()))
  if mine != :not_yet and setback(db, pair) is some(news) { return news }

  // Nothing is waiting on a plan that's agreed, or that can't be.
  if agreement.is_agreed(db, pair) or answers.why_not_free(db, pair) is not none { return none }
  if mine == :outdated { return :changed }
  if mine == :overtaken { return :free_again }
  if theirs == :accepted { :accepted } else { none }
}

fn setback(db: State, pair: Pair) -> News? {
  if not access.scientists_at(db, pair.site_id).has(pair.second_id) { return :left }
  if agreement.other_partner(db, pair.reversed()) is not none { return :taken }
  if pairs.plan_of(db, pair) is none { return :no_plan(pairs.why_no_plan(db, pair)) }

  // If they withdrew to dive with someone else, what matters now is to accept again.
  if agreement.acceptance_of(db, pair)?.is_overtaken == true { return none }
  if conversation.has_partner_withdrawn(db, pair) { :withdrew } else { none }
}

// ## What the claims above mean

spec fn is_open_to(db: State, user_id: Text, pair: Pair) -> Bool {
  pair.first_id == user_id and access.may_plan(db, pair)
}

spec fn tells_of(notices: [Notice], pair: Pair, latest: Unanswered) -> Bool {
  any notice in notices {
    (notice.site_id, notice.partner_id) == (pair.site_id, pair.second_id)
      and notice.news == :wrote(latest)
  }
}
