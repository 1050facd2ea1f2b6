// Accepting a plan, and taking that back.
import calls { Seen }
import server/backend { Tx }
import ../share/plan { Plan }
import ./access
import ./account
import ./agreement
import ./bookings
import ./conversation
import ./pairs { Pair }
import ./state { Acceptance, LineKey, State }

// This replaces any earlier acceptance of theirs at the site.
export mutation accept(
  edit db: State,
  edit tx: Tx,
  site_id: Text,
  partner_id: Text,
  seen: Seen<Plan>,
) {
  spec own = Pair { site_id, first_id: old tx.user_id, second_id: partner_id }

  // It's refused only if the plan on their screen isn't the pair's plan, or is empty, or either of
  // them has agreed to dive here with someone else.
  claim succeeds
    == (access.may_plan(old db, own)
      and pairs.plan_of(old db, own) == seen.value
      and seen.value.steps.size > 0
      and agreement.is_free(old db, own)
      and agreement.is_free(old db, own.reversed()))

  // What they've then accepted is the plan that they saw.
  claim if succeeds {
    db.acceptances.row((site_id, own.first_id)) is some(saved)
      and saved.partner_id == partner_id
      and saved.plan == seen.value
  }

  // It counts, and isn't an edit, so it leaves nothing behind once it has stopped counting.
  claim if succeeds and pairs.plan_of(db, own) returns _ { agreement.has_accepted(db, own) }
  claim identical(db.picks, (old db).picks)

  // Once they've agreed, nobody else is down for a dive here with either of them.
  claim if succeeds and not identical(db, old db) and agreement.both_have_accepted(db, own) {
    every other: Pair {
      if agreement.is_rival_of(other, own) { not agreement.has_accepted(db, other) }
    }
  }

  pair = access.pair(db, tx.user_id, site_id, partner_id)
  plan = access.plan_as_seen(db, pair, seen)
  if plan.steps.is_empty() {
    fail calls.invalid("There's nothing in this plan. Add a task first.")
  }

  if why_not_free(db, pair) is some(reason) { fail calls.invalid(reason) }
  if agreement.answer(db, pair) == :accepted { return }
  withdraw_any(edit db, edit tx, site_id)

  // That wrote only in another conversation, so this one's new line can't replace an old one.
  prove every key: LineKey {
    (key.0, key.1, key.2) != pair.key() or identical(db.deeds.row(key), (old db).deeds.row(key))
  }

  revision = pairs.revision_of(db, pair, plan)
  db.save_acceptance(site_id, tx.user_id, Acceptance { partner_id, plan, revision })
  conversation.record(edit db, edit tx, pair, :accepted)
  overtake_rivals(edit db, pair)
  bookings.follow_agreement(edit db, pair)

  // The new acceptance stands, so the plan is held to its tasks, and is still the one they saw.
  prove pairs.is_latest(db, pair, seen.value, revision)
  prove pairs.is_pinned(db, pair, seen.value)
  proof pairs.pinned_tasks_give_the_plan(db, pair, seen.value)
  prove if (old db).is_valid() { db.is_valid() }
}

// If a dive is agreed, anyone else who had accepted a plan there with either of its scientists has
// to accept again, even once it's off.
pub fn overtake_rivals(edit db: State, dive: Pair) {
  // It marks each of those acceptances, and no other.
  claim every key: (Text, Text) {
    identical(
      db.acceptances.row(key),
      if agreement.both_have_accepted(old db, dive) {
        marked_if_rival(old db, key, dive)
      } else {
        (old db).acceptances.row(key)
      },
    )
  }

  if not agreement.is_agreed(db, dive) { return }
  spec was = db
  keys = db.acceptances.all().under(dive.site_id).keys()
  for done, (site_id, id) in keys {
    invariant every key: (Text, Text) {
      identical(
        db.acceptances.row(key),
        if keys[..done].has(key) {
          marked_if_rival(was, key, dive)
        } else {
          was.acceptances.row(key)
        },
      )
    }

    chosen = agreement.chosen_pair(db, site_id, id) else continue
    if dive.has(chosen.second_id) and not dive.has(id) { db.overtake_acceptance(site_id, id) }
  }
}

spec fn marked_if_rival(db: State, key: (Text, Text), dive: Pair) -> Acceptance? {
  saved = try db.acceptances.row(key)
  chosen = Pair { site_id: key.0, first_id: key.1, second_id: saved.partner_id }
  if agreement.is_rival_of(chosen, dive) {
    Acceptance { ..saved, is_overtaken: true }
  } else {
    saved
  }
}

// Earlier releases agreed dives without doing that, so each start does it for those that still
// stand.
pub fn overtake_all_rivals(edit db: State) {
  for (site_id, id) in db.acceptances.all().keys() {
    overtake_rivals(edit db, agreement.chosen_pair(db, site_id, id) else continue)
  }
}

// The partner is named, so that an old screen can't take back a later acceptance of another plan.
export mutation withdraw(edit db: State, edit tx: Tx, site_id: Text, partner_id: Text) {
  // Afterwards they're never down for that dive. An acceptance of another plan is left alone.
  spec own_key = (site_id, old tx.user_id)
  claim succeeds and db.acceptances.row(own_key)?.partner_id != partner_id
  claim if (old db).acceptances.row(own_key)?.partner_id != partner_id { identical(db, old db) }
  claim every key: (Text, Text) {
    key == own_key or identical(db.acceptances.row(key), (old db).acceptances.row(key))
  }

  if agreement.chosen_pair(db, site_id, tx.user_id)?.second_id == partner_id {
    withdraw_any(edit db, edit tx, site_id)
  }
}

// Drops the caller's acceptance at a site. If it still counted, their partner is told.
pub fn withdraw_any(edit db: State, edit tx: Tx, site_id: Str) {
  chosen = agreement.chosen_pair(db, site_id, tx.user_id) else return
  if agreement.answer(db, chosen) == :accepted {
    conversation.record(edit db, edit tx, chosen, :withdrew)
  }

  db.remove_acceptance(site_id, tx.user_id)
}

// For a dive that's been made. It leaves nothing to tell either of them that the plan fell through.
pub fn use_up(edit db: State, dive: Pair) {
  if agreement.acceptance_of(db, dive) is not none {
    db.remove_acceptance(dive.site_id, dive.first_id)
  }

  if agreement.acceptance_of(db, dive.reversed()) is not none {
    db.remove_acceptance(dive.site_id, dive.second_id)
  }
}

// Says why the first can't accept, if either has agreed to dive here with someone else.
pub fn why_not_free(db: State, pair: Pair) -> Text? {
  claim (result is none) == (agreement.is_free(db, pair) and agreement.is_free(db, pair.reversed()))

  if agreement.other_partner(db, pair) is some(id) {
    return "You've agreed to dive here with {account.name_of(db, id)}. Withdraw from that dive first."
  }

  id = try agreement.other_partner(db, pair.reversed())
  "{account.name_of(db, pair.second_id)} has agreed to dive here with {account.name_of(db, id)}."
}
