// Proves that naming two other people doesn't show anyone what they've done to their plan before
// agreeing it, even through a refusal. Nothing calls this code.
//
// The queries that list things aren't covered here, and access.tests compares those.
import server/backend { User }
import ../share/plan { Step }
import ./agreement
import ./answers
import ./bookings
import ./dives
import ./edits
import ./pairs { Pair }
import ./plans
import ./state { State }

type Outcome<T, E> = replied(T) | refused(E)

fn outcome<T, E>(ask: fn() -> T fails E) -> Outcome<T, E> {
  :replied(ask() catch failure { return :refused(failure) })
}

pub type PlanEdit = pick(List<Text>?) | forget

fn edit_plan(edit db: State, pair: Pair, change: PlanEdit) {
  match change {
    :pick(task_ids) => pairs.pick(edit db, pair, task_ids)
    :forget => pairs.forget_edits(edit db, pair)
  }
}

// The pair `others` edits their plan, which isn't agreed before or after.
pub fn edits_change_no_sheet(
  edit db: State,
  user: User,
  asked: Pair,
  others: Pair,
  change: PlanEdit,
) -> ProofOnly<Bool> fails nothing {
  claim result

  if agreement.is_agreed(db, others) { return proof_only(true) }
  before = outcome(() => dives.sheet(user, db, asked.site_id, asked.first_id, asked.second_id))
  edit_plan(edit db, others, change)
  if agreement.is_agreed(db, others) { return proof_only(true) }
  after = outcome(() => dives.sheet(user, db, asked.site_id, asked.first_id, asked.second_id))
  proof_only(identical(before, after))
}

pub fn edits_change_no_other_plan(
  edit db: State,
  user: User,
  site_id: Text,
  partner_id: Text,
  others: Pair,
  change: PlanEdit,
) -> ProofOnly<Bool> fails nothing {
  claim result

  if user.id == others.first_id or user.id == others.second_id { return proof_only(true) }
  if agreement.is_agreed(db, others) { return proof_only(true) }
  spec was = db
  spec own = Pair { site_id, first_id: user.id, second_id: partner_id }
  before = outcome(() => plans.with_partner(user, db, site_id, partner_id))
  edit_plan(edit db, others, change)
  if agreement.is_agreed(db, others) { return proof_only(true) }
  prove identical(pairs.plan_of(db, own), pairs.plan_of(was, own))
  prove agreement.answer(db, own) == agreement.answer(was, own)
  prove agreement.answer(db, own.reversed()) == agreement.answer(was, own.reversed())
  prove agreement.agreed_partner(db, site_id, user.id)
    == agreement.agreed_partner(was, site_id, user.id)
  prove agreement.agreed_partner(db, site_id, partner_id)
    == agreement.agreed_partner(was, site_id, partner_id)
  prove answers.why_not_free(db, own) == answers.why_not_free(was, own)
  prove bookings.held_date(db, site_id, user.id) == bookings.held_date(was, site_id, user.id)
  prove if agreement.chosen_pair(db, site_id, user.id) is some(chosen) {
    agreement.answer(db, chosen) == agreement.answer(was, chosen)
  }

  prove identical(pairs.wanted(db, own), pairs.wanted(was, own))
  prove every steps: [Step] {
    identical(pairs.out_of_service(db, steps), pairs.out_of_service(was, steps))
  }

  prove if pairs.plan_of(db, own) is some(plan) {
    identical(edits.suggested(db, own, plan), edits.suggested(was, own, plan))
  }

  after = outcome(() => plans.with_partner(user, db, site_id, partner_id))
  proof_only(identical(before, after))
}
