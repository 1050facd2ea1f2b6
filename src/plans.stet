// A pair's plan, as one of them sees it. They're first in its steps.
import time { Date }
import server/backend { User }
import ../share/no_plan { NoPlan }
import ../share/plan { Plan, Step }
import ./access
import ./account
import ./agreement { Answer }
import ./answers
import ./bookings
import ./changes
import ./edits
import ./pairs { Pair }
import ./state { State }

pub data PlanView {
  site_id: Text,
  partner_id: Text,
  partner_name: Text,
  partners_goal: Text,
  plan: Plan?,
  why_no_plan: NoPlan?,  // It's given exactly when `plan` isn't.
  is_as_suggested: Bool,
  left_out: List<Step>,
  out_of_service: List<Step>,  // These are among those left out.
  my_answer: Answer,
  their_answer: Answer,
  changes: List<Text>,  // Those since the viewer accepted it.
  why_not_free: Text?,
  accepted_instead: Text?,  // The name of someone else here, whose plan the viewer has accepted.
  date: Date?,  // It's booked for them while they're agreed, and held for them otherwise.
  held_date: Date?,  // It's held here for the viewer, with this partner or another.
}

export query with_partner(user: User, db: State, site_id: Text, partner_id: Text) -> PlanView {
  // It's the caller's own plan. The screen calls it agreed if both answers are `:accepted`, which
  // is exactly when the board does.
  spec own = Pair { site_id, first_id: user.id, second_id: partner_id }
  claim succeeds == access.may_plan(db, own)
  claim if succeeds {
    (result.site_id, result.partner_id) == (site_id, partner_id)
      and result.plan == pairs.plan_of(db, own)
      and (result.my_answer == :accepted) == agreement.has_accepted(db, own)
      and (result.their_answer == :accepted) == agreement.has_accepted(db, own.reversed())
  }

  claim if succeeds { result.held_date == bookings.held_date(db, site_id, user.id) }

  pair = access.pair(db, user.id, site_id, partner_id)
  plan = pairs.plan_of(db, pair)
  left_out = pairs.wanted(db, pair).filter(step => plan?.steps.has(step) != true)
  PlanView {
    site_id,
    partner_id,
    partner_name: account.name_of(db, partner_id),
    partners_goal: access.partners_goal(db, pair),
    is_as_suggested: plan is some(made) and made.task_ids() == edits.suggested(db, pair, made),
    out_of_service: pairs.out_of_service(db, left_out),
    left_out,
    plan,
    why_no_plan: if plan is none { pairs.why_no_plan(db, pair) } else { none },
    my_answer: agreement.answer(db, pair),
    their_answer: agreement.answer(db, pair.reversed()),
    changes: changes_since_accepted(db, pair, plan),
    why_not_free: answers.why_not_free(db, pair),
    accepted_instead: accepted_instead(db, pair),
    date: bookings.date_of(db, pair),
    held_date: bookings.held_date(db, site_id, user.id),
  }
}

fn accepted_instead(db: State, own: Pair) -> Text? {
  chosen = try agreement.chosen_pair(db, own.site_id, own.first_id)
  if chosen == own or agreement.answer(db, chosen) != :accepted { return none }
  account.name_of(db, chosen.second_id)
}

fn changes_since_accepted(db: State, own: Pair, plan: Plan?) -> List<Text> {
  acceptance = agreement.acceptance_of(db, own) else return []
  changes.between(acceptance.plan, plan else return [])
}
