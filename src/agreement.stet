// Whether a pair has agreed. An acceptance is a copy of the plan that was accepted, and counts only
// while the plan is still that. So no mutation has to remember to cancel one.
import ./pairs { Pair }
import ./state { Acceptance, State }

// `outdated` means that they accepted the plan, and it has changed since.
pub type Answer = not_yet | accepted | outdated

// The first scientist's acceptance, if it's for this pair. It may be out of date.
pub fn acceptance_of(db: State, pair: Pair) -> Acceptance? {
  acceptance = try db.acceptances.get((pair.site_id, pair.first_id))
  if acceptance.partner_id == pair.second_id { acceptance } else { none }
}

// What the first scientist has said to the plan as it stands.
pub fn answer(db: State, pair: Pair) -> Answer {
  acceptance = acceptance_of(db, pair) else return :not_yet
  plan = pairs.plan_of(db, pair) else return :outdated
  is_same = acceptance.plan == plan and acceptance.revision == pairs.revision_of(db, pair, plan)
  if is_same { :accepted } else { :outdated }
}

pub fn is_agreed(db: State, pair: Pair) -> Bool {
  answer(db, pair) == :accepted and answer(db, pair.reversed()) == :accepted
}

// The pair whose plan someone last accepted at a site, with them first.
pub fn chosen_pair(db: State, site_id: Str, scientist_id: Str) -> Pair? {
  acceptance = try db.acceptances.get((site_id, scientist_id))
  Pair { site_id, first_id: scientist_id, second_id: acceptance.partner_id }
}

// The id of the person with whom someone has an agreed dive at a site.
pub fn agreed_partner(db: State, site_id: Str, scientist_id: Str) -> Text? {
  pair = try chosen_pair(db, site_id, scientist_id)
  if is_agreed(db, pair) { pair.second_id } else { none }
}

// The same for the first of a pair, unless that person is the second.
pub fn other_partner(db: State, pair: Pair) -> Text? {
  partner_id = try agreed_partner(db, pair.site_id, pair.first_id)
  if partner_id == pair.second_id { none } else { partner_id }
}
