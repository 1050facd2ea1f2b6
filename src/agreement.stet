// Whether a pair has agreed. An acceptance is a copy of the plan that was accepted, and counts only
// while the plan is still that. So no mutation that changes a plan has to remember to cancel one.
import ../share/plan { Plan }
import ./pairs { Pair }
import ./state { Acceptance, State }

// `outdated` means that they accepted the plan, and it has changed since. `overtaken` means that it
// hasn't, but their partner has since agreed another dive at the site, which may now be off.
pub type Answer = not_yet | accepted | outdated | overtaken

// The first scientist's acceptance, if it's for this pair. It may be out of date.
pub fn acceptance_of(db: State, pair: Pair) -> Acceptance? {
  acceptance = try db.acceptances.get((pair.site_id, pair.first_id))
  if acceptance.partner_id == pair.second_id { acceptance } else { none }
}

// The plan that the first scientist accepted, unless something has since ended that acceptance.
// This doesn't ask what their plan is now, since that's worked out from it.
pub fn standing_plan(db: State, pair: Pair) -> Plan? {
  claim result
    == if stands(db, pair) { db.acceptances.row((pair.site_id, pair.first_id))?.plan } else { none }

  acceptance = try acceptance_of(db, pair)
  is_unrevised = acceptance.revision == pairs.revision_of(db, pair, acceptance.plan)
  if is_unrevised and not acceptance.is_overtaken { acceptance.plan } else { none }
}

// What the first scientist has said to the plan as it stands.
pub fn answer(db: State, pair: Pair) -> Answer {
  // Every screen's answers come from here.
  claim (result == :accepted) == has_accepted(db, pair)
  claim (result == :not_yet)
    == (db.acceptances.row((pair.site_id, pair.first_id))?.partner_id != pair.second_id)

  acceptance = acceptance_of(db, pair) else return :not_yet
  plan = pairs.plan_of(db, pair) else return :outdated
  is_same = acceptance.plan == plan and acceptance.revision == pairs.revision_of(db, pair, plan)
  if not is_same { return :outdated }
  if acceptance.is_overtaken { :overtaken } else { :accepted }
}

pub fn is_agreed(db: State, pair: Pair) -> Bool {
  // Two people are down for a dive exactly when each has accepted it, with the other and with these
  // very tasks.
  claim result == both_have_accepted(db, pair)

  answer(db, pair) == :accepted and answer(db, pair.reversed()) == :accepted
}

// The pair whose plan someone last accepted at a site, with them first.
pub fn chosen_pair(db: State, site_id: Str, scientist_id: Str) -> Pair? {
  acceptance = try db.acceptances.get((site_id, scientist_id))
  Pair { site_id, first_id: scientist_id, second_id: acceptance.partner_id }
}

// The id of the person with whom someone has an agreed dive at a site.
pub fn agreed_partner(db: State, site_id: Str, scientist_id: Str) -> Text? {
  claim every id: Text {
    (result == id)
      == both_have_accepted(db, Pair { site_id, first_id: scientist_id, second_id: id })
  }

  pair = try chosen_pair(db, site_id, scientist_id)
  if is_agreed(db, pair) { pair.second_id } else { none }
}

// The same for the first of a pair, unless that person is the second.
pub fn other_partner(db: State, pair: Pair) -> Text? {
  claim (result is none) == is_free(db, pair)

  partner_id = try agreed_partner(db, pair.site_id, pair.first_id)
  if partner_id == pair.second_id { none } else { partner_id }
}

// ## What the claims above mean

// The first scientist's saved acceptance was given at the latest revision of the rows that its plan
// is made from, and their partner has agreed no other dive there since.
pub spec fn stands(db: State, pair: Pair) -> Bool {
  accepted = db.acceptances.row((pair.site_id, pair.first_id)) else return false
  accepted.partner_id == pair.second_id
    and not accepted.is_overtaken
    and pairs.is_latest(db, pair, accepted.plan, accepted.revision)
}

// It's also of their plan as it is now.
pub spec fn has_accepted(db: State, pair: Pair) -> Bool {
  accepted = db.acceptances.row((pair.site_id, pair.first_id)) else return false
  stands(db, pair) and pairs.plan_of(db, pair) == accepted.plan
}

pub spec fn both_have_accepted(db: State, pair: Pair) -> Bool {
  has_accepted(db, pair) and has_accepted(db, pair.reversed())
}

// The first scientist has no agreed dive at the site with anyone but the second.
pub spec fn is_free(db: State, pair: Pair) -> Bool {
  every id: Text {
    id == pair.second_id or not both_have_accepted(db, Pair { ..pair, second_id: id })
  }
}

// A third scientist is first in `other`, and one of the two in `dive` is second.
pub spec fn is_rival_of(other: Pair, dive: Pair) -> Bool {
  other.site_id == dive.site_id
    and other.first_id != dive.first_id
    and other.first_id != dive.second_id
    and (other.second_id == dive.first_id or other.second_id == dive.second_id)
}

pub proof fn nobody_has_two_dives_at_a_site(db: State, one: Pair, other: Pair) {
  claim if one.site_id == other.site_id and is_agreed(db, one) and is_agreed(db, other) {
    one == other
      or one == other.reversed()
      or (one.first_id != other.first_id
        and one.first_id != other.second_id
        and one.second_id != other.first_id
        and one.second_id != other.second_id)
  }
}
