// Who a scientist could dive with at a site.
import server/backend { User }
import ../share/no_plan { NoPlan }
import ../share/plan { Plan }
import ./access
import ./account
import ./agreement { Answer }
import ./conversation
import ./pairs { Pair }
import ./state { State }

// The viewer is first in the plan's steps.
pub data Partner {
  key id: Text,
  name: Text,
  goal: Text,
  plan: Plan,
  my_answer: Answer,
  their_answer: Answer,
  unanswered: Text?,
}

// Why someone who has chosen the site isn't suggested.
pub type Obstacle = no_list_yet | no_plan(NoPlan) | diving_with(name: Text)

pub data Other { key id: Text, name: Text, obstacle: Obstacle }
pub data Matches { ranked: List<Partner>, others: List<Other> }

export query at_site(user: User, db: State, site_id: Text) -> Matches {
  claim succeeds == (db.sites.row(site_id) is not none)
  claim if succeeds { identical(result, matches(db, user.id, site_id)) }
  claim before access.latest_message(_, read_for) { read_for.first_id == user.id }

  matches(db, user.id, site_id)
}

pub fn matches(db: State, user_id: Str, site_id: Str) -> Matches {
  claim succeeds == (db.sites.row(site_id) is not none)

  // Everyone else who has a plan with the user, and no dive here with another, is suggested once.
  claim if succeeds {
    result.ranked.all_distinct(partner => partner.id) and every id: Text {
      (any partner in result.ranked { partner.id == id })
        == could_dive(db, Pair { site_id, first_id: user_id, second_id: id })
    }
  }

  // Nobody is suggested without a plan, so the claims on `plan_of` cover every suggestion.
  claim if succeeds {
    every partner in result.ranked {
      pairs.plan_of(db, Pair { site_id, first_id: user_id, second_id: partner.id }) == partner.plan
    }
  }

  // Their cards say who has accepted.
  claim if succeeds {
    every partner in result.ranked {
      has_true_answers(partner, db, Pair { site_id, first_id: user_id, second_id: partner.id })
    }
  }

  // The more minutes someone saves, the sooner they're listed.
  claim if succeeds {
    every i in 1..result.ranked.size {
      result.ranked[i - 1].plan.saved_minutes() >= result.ranked[i].plan.saved_minutes()
    }
  }

  has_list = access.own_list(db, user_id, site_id) is not none
  var partners = List<Partner>(), others = List<Other>()
  ids = account.by_name(db, access.others_at(db, user_id, site_id))
  prove ids.all_distinct(id => id)
  prove every id: Text {
    ids.has(id) == (id != user_id and db.lists.row((site_id, id)) is not none)
  }

  for at, id in ids {
    invariant partners.all_distinct(partner => partner.id)
    invariant every partner in partners {
      ids[..at].has(partner.id)
        and could_dive(db, Pair { site_id, first_id: user_id, second_id: partner.id })
        and pairs.plan_of(db, Pair { site_id, first_id: user_id, second_id: partner.id })
          == partner.plan
        and has_true_answers(partner, db, Pair {
          site_id,
          first_id: user_id,
          second_id: partner.id,
        })
    }

    invariant every i in 0..at {
      if could_dive(db, Pair { site_id, first_id: user_id, second_id: ids[i] }) {
        any partner in partners { partner.id == ids[i] }
      }
    }

    spec earlier = partners
    name = account.name_of(db, id)
    if agreement.agreed_partner(db, site_id, id) is some(taken_by) and taken_by != user_id {
      prove not agreement.is_free(db, Pair { site_id, first_id: id, second_id: user_id })
      others.push(Other { id, name, obstacle: :diving_with(account.name_of(db, taken_by)) })
    } else if not has_list {
      others.push(Other { id, name, obstacle: :no_list_yet })
    } else {
      pair = access.pair(db, user_id, site_id, id)
      if pairs.plan_of(db, pair) is some(plan) {
        partners.push(partner_in(db, pair, plan))
      } else {
        others.push(Other { id, name, obstacle: :no_plan(pairs.why_no_plan(db, pair)) })
      }
    }

    // Nobody is dropped, and this scientist is added if they could dive.
    prove partners.size >= earlier.size
      and every i in 0..earlier.size { partners[i].id == earlier[i].id }
    prove if could_dive(db, Pair { site_id, first_id: user_id, second_id: id }) {
      partners.size > 0 and partners[partners.size - 1].id == id
    }
  }

  // Those who save the same stay in order of name.
  Matches { ranked: partners.sorted_by(partner => -partner.plan.saved_minutes()), others }
}

fn partner_in(db: State, pair: Pair, plan: Plan) -> Partner {
  Partner {
    id: pair.second_id,
    name: account.name_of(db, pair.second_id),
    goal: access.partners_goal(db, pair),
    plan,
    my_answer: agreement.answer(db, pair),
    their_answer: agreement.answer(db, pair.reversed()),
    unanswered: conversation.unanswered(db, pair)?.message,
  }
}

spec fn could_dive(db: State, pair: Pair) -> Bool {
  pair.first_id != pair.second_id
    and pairs.plan_of(db, pair) is not none
    and agreement.is_free(db, pair.reversed())
}

spec fn has_true_answers(partner: Partner, db: State, pair: Pair) -> Bool {
  (partner.my_answer == :accepted) == agreement.has_accepted(db, pair)
    and (partner.their_answer == :accepted) == agreement.has_accepted(db, pair.reversed())
}
