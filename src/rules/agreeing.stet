// What guards a pair's edits to their plan, and their acceptances of it. revisions.stet has what
// makes an acceptance lapse when its plan changes.
part of state

// ## Edits

fn rules_for_edits(before: State, after: State, edit tx: saved_state.Tx) {
  only_own_picks = after.picks.all_changes(before.picks, (key, _, row) => {
    if row is none {
      not after.sites.has(key.0)
    } else {
      tx.user_id == key.1 or tx.user_id == key.2
    }
  })

  kept_picks = tx.keeps_rule("only its two scientists change a plan", only_own_picks)
  proved require kept_picks

  tx.guard_rule("no edit leaves out an essential", picks_have_essentials(before, after))
}

fn picks_have_essentials(before: State, after: State) -> Bool {
  after.picks.all_changes(before.picks, (key, _, row) => {
    picked = row?.task_ids else return true
    wanted = pairs.wanted(after, Pair { site_id: key.0, first_id: key.1, second_id: key.2 })
    wanted.all(step => not step.is_essential() or picked.has(step.task_id))
  })
}

// ## Acceptances

fn rules_for_acceptances(before: State, after: State, edit tx: saved_state.Tx) {
  only_own_answers = after.acceptances.all_changes(before.acceptances, (key, old_row, row) => {
    key.1 == tx.user_id
      or (row is none and not after.sites.has(key.0))
      or (old_row is some(was) and row == Acceptance { ..was, is_overtaken: true })
      or (row is none and old_row is some(used) and is_logged(before, after, key, used))
  })

  kept_answers = tx.keeps_rule("nobody accepts or withdraws for someone else", only_own_answers)
  proved require kept_answers

  tx.guard_rule(
    "what's accepted is a pair's plan as it stands",
    accepts_current_plan(before, after),
  )
  tx.guard_rule(
    "an agreed dive ends everyone else's acceptance of its scientists",
    leaves_no_rival(before, after),
  )
  tx.guard_rule(
    "an acceptance is only overtaken by its partner's dive",
    overtakes_only_rivals(before, after),
  )
}

// This change logs the day of the pair whose plan was accepted, which uses the acceptance up.
fn is_logged(before: State, after: State, key: (Text, Text), used: Acceptance) -> Bool {
  pair = Pair { site_id: key.0, first_id: key.1, second_id: used.partner_id }
  date = bookings.date_of(before, pair) else return false
  after.log.has(date) and not before.log.has(date)
}

fn accepts_current_plan(before: State, after: State) -> Bool {
  after.acceptances.all_changes(before.acceptances, (key, _, row) => {
    acceptance = row else return true
    if acceptance.is_overtaken { return true }
    pair = Pair { site_id: key.0, first_id: key.1, second_id: acceptance.partner_id }

    // An acceptance fixes the plan, so it's compared with the plan as it was without it.
    pair.first_id != pair.second_id
      and pairs.plan_of(before, pair) == acceptance.plan
      and agreement.answer(after, pair) == :accepted
  })
}

fn leaves_no_rival(before: State, after: State) -> Bool {
  after.acceptances.all_changes(before.acceptances, (key, _, _) => {
    partner_id = agreement.agreed_partner(after, key.0, key.1) else return true
    after.acceptances.all().under(key.0).keys().all(((site_id, id)) => {
      chosen = agreement.chosen_pair(after, site_id, id) else return true
      id == key.1
        or id == partner_id
        or (chosen.second_id != key.1 and chosen.second_id != partner_id)
        or agreement.answer(after, chosen) != :accepted
    })
  })
}

fn overtakes_only_rivals(before: State, after: State) -> Bool {
  after.acceptances.all_changes(before.acceptances, (key, _, row) => {
    acceptance = row else return true
    partners = Pair { site_id: key.0, first_id: acceptance.partner_id, second_id: key.1 }
    not acceptance.is_overtaken or agreement.other_partner(after, partners) is not none
  })
}
