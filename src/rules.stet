// The rules that every change has to follow, whichever mutation, job or sign-up made it. If one is
// broken, nothing is saved. state.tests breaks each on purpose.
//
// Each subject's rules are in a file of rules/, with their helpers. Every rule is checked on every
// change, and `proved require` also shows that no mutation breaks it. An invariant is a rule that's
// also checked of all the saved rows when a release first starts.
part of state

pub State is saved_state.Stored {
  keeps_members = true
  keeps_jobs = true
  staff_role = Role.leader.rank()  // The lowest rank for an export that takes `Staff`.

  fn rules(before: State, after: State, edit tx: saved_state.Tx) {
    // A new table won't compile until it's listed here, with the file that has its rules.
    State {
      last_revision: _,  // revisions
      names: _,          // names
      sites: _,          // catalog
      tasks: _,          // catalog
      lists: _,          // lists
      once_listed: _,    // lists
      picks: _,          // agreeing
      acceptances: _,    // agreeing
      messages: _,       // conversations
      deeds: _,          // conversations
      dismissals: _,     // notices
      days: _,           // days
      log: _,            // log
      day_news: _,       // notices
      offers: _,         // notices
    } = after

    rules_for_names(before, after, edit tx)
    rules_for_catalog(before, after, edit tx)
    rules_for_lists(before, after, edit tx)
    rules_for_edits(before, after, edit tx)
    rules_for_acceptances(before, after, edit tx)
    rules_for_conversations(before, after, edit tx)
    rules_for_revisions(before, after, edit tx)
    rules_for_days(before, after, edit tx)
    rules_for_log(before, after, edit tx)
    rules_for_notices(before, after, edit tx)

    // The proofs in lapsing.stet start from this. The prover also needs such a line here, to pass
    // those in the functions above on to each mutation.
    if not tx.skips_proof {
      proved require after.follows(before)
    }
  }

  fn invariants(before: State, after: State, edit checks: saved_state.Checks) {
    invariants_for_catalog(before, after, edit checks)
    invariants_for_lists(before, after, edit checks)
    invariants_for_revisions(before, after, edit checks)
    invariants_for_days(before, after, edit checks)
    invariants_for_log(before, after, edit checks)

    proved require if before.is_valid() and checks.have_passed() { after.is_valid() }
  }
}

fn is_leader(tx: saved_state.Tx) -> Bool { tx.role >= Role.leader.rank() }

// ## What proofs may rely on

// The invariants keep this true of all the saved rows.
pub spec fn State.is_valid(self) -> Bool {
  0 <= @last_revision
    and (every id: Text { (@sites.row(id)?.revision else 0) <= @last_revision })
    and (every id: Text { (@tasks.row(id)?.revision else 0) <= @last_revision })
    and (every key: (Text, Text, Text) { (@picks.row(key)?.revision else 0) <= @last_revision })
    and (every key: (Text, Text) {
      if @lists.row(key) is some(list) {
        list.revision <= @last_revision
          and every task_id, _ in list.needs { @tasks.row(task_id) is not none }
      }
    })
    and every key: (Text, Text) {
      if @acceptances.row(key) is some(acceptance) { acceptance.revision <= @last_revision }
    }
}

pub proof fn new_state_is_valid() { claim State {}.is_valid() }

// Whatever a plan is made from is as it was in `earlier`, or is gone, or has a revision that hadn't
// been given out then. Picks may be forgotten, but their row only goes when its site does.
pub spec fn State.follows(self, earlier: State) -> Bool {
  last = earlier.last_revision
  last <= @last_revision
    and (every id: Text {
      if @sites.row(id) is some(site) and site.revision <= last {
        earlier.sites.row(id) is some(was)
          and was.revision == site.revision
          and was.details.bottom_minutes == site.details.bottom_minutes
      }
    })
    and (every id: Text {
      if @tasks.row(id) is some(row) and row.revision <= last { earlier.tasks.row(id) == row }
    })
    and (every key: (Text, Text) {
      if @lists.row(key) is some(list) and list.revision <= last {
        earlier.lists.row(key) is some(was)
          and was.revision == list.revision
          and was.needs == list.needs
      }
    })
    and every key: (Text, Text, Text) {
      if @picks.row(key) is some(picked) {
        picked.revision > last
          or earlier.picks.row(key) == picked
          or (earlier.picks.row(key)?.revision == picked.revision and picked.task_ids is none)
      } else {
        earlier.picks.row(key) is none
          or (if @sites.row(key.0) is some(site) { site.revision > last })
      }
    }
}

// So it holds across any number of changes.
pub proof fn following_adds_up(first: State, second: State, third: State) {
  require second.follows(first), third.follows(second)

  claim third.follows(first)
}
