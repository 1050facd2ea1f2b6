// A scientist's list of tasks at one site. Saving a list is how they choose the site.
import calls { Edit, Seen }
import time { Date }
import server/backend { Tx, User }
import ../share/catalog { Description }
import ../share/plan { Need }
import ../share/wording { duration }
import ./access
import ./answers
import ./bookings
import ./done_tasks
import ./standard_tasks { StandardTask }
import ./state { ListRow, State }

pub data Mark { key task_id: Text, need: Need }

// `marks` has each task that has ever been on the list, even if it's now skipped, since a page
// loses a whole draft if a row that it changes has gone. It has no others, so that a leader's new
// task doesn't look like a change to a list that's being edited. It isn't a Map, since a page can't
// keep a draft of one.
pub data Wishes { goal: Description = "", marks: List<Mark> = [] }

pub data MyList { is_saved: Bool, wishes: Wishes, choices: List<StandardTask> }

export query mine(user: User, db: State, site_id: Text) -> MyList {
  saved = access.own_list(db, user.id, site_id)
  MyList {
    is_saved: saved is not none,
    wishes: wishes_of(db, site_id, user.id),
    choices: standard_tasks.all(db),
  }
}

// How many of the other scientists at a site want each task, by its id.
export query popularity(user: User, db: State, site_id: Text) -> Map<Text, Int> {
  Map.of(db.tasks.all().keys(), id => (id, access.others_who_want(db, user.id, site_id, id)))
}

export mutation save(edit db: State, edit tx: Tx, site_id: Text, change: Edit<Wishes>) -> Wishes {
  // Each task is saved as it was marked. The claims about plans start from what's saved.
  spec own_key = (site_id, old tx.user_id)
  claim if succeeds and change.over(wishes_of(old db, site_id, own_key.1)) returns sent {
    db.lists.row(own_key) is some(kept)
      and if sent.marks.all_distinct(mark => mark.task_id) {
        every mark in sent.marks { (kept.needs.get(mark.task_id) else :skip) == mark.need }
      }
  }

  saved = access.own_list(db, tx.user_id, site_id)
  wishes = change.over(wishes_of(db, site_id, tx.user_id))
  var needs = Map.of(wishes.marks, mark => (mark.task_id, mark.need))
  needs.retain((_, need) => need != :skip)
  check_can_be_done(db, site_id, needs)

  revision = if saved is some(was) and was.needs == needs {
    was.revision
  } else {
    db.next_revision()
  }

  put(edit db, site_id, tx.user_id, ListRow { goal: wishes.goal, needs, revision })
  wishes_of(db, site_id, tx.user_id)
}

export mutation leave(edit db: State, edit tx: Tx, site_id: Text, seen: Seen<Wishes>) {
  // With no list here, they have no plan here, and so no dive.
  claim if succeeds { db.lists.row((site_id, old tx.user_id)) is none }

  if access.own_list(db, tx.user_id, site_id) is none { return }
  seen.check_unchanged(wishes_of(db, site_id, tx.user_id))
  answers.withdraw_any(edit db, edit tx, site_id)
  remove(edit db, site_id, tx.user_id)
}

pub fn put(edit db: State, site_id: Str, scientist_id: Str, list: ListRow) {
  remember_tasks(edit db, site_id, scientist_id)
  db.lists.put((site_id, scientist_id), list)
  done_tasks.drop_spent_offers(edit db, site_id, scientist_id)
}

// Takes someone off a site. Their day there is then free, even if they come back.
pub fn remove(edit db: State, site_id: Str, scientist_id: Str) {
  claim every date: Date {
    if db.days.row(date) is some(day) { not day.is_for(site_id, scientist_id) }
  }

  remember_tasks(edit db, site_id, scientist_id)
  db.lists.remove((site_id, scientist_id))
  bookings.release(edit db, site_id, scientist_id)
  done_tasks.drop_spent_offers(edit db, site_id, scientist_id)
}

fn remember_tasks(edit db: State, site_id: Str, scientist_id: Str) {
  key = (site_id, scientist_id)
  if db.lists.has(key) {
    db.once_listed.put(key, ever_listed(db, site_id, scientist_id))
  }
}

fn ever_listed(db: State, site_id: Str, scientist_id: Str) -> List<Text> {
  earlier = db.once_listed.get((site_id, scientist_id)) else []
  present = db.lists.get((site_id, scientist_id))?.needs.keys() else []
  earlier + present.filter(id => not earlier.has(id))
}

fn wishes_of(db: State, site_id: Str, scientist_id: Str) -> Wishes {
  list = db.lists.get((site_id, scientist_id))
  marks = ever_listed(db, site_id, scientist_id)
    .map(task_id => Mark { task_id, need: list?.need(task_id) else :skip })
  Wishes { goal: list?.goal else "", marks }
}

fn check_can_be_done(db: State, site_id: Str, needs: Map<Text, Need>) {
  if needs.is_empty() {
    fail calls.invalid("Mark at least one task as essential or optional.")
  }

  var essential_minutes = 0
  for task_id, need in needs {
    minutes = access.standard_task(db, task_id).details.minutes
    if need == :essential { essential_minutes += minutes }
  }

  limit = access.site(db, site_id).details.bottom_minutes
  if essential_minutes > limit {
    fail calls.invalid(
      "Your essentials take {duration(essential_minutes)}, and a dive here has only {duration(limit)}. Make some of them optional."
    )
  }
}
