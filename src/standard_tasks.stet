// The standard tasks, which leaders list. Each can be done at any site.
import calls { Edit, Seen }
import fields
import server/backend { Staff, Tx, User }
import ../share/catalog { TaskDetails }
import ./access
import ./account
import ./agreement
import ./lapsing
import ./naming { reads_the_same }
import ./pairs { Pair }
import ./state { State, TaskRow }

pub data StandardTask { key id: Text, details: TaskDetails, is_out_of_service: Bool }

pub StandardTask is fields.Fields

// Gives them by kind, and then in the order that they were added.
pub fn all(db: State) -> List<StandardTask> {
  found = db.tasks.all().map(row => shown(row.key(), row.value()))
  found.sorted_by(it => Int(it.details.kind))
}

fn shown(id: Str, row: TaskRow) -> StandardTask {
  StandardTask { id, details: row.details, is_out_of_service: row.is_out_of_service }
}

export query list(_user: User, db: State) -> List<StandardTask> { all(db) }

export mutation add(_: Staff, edit db: State, edit tx: Tx, details: TaskDetails) -> Text {
  insert(edit db, edit tx, details)
}

pub fn insert(edit db: State, edit tx: Tx, details: TaskDetails) -> Text {
  id = tx.new_id()
  check_name_is_free(db, id, details.name)
  revision = db.next_revision()
  db.tasks.insert(id, TaskRow { details, revision })
  id
}

export mutation update(
  _: Staff,
  edit db: State,
  id: Text,
  change: Edit<TaskDetails>,
) -> TaskDetails {
  saved = access.standard_task(db, id)
  details = change.over(saved.details)
  check_name_is_free(db, id, details.name)
  revision = if details == saved.details { saved.revision } else { db.next_revision() }
  db.tasks.put(id, TaskRow { ..saved, details, revision })
  details
}

export mutation set_out_of_service(_: Staff, edit db: State, id: Text, is_out_of_service: Bool) {
  claim succeeds == ((old db).tasks.row(id) is not none)
  claim if succeeds { pairs.is_marked_out(db, id) == is_out_of_service }
  claim db.tasks.differs_only_at((old db).tasks, id)

  // It changes nobody's list or edits, no day and no logged dive.
  claim identical(db.lists, (old db).lists)
    and identical(db.picks, (old db).picks)
    and identical(db.days, (old db).days)
    and identical(db.log, (old db).log)

  // Putting a task back ends no acceptance, and marking it ends only those of a plan that had it.
  claim every pair: Pair {
    if (old db).is_valid()
        and agreement.has_accepted(old db, pair)
        and pairs.plan_of(old db, pair) is some(plan)
        and pairs.plan_of(db, pair) returns _ {
      agreement.has_accepted(db, pair)
        == (not is_out_of_service or every step in plan.steps { step.task_id != id })
    }
  }

  saved = access.standard_task(db, id)

  // Otherwise a second leader who put the task back would undo the dives agreed since the first
  // did.
  if saved.is_out_of_service == is_out_of_service { return }
  revision = db.next_revision()
  db.tasks.put(id, TaskRow { ..saved, revision, is_out_of_service })
  prove every pair: Pair {
    if (old db).is_valid()
        and agreement.has_accepted(old db, pair)
        and pairs.plan_of(old db, pair) is some(plan)
        and (every step in plan.steps { step.task_id != id })
        and pairs.plan_of(db, pair) returns _ {
      agreement.has_accepted(db, pair)
    }
  } by {
    if pairs.plan_of(old db, pair) is some(plan) {
      lapsing.accepted_plan_stays(old db, db, pair, plan)
    }
  }
}

export mutation remove(staff: Staff, edit db: State, seen: Seen<StandardTask>) {
  id = seen.value.id
  saved = access.standard_task(db, id)
  seen.check_unchanged(shown(id, saved))

  // Otherwise a leader who dives could remove their partner's essential.
  names = access.who_wants(db, staff, id).map(owner_id => account.name_of(db, owner_id))
  if not names.is_empty() {
    fail calls.invalid(
      "{saved.details.name} can't be removed while someone wants it. Ask {names.join(", ")} to take it off their list."
    )
  }

  db.tasks.remove(id)
}

fn check_name_is_free(db: State, own_id: Str, name: Str) {
  if db.tasks.all()
      .any(row => row.key() != own_id and reads_the_same(row.value().details.name, name)) {
    fail calls.invalid("There's already a task with that name.", field: "name")
  }
}
