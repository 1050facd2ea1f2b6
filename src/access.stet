// Who may see and do what. Queries and mutations get their rows from these functions, and don't
// test the user themselves. An export that's only for leaders takes `Staff` in place of `User`.
import calls
import ./state { SiteRow, State, TaskRow }

// Everyone who is signed in may see every site and every standard task.
pub fn site(db: State, id: Str) -> SiteRow {
  db.sites.get(id) else fail calls.not_found("That dive site isn't on the list any more.")
}

pub fn standard_task(db: State, id: Str) -> TaskRow {
  db.tasks.get(id) else fail calls.not_found("That task isn't on the list any more.")
}
