// Who may see and do what. Queries and mutations get their rows from these functions, and don't
// test the user themselves. An export that's only for leaders takes `Staff` in place of `User`.
import calls
import ./state { SiteRow, State }

// Everyone who is signed in may see every site.
pub fn site(db: State, id: Str) -> SiteRow {
  db.sites.get(id) else fail calls.not_found("That dive site isn't on the list any more.")
}
