// How far a scientist has got at each site.
import server/backend { User }
import ./access
import ./account
import ./agreement
import ./partners
import ./sites { Site }
import ./state { State }

pub type Progress =
  | not_chosen
  | no_partners
  | choosing(partner_count: Int, most_saved: Int)
  | waiting(partner_name: Text)
  | agreed(partner_name: Text)

// `scientists` is how many have chosen it, including the viewer.
pub data SiteProgress { site: Site, scientists: Int, progress: Progress }

export query mine(user: User, db: State) -> List<SiteProgress> {
  claim before access.latest_message(_, read_for) { read_for.first_id == user.id }

  sites.all(db).map(site => SiteProgress {
    scientists: access.scientists_at(db, site.id).size,
    progress: progress_at(db, user.id, site.id),
    site,
  })
}

fn progress_at(db: State, user_id: Str, site_id: Str) -> Progress {
  if access.own_list(db, user_id, site_id) is none { return :not_chosen }
  if agreement.agreed_partner(db, site_id, user_id) is some(id) {
    return :agreed(account.name_of(db, id))
  }

  ranked = partners.matches(db, user_id, site_id).ranked
  if ranked.first_where(it => it.my_answer == :accepted) is some(asked) {
    return :waiting(asked.name)
  }

  best = ranked.first() else return :no_partners
  :choosing(ranked.size, best.plan.saved_minutes())
}
