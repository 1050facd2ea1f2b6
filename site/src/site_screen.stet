// One site, with the scientist's own list there and the partners that suit it.
import avatar { Avatar }
import ../../share/plan { Need }
import ../../share/wording { duration }
import ../../src/conversation
import ../../src/dives { Scientist }
import ../../src/lists { Mark, MyList }
import ../../src/notices
import ../../src/partners
import ../../src/sites
import ./facts { SiteFacts }
import ./layout { BackLink, Shell }
import ./notice_list { SiteNotices }
import ./partner_list { OthersHere, PartnerList }
import ./seascape { Seascape }
import ./service_mark { ServiceMark }

view SiteScreen(site_id: Text) at "/sites/{site_id}" in Shell {
  live site = await Server.sites.one(site_id)
  live list = await Server.lists.mine(site_id)
  live my_notices = await Server.notices.mine()
  live matches = await Server.partners.at_site(site_id)
  live talking_to = await Server.conversation.partners_at(site_id)

  <title>{@site.details.name}</title>
  <BackLink href="/">"All sites"</BackLink>
  <Seascape class="banner" depth={@site.details.depth}>
    <h1>{@site.details.name}</h1>
    <p>{@site.details.description}</p>
    <SiteFacts details={@site.details}/>
  </Seascape>
  <SiteNotices site_id={site_id} notices={@my_notices}/>
  if @list.is_saved {
    <div class="with-aside">
      <div class="stack">
        <PartnerList site_id={site_id} matches={@matches}/>
        <OthersHere site_id={site_id} others={@matches.others}/>
      </div>
      <aside class="stack">
        <ListSummary site_id={site_id} list={@list}/>
        <Conversations site_id={site_id} partners={@talking_to}/>
      </aside>
    </div>
  } else {
    <div class="empty">
      <p>
        "Mark the tasks that you want done here, and you'll see who you could share a dive with."
      </p>
      <a class="button primary" href="/sites/{site_id}/list">"Choose your tasks"</a>
    </div>
    <OthersHere site_id={site_id} others={@matches.others}/>
  }
}

view ListSummary(site_id: Str, list: MyList) {
  <div class="card stack my-list">
    <div class="row">
      <h2>"Your tasks"</h2>
      <a class="button small end" href="/sites/{site_id}/list" aria-label="Edit your tasks">
        "Edit"
      </a>
    </div>
    if not list.wishes.goal.is_blank() { <p class="muted">{list.wishes.goal}</p> }
    <MarkedTasks list={list} need={:essential}/>
    <MarkedTasks list={list} need={:optional}/>
  </div>
}

view Conversations(site_id: Str, partners: List<Scientist>) {
  if not partners.is_empty() {
    <div class="card stack conversations">
      <h2>"Your conversations"</h2>
      <ul>
        for partner in partners key partner.id {
          <li>
            <Avatar name={partner.name}/>
            <a
              href="/sites/{site_id}/with/{partner.id}#conversation"
              aria-label="Your conversation with {partner.name}"
            >
              {partner.name}
            </a>
          </li>
        }
      </ul>
    </div>
  }
}

view MarkedTasks(list: MyList, need: Need) {
  live marked =
    list.choices.filter(standard => list.wishes.marks.has(Mark { task_id: standard.id, need }))

  if not @marked.is_empty() {
    <div class="marked">
      <h3>"{need.label} · {duration(@marked.sum(it => it.details.minutes))}"</h3>
      <ul>
        for standard in @marked {
          <li>
            <div>
              "{standard.details.name} "
              if standard.is_out_of_service { <ServiceMark/> }
            </div>
            <span class="muted">{duration(standard.details.minutes)}</span>
          </li>
        }
      </ul>
    </div>
  }
}
