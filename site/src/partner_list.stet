// The scientists at a site, with the best partner first.
import avatar { Avatar }
import icons { Icon }
import ../../share/wording { duration }
import ../../src/partners { Matches, Other, Partner }
import ./answer_card { AnswerBadge }
import ./pair_names { Labels, you_and }
import ./timeline { Legend, Timeline }

pub view PartnerList(site_id: Str, matches: Matches) {
  live agreed =
    matches.ranked.first_where(it => it.my_answer == :accepted and it.their_answer == :accepted)
  live rest = matches.ranked.filter(it => it.id != @agreed?.id)

  if @agreed is some(partner) {
    <PartnerCards heading="Your dive" site_id={site_id} partners={[partner]}/>
    if not @rest.is_empty() {
      <PartnerCards heading="If your plans change" site_id={site_id} partners={@rest}/>
    }
  } else if not @rest.is_empty() {
    <PartnerCards heading="Who to dive with" site_id={site_id} partners={@rest}/>
  } else if matches.others.is_empty() {
    <p class="empty">
      "You're the first to choose this site. Partners will appear here as they mark their tasks."
    </p>
  } else {
    <p class="empty">"Nobody here can share a dive with you yet."</p>
  }
}

view PartnerCards(heading: Str, site_id: Str, partners: List<Partner>) {
  <div class="row">
    <h2>{heading}</h2>
    <div class="end"><Legend labels={Labels { first: "You", second: "Partner" }}/></div>
  </div>
  <ol class="partners">
    for partner in partners { <PartnerCard site_id={site_id} partner={partner}/> }
  </ol>
}

view PartnerCard(site_id: Str, partner: Partner) {
  live plan = partner.plan
  live shared = @plan.steps.count(step => step.is_shared())

  <li class="card partner">
    <div class="partner-heading">
      <Avatar name={partner.name}/>
      <div class="who">
        <h3>{partner.name}</h3>
        if not partner.goal.is_blank() { <p class="muted">{partner.goal}</p> }
      </div>
      <p class="saving lane-both" class.is-nothing={@shared == 0}>
        <strong>"{@plan.saved_minutes()} min"</strong>
        " saved"
      </p>
    </div>
    <Timeline plan={@plan} labels={you_and(partner.name)}/>
    if partner.unanswered is some(message) {
      <p class="last-word"><Icon name={icons.message_circle}/><span>{message}</span></p>
    }
    <div class="row">
      <p class="muted summary">
        "{@shared.with_noun("shared task", "shared tasks")} · {duration(@plan.minutes())} planned · {duration(@plan.spare_minutes())} spare"
      </p>
      <AnswerBadge mine={partner.my_answer} theirs={partner.their_answer}/>
      <a
        class="button end"
        href="/sites/{site_id}/with/{partner.id}"
        aria-label="See the plan with {partner.name}"
      >
        "See the plan"
      </a>
    </div>
  </li>
}

pub view OthersHere(site_id: Str, others: List<Other>) {
  if not others.is_empty() {
    <h2>"Also at this site"</h2>
    <ul class="list others">
      for other in others {
        <li>
          <Avatar name={other.name}/>
          <div>
            <span>{other.name}</span>
            match other.obstacle {
              :diving_with(name) => <small>"Diving with {name}."</small>
              :no_list_yet => <small>"Looking for a partner."</small>
              :no_plan(why) => <small>{why.summary()}</small>
            }
          </div>
          if other.obstacle is :no_plan(_) {
            <a
              href="/sites/{site_id}/with/{other.id}"
              aria-label="See why {other.name} doesn't fit"
            >
              "See why"
            </a>
          }
        </li>
      }
    </ul>
  }
}
