// Where a pair stands on their plan, and the buttons to accept it or withdraw.
import calls
import icons { Icon }
import widgets/dialog
import ../../share/plan { Plan }
import ../../share/wording { first_name }
import ../../src/agreement { Answer }
import ../../src/answers
import ../../src/plans { PlanView }
import ./dates { written }

pub view AnswerCard(shown: PlanView, plan: Plan, is_agreed: Bool) {
  live decision = calls.deciding_on(plan)
  live partner = first_name(shown.partner_name)

  action withdraw() {
    skip if running

    detail = "{@partner} will be left without a partner at this site."
    if not is_agreed
        or await dialog.confirm(
          "Call off this dive?",
          detail: detail,
          accept: "Call it off",
          is_destructive: true,
        ) {
      await Server.answers.withdraw(shown.site_id, shown.partner_id)
    }
  }

  <div class="card stack answers" class.is-agreed={is_agreed}>
    <h2 role="status">{headline(shown.my_answer, shown.their_answer, @partner)}</h2>
    <ul>
      <AnswerLine name="You" answer={shown.my_answer}/>
      <AnswerLine name={@partner} answer={shown.their_answer}/>
    </ul>
    if shown.my_answer == :outdated { <Changes lines={shown.changes}/> }
    if shown.why_not_free is some(reason) {
      <p class="alert warning">{reason}</p>
    } else if shown.my_answer == :overtaken {
      <p class="muted">
        "Since you accepted, {@partner} agreed another dive here, which has been made or is now off."
      </p>
    }
    <HeldDayWarning shown={shown}/>
    if shown.my_answer == :accepted {
      <button on.click={withdraw()}>"Withdraw"</button>
      <small class="muted">"If any task changes, you'll both be asked to accept again."</small>
    } else if shown.why_not_free is none {
      <button
        class="primary"
        on.click={await Server.answers.accept(shown.site_id, shown.partner_id, @decision.seen)}
      >
        "Accept this plan"
      </button>
      if shown.accepted_instead is some(name) {
        <small class="muted">"That takes back your acceptance of the plan with {name}."</small>
      }
    }
  </div>
}

fn headline(mine: Answer, theirs: Answer, partner: Str) -> Text {
  match (mine, theirs) {
    (:accepted, :accepted) => "This dive is agreed"
    (:accepted, _) => "Waiting for {partner}"
    (_, :accepted) => "{partner} is waiting for you"
    (:outdated, _) | (_, :outdated) => "The plan has changed"
    (:overtaken, _) => "This plan needs accepting again"
    else => "Does this plan work for you?"
  }
}

// The app can't know that a dive was made until it's logged.
view HeldDayWarning(shown: PlanView) {
  if shown.held_date is some(date) {
    <p class="alert warning held-day">
      if shown.date == date {
        "Agreeing this plan replaces the one held for {written(date)}."
      } else {
        "Agreeing this plan frees {written(date)}, which is held for your other dive here."
      }
      " If you've made that dive, have it logged first."
    </p>
  }
}

view Changes(lines: List<Text>) {
  <div class="changes">
    <h3>"Since you accepted"</h3>
    <ul>
      for i, line in lines key i { <li>{line}</li> }
      if lines.is_empty() {
        <li>"The tasks were edited, but the plan has come out the same."</li>
      }
    </ul>
  </div>
}

view AnswerLine(name: Str, answer: Answer) {
  <li>
    <strong>{name}</strong>
    " "
    match answer {
      :accepted => <span class="success"><Icon name={icons.circle_check}/>"Accepted"</span>
      :outdated | :overtaken => <span class="warning">
        <Icon name={icons.rotate_ccw}/>"To accept again"
      </span>
      :not_yet => <span class="muted"><Icon name={icons.circle_dashed}/>"Not yet"</span>
    }
  </li>
}

// The same in a word or two, for a list of plans. It's blank until someone has accepted.
pub view AnswerBadge(mine: Answer, theirs: Answer) {
  match (mine, theirs) {
    (:accepted, :accepted) => <span class="badge success">"Agreed"</span>
    (:accepted, _) => <span class="badge">"Waiting for them"</span>
    (_, :accepted) => <span class="badge primary">"Waiting for you"</span>
    (:outdated, _) => <span class="badge warning">"Changed: accept again"</span>
    (:overtaken, _) => <span class="badge warning">"Accept again"</span>
    else => {}
  }
}
