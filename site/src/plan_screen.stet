// A pair's plan, for one of them to look over and accept.
import ../../share/plan { essential_minutes }
import ../../share/wording { duration, first_name }
import ../../src/conversation
import ../../src/plans { PlanView }
import ../../src/sites { Site }
import ./answer_card { AnswerCard }
import ./conversation_card { ConversationCard }
import ./dates { written }
import ./layout { BackLink, Shell }
import ./pair_names { you_and }
import ./plan_overview { Overview }
import ./step_lists { OutOfServiceSteps, StepLists }

view PlanScreen(site_id: Text, partner_id: Text) at "/sites/{site_id}/with/{partner_id}" in Shell {
  live site = await Server.sites.one(site_id)
  live shown = await Server.plans.with_partner(site_id, partner_id)
  live entries = await Server.conversation.with_partner(site_id, partner_id)
  live is_agreed = @shown.my_answer == :accepted and @shown.their_answer == :accepted

  <title>"{@site.details.name} with {@shown.partner_name}"</title>
  <BackLink href="/sites/{site_id}">{@site.details.name}</BackLink>
  <header>
    <hgroup>
      <h1>"{@site.details.name} with {@shown.partner_name}"</h1>
      if not @shown.partners_goal.is_blank() {
        <p>"{first_name(@shown.partner_name)}'s goal: {@shown.partners_goal}"</p>
      }
      if @shown.date is some(date) {
        <p class="dive-date">
          if @is_agreed {
            <span class="badge success">"Booked for {written(date)}"</span>
          } else {
            <span class="badge warning">"No longer agreed"</span>
            " {written(date)} is held for you both."
          }
        </p>
      }
    </hgroup>
  </header>
  if @shown.plan is some(plan) {
    <Overview plan={plan} labels={you_and(@shown.partner_name)}/>
  }
  <div class="with-aside">
    <div class="stack">
      if @shown.plan is some(plan) {
        // The key locks it again each time that it's agreed.
        <StepLists key={@is_agreed} shown={@shown} plan={plan} is_agreed={@is_agreed}/>
      } else if @shown.why_no_plan is some(why) {
        match why {
          :too_long(_) => <TooLong site={@site} shown={@shown}/>
          :out_of_service(_) => <Blocked shown={@shown}/>
        }
      }
    </div>
    <aside class="stack">
      if @shown.plan is some(plan) {
        <AnswerCard shown={@shown} plan={plan} is_agreed={@is_agreed}/>
      }
      <ConversationCard shown={@shown} entries={@entries}/>
    </aside>
  </div>
}

view Blocked(shown: PlanView) {
  <div class="card stack blocked">
    <h2>"An essential task is out of service"</h2>
    <p>
      "A plan has to have all your essentials and theirs. So there's none until the task is put back, or is no longer essential to either of you."
    </p>
    <OutOfServiceSteps shown={shown}/>
    <p><a class="button" href="/sites/{shown.site_id}/list">"Edit your tasks"</a></p>
  </div>
}

view TooLong(site: Site, shown: PlanView) {
  <div class="card stack too-long">
    <h2>"Your essentials and theirs don't fit in one dive"</h2>
    <p>
      "Together they take {duration(essential_minutes(shown.left_out))}, and there's only {duration(site.details.bottom_minutes)} on the bottom. One of you would have to make a task optional."
    </p>
    <ul>
      for step in shown.left_out if step.is_essential() {
        <li>"{step.name}, {duration(step.minutes)}"</li>
      }
    </ul>
    <p><a class="button" href="/sites/{site.id}/list">"Edit your tasks"</a></p>
  </div>
}
