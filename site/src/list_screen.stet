// Where a scientist marks the tasks that they want done at a site.
import calls
import drafts
import editing { Draft }
import router
import widgets/dialog
import ../../share/plan { Need }
import ../../share/wording { duration }
import ../../src/lists { Mark, MyList, Wishes }
import ../../src/sites { Site }
import ../../src/standard_tasks { StandardTask }
import ./layout { BackLink, Shell }
import ./service_mark { ServiceMark }
import ./task_icon { TaskIcon }

view ListScreen(site_id: Text) at "/sites/{site_id}/list" in Shell {
  live site = await Server.sites.one(site_id)
  live list = await Server.lists.mine(site_id)
  live popularity = await Server.lists.popularity(site_id)

  <title>"Your tasks at {@site.details.name}"</title>
  <BackLink href="/sites/{site_id}">{@site.details.name}</BackLink>
  <header>
    <hgroup>
      <h1>"Your tasks at {@site.details.name}"</h1>
      <p>
        "Essential tasks are in every plan that you're offered. Optional ones go in if there's time."
      </p>
    </hgroup>
    if @list.is_saved { <LeaveButton site={@site} wishes={@list.wishes}/> }
  </header>
  if @list.choices.is_empty() {
    <p class="empty">"The expedition leader hasn't listed any tasks yet."</p>
  } else {
    <ListForm site={@site} list={@list} popularity={@popularity}/>
  }
}

view ListForm(site: Site, list: MyList, popularity: Map<Text, Int>) {
  var draft = Draft.of(list.wishes)
  live needs = Map.of(@draft.marks.value() else [], it => (it.task_id, it.need))

  fn mark(task_id: Str, need: Need) {
    if need == :skip and not list.wishes.marks.any(saved => saved.task_id == task_id) {
      @draft.marks.retain(row => row.task_id.value() != task_id)
    } else if @draft.marks.find_where(row => row.task_id.value() == task_id) is some(at) {
      @draft.marks[at].need.set(need)
    } else {
      @draft.marks.add().set(Mark { task_id, need })
    }
  }

  // The leader may have removed a task since it was marked, and then it has no row to unmark it by.
  fn forget_removed_tasks() {
    for task_id in copy @needs.keys() {
      if not list.choices.any(choice => choice.id == task_id) { mark(task_id, :skip) }
    }
  }

  fn minutes_marked(need: Need) -> Int {
    list.choices.filter(it => @needs.get(it.id) == need).sum(it => it.details.minutes)
  }

  <div class="with-aside">
    <ul class="card choices">
      for choice in list.choices {
        <ChoiceRow
          choice={choice}
          others={popularity.get(choice.id) else 0}
          need={@needs.get(choice.id) else :skip}
          on.mark={mark(choice.id, value)}
        />
      }
    </ul>
    <form
      class="card"
      edits={edit @draft}
      key={site.id}
      on.submit={
        forget_removed_tasks()
        await Server.lists.save(site.id, form)
        router.push("/sites/{site.id}")
      }
    >
      <Budget
        essential={minutes_marked(:essential)}
        optional={minutes_marked(:optional)}
        limit={site.details.bottom_minutes}
      />
      <div>
        <label>
          "Your goal"
          <textarea value={edit @draft.goal} placeholder="What are you hoping to learn?"></textarea>
        </label>
      </div>
      if list.is_saved {
        <small class="muted">
          "If you change your tasks, your plans here are suggested afresh, and have to be accepted again."
        </small>
      }
      // A question about a change from elsewhere is labeled by its field, so these name the task.
      <div hidden>
        for i, row in @draft.marks {
          choice = list.choices.first_where(it => it.id == row.task_id.value()) else continue
          <select aria-label={choice.details.name} value={edit @draft.marks[i].need}>
            for option in Need.all { <option value={option.name}>{option.label}</option> }
          </select>
        }
      </div>
      <drafts.Autosave name="list"/>
      <footer>
        <button
          type="button"
          on.click={
            form.reset()
            router.push("/sites/{site.id}")
          }
        >
          "Cancel"
        </button>
        <button class="primary">"Save and find partners"</button>
      </footer>
    </form>
  </div>
}

view ChoiceRow(choice: StandardTask, others: Int, need: Need, on.mark: Need) {
  live details = choice.details

  <li>
    <TaskIcon kind={@details.kind}/>
    <div class="choice-text">
      <strong>{@details.name}</strong>
      <small class="muted">
        {duration(@details.minutes)}
        if others > 0 { " · wanted by {others.with_noun("other", "others")}" }
      </small>
      if choice.is_out_of_service and need == :essential {
        <small class="warning">
          "You'll have no plan here until it's back, or isn't essential."
        </small>
      }
    </div>
    if choice.is_out_of_service { <ServiceMark/> }
    <div class="needs" role="radiogroup" aria-label={@details.name}>
      for option in Need.all {
        <label class="need-{option.name}">
          <input
            type="radio"
            name="need-{choice.id}"
            aria-label="{@details.name}: {option.name}"
            checked={option == need}
            on.change={on.mark(option)}
          />
          {option.label}
        </label>
      }
    </div>
  </li>
}

// How much of the dive the marked tasks would take, before any partner's are added.
view Budget(essential: Int, optional: Int, limit: Int) {
  <h2>"Your time"</h2>
  <div class="budget-bar" aria-hidden="true">
    <span
      class="essential"
      class.over={essential > limit}
      style.width="{essential * 100 / limit}%"
    ></span>
    <span class="optional" style.width="{optional * 100 / limit}%"></span>
  </div>
  <dl class="budget">
    <div><dt>"Essential"</dt><dd>{duration(essential)}</dd></div>
    <div><dt>"Optional"</dt><dd>{duration(optional)}</dd></div>
    <div><dt>"Time on the bottom"</dt><dd>{duration(limit)}</dd></div>
  </dl>
  <p role="status" class={if essential > limit { "danger" } else { "muted" }}>
    if essential > limit {
      "Your essentials are {duration(essential - limit)} too long for one dive."
    } else {
      "That leaves {duration(limit - essential)} for a partner's other essentials."
    }
  </p>
}

view LeaveButton(site: Site, wishes: Wishes) {
  live decision = calls.deciding_on(wishes)

  action leave() {
    skip if running

    detail = "Your list here is deleted, any dive that you've agreed here is off, and its day is freed. If you've made that dive, have it logged first."
    if await dialog.confirm(
      "Leave {site.details.name}?",
      detail: detail,
      accept: "Leave",
      is_destructive: true,
    ) {
      await Server.lists.leave(site.id, @decision.seen)
      router.push("/")
    }
  }

  <button on.click={leave()}>"Leave this site"</button>
}
