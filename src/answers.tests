import calls { Edit }
import tasks
import server/scenarios { kill, start }
import ../share/catalog { SiteDetails, TaskDetails }
import ./account { signed_in }
import ./expedition { agree, ann_and_bo, board, set_up, three_alike }
import ./main { play }
import ./sites
import ./edits
import ./standard_tasks

with scenarios

test "a dive is agreed once both have accepted, and until either withdraws" {
  play(() => {
    (_, ann, bo) = ann_and_bo()
    expect ann.answers(bo) == (:not_yet, :not_yet)
    ann.accept(bo)
    ann.accept(bo)
    expect ann.answers(bo) == (:accepted, :not_yet) and bo.answers(ann) == (:not_yet, :accepted)
    bo.accept(ann)
    kill()
    start([])
    expect ann.answers(bo) == (:accepted, :accepted)
    ann.withdraw(bo)
    expect ann.answers(bo) == (:not_yet, :accepted)
  })
}

type Change = longer_task | shorter_dive | new_optional | weaker_essential

test "after any change to the tasks both accept again, even if it's undone" {
  play(() => {
    (trip, ann, bo) = ann_and_bo()
    agree(ann, bo)
    match each(Change.longer_task, :shorter_dive, :new_optional, :weaker_essential) {
      :longer_task => trip.set_minutes("Rocks", 31)
      :shorter_dive => trip.set_bottom_minutes(179)
      :new_optional => bo.mark(["Survey", "Fluids"], optional: ["Rocks", "Probe"])
      :weaker_essential => bo.mark(["Survey"], optional: ["Fluids", "Rocks"])
    }

    expect ann.answers(bo) == (:outdated, :outdated)
    trip.set_minutes("Rocks", 30)
    trip.set_bottom_minutes(180)
    bo.mark(["Survey", "Fluids"], optional: ["Rocks"])
    expect ann.answers(bo) == (:outdated, :outdated)
    bo.accept(ann)
    expect ann.answers(bo) == (:outdated, :accepted)
    ann.accept(bo)
    expect ann.answers(bo) == (:accepted, :accepted)
  })
}

type Detour = leave | be_disabled | remove_and_add | move_and_start_over | rename_task

test "a plan that comes back just as it was still has to be accepted again" {
  play(() => {
    var (trip, ann, bo) = ann_and_bo()
    agree(ann, bo)
    (plan, rocks) = (ann.plan(bo), trip.standard("Rocks"))
    match each(Detour.leave, :be_disabled, :remove_and_add, :move_and_start_over, :rename_task) {
      :leave => bo.leave()
      :be_disabled => {
        for is_off in [true, false] { trip.set_disabled(bo.id, is_off) }
        bo.client = signed_in("bo")
      }
      :remove_and_add => {
        bo.remove_task(ann, "Rocks")
        bo.add_task(ann, "Rocks")
      }
      :move_and_start_over => {
        bo.reorder(ann)
        bo.start_over(ann)
      }
      :rename_task => {
        (was, now) = (rocks.details, TaskDetails { ..rocks.details, name: "Stones" })
        _ = trip.leader.send(Server.standard_tasks.update(rocks.id, Edit.of(was, now)))
        _ = trip.leader.send(Server.standard_tasks.update(rocks.id, Edit.of(now, was)))
      }
    }

    bo.mark(["Survey", "Fluids"], optional: ["Rocks"])
    expect ann.plan(bo) == plan
    expect ann.answers(bo).0 == :outdated and ann.answers(bo).1 != :accepted
    bo.accept(ann)
    expect ann.answers(bo) == (:outdated, :accepted)
    ann.accept(bo)
    expect ann.answers(bo) == (:accepted, :accepted)
  })
}

test "a change that isn't to their tasks leaves a dive agreed" {
  play(() => {
    (trip, ann, bo) = ann_and_bo()
    agree(ann, bo)
    trip.set_minutes("Mosaic", 5)  // It would now fit, but it isn't what they agreed to.
    trip.set_minutes("Rocks", 30)
    bo.mark(["Survey", "Fluids"], optional: ["Rocks"], goal: "Iron")
    _ = trip.diver("cy", essential: ["Survey"])
    bo.rename("Bodil")
    was = trip.leader.send(Server.sites.one(trip.site_id)).details
    _ = trip.leader.send(Server.sites.update(trip.site_id, Edit.of(was, SiteDetails {
      ..was,
      name: "Arc",
      description: "Hot",
      depth: 10,
    })))

    expect ann.answers(bo) == (:accepted, :accepted)
  })
}

test "a plan isn't accepted if it has changed since it was seen, or no longer fits" {
  play(() => {
    (trip, ann, bo) = ann_and_bo()
    late = Server.answers.accept(ann.site_id, bo.id, Seen.of(ann.plan(bo)))
    trip.set_minutes("Fluids", 50)
    expect ann.client.send(late) fails e and e.code == "changed_elsewhere"
    trip.set_minutes("Fluids", 86)
    expect ann.client.send(late) fails e
      and e.message == "Your essentials and theirs no longer fit in one dive."
  })
}

test "nobody has two dives at one site" {
  play(() => {
    (trip, ann, bo) = ann_and_bo()
    cy = trip.diver("cy", essential: ["Survey"])
    ann.accept(cy)
    ann.accept(bo)
    expect cy.answers(ann) == (:not_yet, :not_yet)
    ann.withdraw(cy)
    bo.accept(ann)
    expect ann.answers(bo) == (:accepted, :accepted)

    expect ann.accept(cy) fails e
      and e.message == "You've agreed to dive here with bo. Withdraw from that dive first."
    expect cy.accept(ann) fails e and e.message == "ann has agreed to dive here with bo."
    bo.withdraw(ann)
    agree(cy, ann)
    expect ann.answers(cy) == (:accepted, :accepted)
  })
}

test "once a partner has agreed another dive, there's no dive with them until one accepts again" {
  play(() => {
    (_, ann, bo, cy) = three_alike()
    ann.accept(bo)
    if each(true, false) { agree(bo, cy) } else { agree(cy, bo) }
    cy.withdraw(bo)
    bo.accept(ann)
    expect board(ann).is_empty()
    ann.accept(bo)
    expect board(ann) == ["ann and bo"]
  })
}

test "an acceptance outlasts a partner's accepting another plan, and their dive at another site" {
  play(() => {
    (trip, ann, bo, cy) = three_alike()
    ann.accept(bo)
    bo.accept(cy)
    pit = trip.with_site("Snake Pit")
    for diver in [bo, cy] { diver.at(pit).mark(["Survey"]) }
    agree(bo.at(pit), cy.at(pit))
    bo.accept(ann)
    expect board(ann) == ["ann and bo", "bo and cy"]
  })
}

test "when four people all accept each other at once, each has at most one dive" {
  play(() => {
    trip = set_up()
    team = ["ann", "bo", "cy", "di"].map(name => trip.diver(name, essential: ["Survey"]))
    seen = Seen.of(team[0].plan(team[1]))
    simulate(only: [], () => {
      replies = tasks.map_index(
        16,
        n => team[n / 4].client.post_call(
          Server.answers.accept(trip.site_id, team[n % 4].id, seen)
        ),
      )

      expect replies.all(reply => reply.status() is 200 | 400)
    })

    expect team.any(
      one => team.any(other => other.id != one.id and one.answers(other).0 == :accepted)
    )

    for one in team {
      expect team.count(other => other.id != one.id and one.answers(other).0 == :accepted) <= 1
      expect team.count(
        other => other.id != one.id and one.answers(other) == (:accepted, :accepted)
      ) <= 1
    }
  })
}

test "an acceptance that races with its partner's other dive is refused, or has to be given again" {
  play(() => {
    (trip, ann, bo, cy) = three_alike()
    bo.accept(cy)
    seen = Seen.of(ann.plan(bo))
    simulate(only: [], () => {
      _ = tasks.map_index(2, n => if n == 0 {
        reply = ann.client.post_call(Server.answers.accept(trip.site_id, bo.id, seen))
        expect reply.status() is 200 | 400
      } else {
        cy.accept(bo)
      })
    })

    cy.withdraw(bo)
    bo.accept(ann)
    expect board(ann).is_empty()
  })
}

type Rival = edit_plan | change_task | break_task | leave

test "an acceptance that races with a change never counts for the changed plan" {
  rival = each(Rival.edit_plan, :change_task, :break_task, :leave)
  play(() => {
    (trip, ann, bo) = ann_and_bo()
    bo.accept(ann)
    (seen, rocks) = (Seen.of(ann.plan(bo)), trip.standard("Rocks").id)
    simulate(only: [], () => {
      _ = tasks.map_index(2, n => if n == 0 {
        reply = ann.client.post_call(Server.answers.accept(trip.site_id, bo.id, seen))
        expect reply.status() is 200 | 400 | 404
      } else {
        match rival {
          :edit_plan => bo.client.send(Server.edits.remove_task(trip.site_id, ann.id, rocks))
          :change_task => trip.set_minutes("Rocks", 31)
          :break_task => for is_out in [true, false] { trip.set_out_of_service("Rocks", is_out) }
          :leave => bo.leave()
        }
      })
    })

    bo.mark(["Survey", "Fluids"], optional: ["Rocks"])
    bo.accept(ann)
    expect ann.answers(bo).0 != :accepted
  })
}

test "nobody dives with themselves, or with someone who has left" {
  play(() => {
    (_, ann, bo) = ann_and_bo()
    agree(ann, bo)
    seen = Seen.of(ann.plan(bo))
    expect ann.client.send(Server.answers.accept(ann.site_id, ann.id, seen)) fails e
      and e.message == "A dive needs two scientists."

    bo.leave()
    expect ann.client.send(Server.answers.accept(ann.site_id, bo.id, seen)) fails e
      and e.kind is :not_found
    bo.mark(["Survey", "Fluids"], optional: ["Rocks"])
    expect ann.answers(bo) == (:outdated, :not_yet)
  })
}

test "a plan with no tasks can't be accepted" {
  play(() => {
    trip = set_up()
    (ann, bo) = (trip.diver("ann", optional: ["Probe"]), trip.diver("bo", optional: ["Probe"]))
    ann.remove_task(bo, "Probe")
    expect bo.accept(ann) fails e and e.message == "There's nothing in this plan. Add a task first."
  })
}
