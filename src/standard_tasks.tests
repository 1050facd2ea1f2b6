import test_tabs { css }
import server/scenarios { kill, start }
import ./account { joined, signed_in }
import ./expedition { set_up }
import ./main { play }

with scenarios

test "a leader adds, edits and removes a standard task" with test_tabs {
  play(() => {
    tab = signed_in("admin").open_tab("/setup")
    tab.click("Add a task")
    tab.type("Name", "Push cores")
    tab.type("Kind", "Sampling")
    tab.type("Minutes", "0")
    tab.click("Save")
    expect tab.is_visible("Enter from 1 to 720 minutes.")
    tab.type("Minutes", "25")
    tab.click("Save")
    expect tab.texts(css("#tasks td"))[..3] == ["Push cores", "Sampling", "25 min"]

    tab.click("Edit Push cores")
    tab.type("Minutes", "70")
    tab.click("Save")
    expect tab.texts(css("#tasks td"))[..3] == ["Push cores", "Sampling", "1 h 10 min"]

    tab.click("Remove Push cores")
    tab.click("Remove task")
    expect tab.is_visible("There are no tasks yet.")
  })
}

test "two tasks can't share a name" with test_tabs {
  play(() => {
    leader = signed_in("admin")
    _ = leader.send(Server.standard_tasks.add(TaskDetails { name: "Push cores", minutes: 25 }))
    tab = leader.open_tab("/setup")
    tab.click("Add a task")
    tab.type("Name", "PUSH CORES")
    tab.type("Minutes", "30")
    tab.click("Save")
    expect tab.is_visible("There's already a task with that name.")
  })
}

test "a second space doesn't make a new name" {
  play(() => {
    leader = signed_in("admin")
    _ = leader.send(Server.standard_tasks.add(TaskDetails { name: "Push cores", minutes: 25 }))
    again = Server.standard_tasks.add(TaskDetails { name: "Push  cores", minutes: 25 })
    expect leader.send(again) fails e and e.message == "There's already a task with that name."
  })
}

test "a scientist can't change the tasks" with test_tabs {
  play(() => {
    details = TaskDetails { name: "Push cores", minutes: 25 }
    (id, ann) = (signed_in("admin").send(Server.standard_tasks.add(details)), joined("ann"))
    change = Edit.of(details, TaskDetails { ..details, minutes: 1 })
    seen = Seen.of(StandardTask { id, details, is_out_of_service: false })
    expect ann.send(Server.standard_tasks.add(details)) fails e and e.kind is :forbidden
    expect ann.send(Server.standard_tasks.update(id, change)) fails e and e.kind is :forbidden
    expect ann.send(Server.standard_tasks.remove(seen)) fails e and e.kind is :forbidden
    expect ann.open_tab("/setup")
      .is_visible("Only an expedition leader can change the sites and tasks.")
  })
}

test "a leader marks a task out of service, which outlasts an edit and a restart, and puts it back"
    with test_tabs {
  play(() => {
    trip = set_up()
    tab = trip.leader.open_tab("/setup")
    expect not tab.is_visible("Out of service")
    tab.click("Mark Cores out of service")
    tab.click("Mark it")
    trip.set_minutes("Cores", 40)
    kill()
    start([])
    tab.reload()
    expect tab.texts(css("#tasks tr:has(.service-mark) strong")) == ["Cores"]
    expect tab.is_visible("Out of service")

    tab.click("Put back Cores")
    expect not tab.is_visible("Out of service") and not trip.standard("Cores").is_out_of_service
  })
}

test "only a leader marks a task out of service, or puts it back" {
  play(() => {
    (trip, is_out) = (set_up(), each(false, true))
    trip.set_out_of_service("Cores", is_out)
    switching = Server.standard_tasks.set_out_of_service(trip.standard("Cores").id, not is_out)
    expect trip.diver("ann", optional: ["Cores"]).client.send(switching) fails e
      and e.kind is :forbidden
    expect trip.standard("Cores").is_out_of_service == is_out
  })
}

test "a task that's out of service can be removed, and then can't be put back" {
  play(() => {
    trip = set_up()
    trip.set_out_of_service("Cores", true)
    cores = trip.standard("Cores")
    trip.leader.send(Server.standard_tasks.remove(Seen.of(cores)))
    expect trip.leader.send(Server.standard_tasks.set_out_of_service(cores.id, false)) fails e
      and e.kind is :not_found
  })
}
