// Scenes run the real main on a simulated network, disk and clock.
import test_tabs { css }
import server/scenarios
import ./account { joined, signed_in }  // so that stet eval has these
import ./expedition { agree, busy_schedule, team_at_sea }

// Starts the server and runs a scene. Put any settings that the server needs here, as in "LIMIT=5".
pub fn play(scene: fn()) {
  settings: [Str] = [
    "ADMIN_EMAIL=admin@example.com",
    "ADMIN_PASSWORD=a-password",
    "SMTP={scenarios.mail_relay_address("smtp")}",
    "MAIL_FROM=app@example.com",
    "SITE_URL=https://app.example",
  ]

  scenarios.run(main, settings: settings, scene)
}

test "each of a scientist's screens fits on a phone" with scenarios, test_tabs {
  set_time_limit(2m)
  play(() => {
    (_, marisol, tomasz, aiko, _) = team_at_sea()
    agree(marisol, tomasz)
    (site_id, own_id, partner_id) = (marisol.site_id, marisol.id, tomasz.id)
    tab = marisol.client.open_tab("/")
    tab.resize(360, 740)
    addresses: List<Text> = [
      "/",
      "/sites/{site_id}",
      "/sites/{site_id}/list",
      "/sites/{site_id}/with/{aiko.id}",
      "/dives",
      "/dives/{site_id}/{own_id}/{partner_id}",
    ]

    for address in addresses {
      tab.visit(address)
      expect tab.is_visible("Sign out") and not tab.overflows_horizontally(css("html"))
    }
  })
}

test "the schedule, the log and their notices fit on a phone" with scenarios, test_tabs {
  set_time_limit(2m)
  play(() => {
    (trip, marisol, _, _, _) = busy_schedule()
    for client in [copy trip.leader, copy marisol.client] {
      tab = client.open_tab("/")
      tab.resize(360, 740)
      for address in ["/", "/schedule", "/schedule/2027-03-04/log", "/log"] {
        tab.visit(address)
        expect tab.is_visible("Sign out") and not tab.overflows_horizontally(css("html"))
      }
    }
  })
}

test "on a desktop, the schedule has room for a dive of six tasks in three lines"
    with scenarios, test_tabs {
  set_time_limit(2m)
  play(() => {
    tab = busy_schedule().0.leader.open_tab("/schedule")
    tab.resize(1280, 800)
    expect tab.texts(css("#days .tasks"))[0].split(',').list().size == 6
    line = tab.bounding_box(css("#days small", text: "Wednesday")).height
    expect tab.bounding_boxes(css("#days .names"))[0].height < 1.5 * line
    expect tab.bounding_boxes(css("#days .tasks"))[0].height < 2.5 * line
  })
}

test "a task's mark and its button fit on a phone and on a tablet" with scenarios, test_tabs {
  set_time_limit(2m)
  play(() => {
    (trip, marisol, tomasz, aiko, _) = busy_schedule()
    trip.set_out_of_service("Sediment cores", true)
    setup = trip.leader.open_tab("/setup")
    for width in [360, 790, 870] {
      setup.resize(width, 900)
      expect not setup.overflows_horizontally(css("#tasks td:has(.service-mark)"))
    }

    // It's optional for Tomasz, who has a day held with Marisol, and essential to Aiko.
    tab = tomasz.client.open_tab("/")
    tab.resize(360, 740)
    for rest in ["", "/list", "/with/{marisol.id}", "/with/{aiko.id}"] {
      tab.visit("/sites/{trip.site_id}{rest}")
      expect tab.is_visible("Out of service") and not tab.overflows_horizontally(css("html"))
    }
  })
}
