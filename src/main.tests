// Scenes run the real main on a simulated network, disk and clock.
import test_tabs { css }
import server/scenarios
import ./account { joined, signed_in }  // so that stet eval has these
import ./answers { agree }
import ./expedition { team_at_sea }

// Starts the server and runs a scene. Put any settings that the server needs here, as in "LIMIT=5".
pub fn play(scene: fn()) {
  settings: [Str] = [
    "ADMIN_EMAIL=admin@example.com",
    "ADMIN_PASSWORD=a-password",
    "SMTP={scenarios.mail_relay_address("smtp")}",
    "MAIL_FROM=app@example.com",
    "SITE_URL=https://app.example",
  ]

  scenarios.run(main, settings: settings, scene)
}

test "each of a scientist's screens fits on a phone" with scenarios, test_tabs {
  set_time_limit(2m)
  play(() => {
    team = team_at_sea()
    agree(team[0], team[1])
    (site_id, own_id, partner_id) = (team[0].site_id, team[0].id, team[1].id)
    tab = team[0].client.open_tab("/")
    tab.resize(360, 740)
    addresses: List<Text> = [
      "/",
      "/sites/{site_id}",
      "/sites/{site_id}/list",
      "/sites/{site_id}/with/{team[2].id}",
      "/dives",
      "/dives/{site_id}/{own_id}/{partner_id}",
    ]

    for address in addresses {
      tab.visit(address)
      expect tab.is_visible("Sign out") and not tab.overflows_horizontally(css("html"))
    }
  })
}
