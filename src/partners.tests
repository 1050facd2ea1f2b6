import test_tabs { css }
import server/scenarios { becomes_true }
import ./expedition { set_up }
import ./main { play }

with scenarios

test "partners are ranked by the minutes saved, and those who don't fit aren't suggested"
    with test_tabs {
  play(() => {
    trip = set_up()
    ann = trip.diver("ann", essential: ["Survey", "Cores"], optional: ["Mosaic", "Probe"])

    // Their essentials take 170 minutes, so there's no time for the mosaic that both would like.
    _ = trip.diver("bo", essential: ["Fluids", "Rocks"], optional: ["Mosaic"])
    _ = trip.diver("cy", essential: ["Cores"], optional: ["Probe", "Mussels"])
    _ = trip.diver("di", essential: ["Mosaic", "Rocks"])
    _ = trip.diver("ed", essential: ["Survey"], optional: ["Mosaic"])

    tab = ann.client.open_tab("/sites/{ann.site_id}")
    expect tab.texts(css(".partner h3")) == ["ed", "cy", "bo"]
    expect tab.texts(css(".saving strong")) == ["130 min", "50 min", "0 min"]
    expect tab.texts(css(".partner .summary")) == [
      "2 shared tasks · 3 h planned · 0 min spare",
      "2 shared tasks · 2 h 15 min planned · 45 min spare",
      "0 shared tasks · 2 h 50 min planned · 10 min spare",
    ]
    expect tab.texts(css(".others span + small"))
      == ["Your essentials and theirs are 15 min too long for one dive."]
  })
}

test "the timeline draws each task to scale, in its owner's lane" with test_tabs {
  play(() => {
    trip = set_up()
    ann = trip.diver("ann", essential: ["Fluids"], optional: ["Survey"])
    _ = trip.diver("bo", essential: ["Survey"], optional: ["Rocks"])
    tab = ann.client.open_tab("/sites/{ann.site_id}")

    for (lane, name, place) in [
      (".lane-both:not(.is-optional)", "Survey", "left: 0%; width: 33.3%;"),
      (".lane-first:not(.is-optional)", "Fluids", "left: 33.3%; width: 25%;"),
      (".lane-second.is-optional", "Rocks", "left: 58.3%; width: 16.7%;"),
    ] {
      expect tab.attribute(css(".block{lane}", text: name), "style") == place
    }

    expect tab.texts(css(".hours span")) == ["0 h", "1 h", "2 h", "3 h"]
  })
}

test "essentials that exactly fill the dive fit, and a tie goes by name" {
  play(() => {
    trip = set_up()
    ann = trip.diver("ann", essential: ["Survey", "Mosaic"])
    for name in ["cy", "di", "bo"] {
      _ = trip.diver(name, essential: ["Survey", "Cores", "Probe"])
    }

    ranked = ann.client.send(Server.partners.at_site(ann.site_id)).ranked
    expect ranked.map(it => it.name).join(" ") == "bo cy di"
    expect ranked.all(it => it.plan.minutes() == 180 and it.plan.saved_minutes() == 60)
  })
}

test "a partner appears on an open screen, and goes when their account is disabled" with test_tabs {
  play(() => {
    trip = set_up()
    tab = trip.diver("ann", essential: ["Survey"]).client.open_tab("/sites/{trip.site_id}")
    expect tab.has_text(css("main"), "You're the first to choose this site.")
    bo = trip.diver("bo", optional: ["Survey"])
    expect becomes_true(20s, () => tab.texts(css(".partner h3")) == ["bo"])
    trip.set_disabled(bo.id, true)
    expect becomes_true(20s, () => tab.count(css(".partner")) == 0)
  })
}

test "someone who hasn't chosen the site sees who has, but no plans" with test_tabs {
  play(() => {
    trip = set_up()
    _ = trip.diver("bo", essential: ["Survey"])
    tab = trip.diver("ann").client.open_tab("/sites/{trip.site_id}")
    expect tab.is_visible("bo") and tab.count(css(".partner")) == 0
  })
}
