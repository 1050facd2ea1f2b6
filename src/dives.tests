import test_tabs { css }
import server/scenarios { becomes_true }
import ./expedition { agree, ann_and_bo, set_up }
import ./main { play }

with scenarios, test_tabs

test "the board is empty until someone has chosen a site" {
  play(() => {
    expect set_up().leader.open_tab("/dives").is_visible("Nobody has chosen a site yet.")
  })
}

test "the board lists each agreed dive once, and who is still looking" {
  play(() => {
    (trip, ann, bo) = ann_and_bo()
    (cy, di) = (trip.diver("cy", essential: ["Cores"]), trip.diver("di", optional: ["Cores"]))
    (flo, ed) = (trip.diver("flo", essential: ["Probe"]), trip.diver("ed", essential: ["Probe"]))
    agree(bo, ann)
    agree(cy, di)
    ed.accept(flo)
    tab = trip.leader.open_tab("/dives")
    expect tab.texts(css(".stats dd")) == ["2", "95 min", "2"]
    expect tab.texts(css(".dive h3")) == ["ann and bo", "cy and di"]
    expect tab.texts(css(".dive small"))
      == ["2 h 50 min planned · 60 min saved", "35 min planned · 35 min saved"]
    expect tab.texts(css(".unpaired")) == ["Still looking for a partner: ed, flo"]

    trip.set_minutes("Survey", 55)
    expect becomes_true(20s, () => tab.texts(css(".dive h3")) == ["cy and di"])
    expect tab.texts(css(".stats dd")) == ["1", "35 min", "4"]
  })
}

test "a dive's sheet has its tasks in order, and only while it's agreed" {
  play(() => {
    (trip, ann, bo) = ann_and_bo()
    agree(ann, bo)
    tab = trip.leader.open_tab("/dives")
    tab.click("Dive sheet for ann and bo")
    expect tab.texts(css(".planned strong")) == ["Survey", "Fluids", "Cores", "Rocks"]
    expect tab.texts(css(".planned time")) == ["0:00", "1:00", "1:45", "2:20"]
    expect tab.texts(css(".planned .want")).join(", ")
      == "ann: essential, bo: essential, bo: essential, ann: essential, bo: optional"

    bo.withdraw(ann)
    expect becomes_true(20s, () => tab.is_visible("That dive isn't agreed at the moment."))
  })
}

test "a sheet says whose each task is, even if they have the same first name" {
  play(() => {
    (_, ann, bo) = ann_and_bo()
    ann.rename("Ana Silva")
    bo.rename("Ana Colaço")
    agree(ann, bo)
    tab = ann.client.open_tab("/dives/{ann.site_id}/{ann.id}/{bo.id}")
    expect tab.texts(css(".planned .want"))[2..]
      == ["Ana Colaço: essential", "Ana Silva: essential", "Ana Colaço: optional"]
  })
}

test "two people with different names have different labels, wherever their plan is drawn" {
  set_time_limit(2m)
  names: [Str] = ["Ana", "Ana Silva", "Dr. Ana Colaço", "Dr Li", "Dr Wu", "You Chen"]
  at = each(0..names.size)
  (name, partners_name) = (names[at], names[(at + each(1..names.size)) % names.size])
  play(() => {
    (_, ann, bo) = ann_and_bo()
    ann.rename(name)
    bo.rename(partners_name)
    agree(ann, bo)
    tab = ann.client.open_tab("/")
    addresses: List<Text> = [
      "/sites/{ann.site_id}",
      "/sites/{ann.site_id}/with/{bo.id}",
      "/dives",
      "/dives/{ann.site_id}/{ann.id}/{bo.id}",
    ]

    for address in addresses {
      tab.visit(address)
      lanes = tab.texts(css(".lane-names span"))
      expect lanes.size == 2 and lanes[0] != lanes[1]

      // The first task is essential to both.
      wants = tab.texts(css(".planned li:first-child .want"))
      expect wants.is_empty() or wants == lanes.map(label => "{label}: essential")
    }
  })
}
