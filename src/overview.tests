import test_tabs { css }
import server/scenarios
import ./expedition { Diver, set_up }
import ./main { play }

fn card_for(diver: Diver) -> Text {
  diver.client.open_tab("/").texts(css(".progress > *")).join(" | ")
}

test "a site's card follows a scientist from choosing it to agreeing a dive"
    with scenarios, test_tabs {
  play(() => {
    trip = set_up()
    ann = trip.diver("ann")
    expect card_for(ann) == "Choose your tasks | 0 scientists"
    ann.mark(["Survey", "Cores"])
    _ = trip.diver("di", essential: ["Mosaic", "Fluids"])
    expect card_for(ann) == "No partners yet | 2 scientists"

    bo = trip.diver("bo", essential: ["Cores"])
    _ = trip.diver("cy", optional: ["Survey"])
    expect card_for(ann) == "2 partners, saving up to 60 min | 4 scientists"
    ann.accept(bo)
    expect card_for(ann) == "Waiting for bo | 4 scientists"
    bo.accept(ann)
    expect card_for(ann) == "Diving with bo | 4 scientists"

    tab = ann.client.open_tab("/sites/{ann.site_id}")
    expect tab.texts(css(".partner h3")) == ["bo", "cy"]
    expect tab.texts(css("h2"))[..2] == ["Your dive", "If your plans change"]
  })
}
