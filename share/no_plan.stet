// Why two scientists who have both chosen a site have no plan there, and how each place says so.
// `pairs.why_no_plan` picks the reason.
import ./wording { duration }

pub type NoPlan = too_long(minutes_over: Int) | out_of_service(essential_names: List<Text>)

// For a request that needs a plan.
pub fn NoPlan.refusal(self) -> Text {
  match self {
    :too_long(_) => "Your essentials and theirs no longer fit in one dive."
    :out_of_service(_) => "There's no plan. {@summary()}"
  }
}

// For the site's screen, under the other scientist's name.
pub fn NoPlan.summary(self) -> Text {
  match self {
    :too_long(over) => "Your essentials and theirs are {duration(over)} too long for one dive."
    :out_of_service(names) => "Essential, but out of service: {names.join(", ")}."
  }
}

// For someone who had accepted a plan.
pub fn NoPlan.notice(self, partner: Str, site: Str) -> Text {
  match self {
    :too_long(_) => "Your essentials and {partner}'s no longer fit in one dive at {site}."
    :out_of_service(_) => "You no longer have a plan with {partner} at {site}. {@summary()}"
  }
}
