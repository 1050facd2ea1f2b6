// What a dive day has on it.
import time { Date }
import ./plan { Plan }

// Two scientists, and the plan that they last agreed. They're in the same order in its steps.
pub data Booking { first_id: Text, second_id: Text, plan: Plan }

// All that a leader's decision about a day depends on. It has no names, and doesn't say whether the
// day is booked or held, since those can change harmlessly.
pub data Slot { date: Date, site_id: Text, booking: Booking? }
