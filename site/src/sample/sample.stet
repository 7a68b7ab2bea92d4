// An invented half year, for the first visit.
import ../rules/ledger { Ledger }
import ../rules/review { Records, Review }

const logbook: Str = embed "logbook.csv"
const timesheets: Str = embed "timesheets.csv"

pub const sample_records = Records {
  apprentice: "Marisol Vega",
  employer: "Harlan & Pike Electric",
  coordinator: "Dale Okafor",
  step: :third,
  logbook,
  timesheets,
}

pub fn sample_review() -> Review {
  Review.of(sample_records, Ledger([])) else panic("the sample can be read")
}
