// The list of apprentices.
import unicode
import ./files { ApprenticeFile }
import ./program { Step }
import ./standing { Outlook }

pub data Listing { key: Text, name: Text, employer: Text, step: Step, finding: Text, calls: Int }

pub fn listing_of(key: Str, file: ApprenticeFile) -> Listing {
  records = file.review.records
  standing = file.standing()
  Listing {
    key,
    name: records.apprentice,
    employer: records.employer,
    step: records.step,
    finding: if file.is_complete() { "Complete" } else { in_brief(standing.outlook) },
    calls: if file.is_complete() { 0 } else { standing.with_urgency(:phone).size },
  }
}

table in_brief(outlook: Outlook) -> Text {
  :met                  => "Earned"
  :assured or :in_doubt => "Not yet confirmed"
  :short                => "Not earned"
}

// Those with calls come first, and each group goes by name.
pub fn in_order(listings: [Listing]) -> List<Listing> {
  claim is_permutation(result, listings)
  claim every i in 1..result.size { result[i].calls <= 0 or result[i - 1].calls > 0 }

  listings
    .sorted_by(it => unicode.name_key(it.name))
    .sorted_by(it => if it.calls > 0 { 0 } else { 1 })
}

test "the number of calls doesn't change the order within a group, and nor do capitals" {
  listings = [("al", 0), ("Di", 5), (" Ed", 0), ("cy", 1), ("Bo", 0)].map(((name, calls)) => {
    Listing { key: name, name, employer: "", step: :second, finding: "", calls }
  })

  expect in_order(listings).map(it => it.name) == ["cy", "Di", "al", "Bo", " Ed"]
}
