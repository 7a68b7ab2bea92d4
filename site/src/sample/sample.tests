import ../rules/entries { excess_of }
import ../rules/standing { standing_of }

test "the sample's raise turns on three of its twelve disputes" {
  ledger = sample_review().ledger
  expect (ledger.account(:logbook).pasted, ledger.account(:timesheets).pasted) == (1006_75, 987_00)
  expect ledger.credit(:total) == 763_00

  found = standing_of(ledger, :third)
  expect found.disputes.size == 12
  expect found.with_urgency(:phone).map(it => excess_of(it.dispute.parts)) == [16_00, -8_00, 7_00]
}
