import test_tabs { css }
import ../helpers { accounts, grant, open_with, replace_records, total_confirmed }
import ../rules/helpers as examples { apprentice_a, summer }

with test_tabs

test "a late Saturday alone is pointed out, and isn't credited" {
  (is_whole, line, account) =
    each((true, 146, "1,166.00 240.00 926.00 0.00"), (false, 31, "246.00 240.00 6.00 0.00"))
  records = summer(is_whole: is_whole)
  notice = "Dated in closed weeks, but no raise had it, and none can: Line {line}"
  tab = open_with(apprentice_a())
  grant(tab)
  expect not tab.is_visible(css(".late"))
  replace_records(tab, "{records.logbook}3/7/26, Conduit, 6", records.timesheets)
  expect tab.texts(css(".late")) == [notice]
  tab.click("Match the records")
  expect tab.texts(css(".late")) == [notice]
  expect total_confirmed(tab) == "260.00" and accounts(tab)[0] == account
  expect tab.is_visible("The two records agree in every week.")
}
