import test_tabs { BrowserTab, css }
import ./cases
import ./helpers { date }
import ./pages { headline, open, open_on, result, sample }

with test_tabs

test "the page says which promises the newcomer breaks, and by how much" {
  tab = open(sample())
  expect headline(tab) == "A breaks 1 promise"
  expect tab.texts(css("[data-trouble=broken] li > *"))
    == ["B", "2 workdays late", "Promised for Jan 8. Ends Jan 12 instead of Jan 8."]
  expect tab.texts(css("[data-trouble=delayed] li > *"))
    == ["C", "Just in time", "Promised for Jan 13. Ends Jan 13 instead of Jan 11."]
  expect tab.count(css("[data-trouble]")) == 2
}

test "the report can be copied" {
  tab = open(sample())
  tab.click("Copy this report")
  expect (tab.copied() else "").contains("Promises it breaks:\n- B: 2 workdays late.")
}

test "with no newcomer, the copied report has just the missed promises, under no heading" {
  tab = open_on(date("01-08"), cases.one_missed())
  tab.click("Copy this report")
  expect tab.copied() == """
    Q1 2027: 1 of 2 promises will be missed.
    - B: 2 workdays late. Promised for Jan 13. Ends Jan 15.
    """
}

fn listed(tab: BrowserTab, trouble: Trouble) -> List<Text> {
  tab.texts(css("[data-trouble={trouble.name}] li > *"))
}

test "work that's freed takes people from a promise below it" {
  tab = open(cases.screens())
  expect headline(tab) == "1 of 2 promises will be missed"
  expect ["API", "UI", "Docs"].map(name => result(tab, name))
    == ["Jan 22", "Feb 12, 2 workdays early", "Feb 19, 10 workdays late"]
}

test "a newcomer can break another team's promise, and let other work end sooner" {
  tab = open(cases.screens_with_sso())
  expect headline(tab) == "SSO breaks 1 promise"
  expect tab.texts(css("[data-trouble] h2"))
    == ["Promises it breaks", "Also delayed", "Ends sooner"]
  expect listed(tab, :broken) == [
    "UI",
    "8 workdays late",
    "Promised for Feb 16. Ends Feb 26 instead of Feb 12. Waits for API.",
  ]
  expect listed(tab, :delayed) == ["API", "Ends Feb 5 instead of Jan 22."]
  expect listed(tab, :sooner)
    == ["Docs", "5 workdays early", "Promised for Feb 5. Ends Jan 29 instead of Feb 19."]
  tab.click("Copy this report")
  copied = tab.copied() else panic("nothing was copied")
  expect copied.contains("Feb 12. Waits for API.\n") and copied.contains("Ends sooner:\n- Docs")
}

test "a newcomer can break a promise that ranks above it" {
  tab = open(cases.launch())
  expect result(tab, "N") == "Jan 6" and result(tab, "Prep") == "Jan 13"
  expect listed(tab, :broken) == [
    "Launch",
    "3 workdays late",
    "Promised for Jan 15. Ends Jan 20 instead of Jan 15. Waits for Prep.",
  ]
}

test "dropping the newcomer frees what waited for it, and Undo brings the waits back" {
  tab = open(cases.chain())
  broken = listed(tab, :broken)
  expect broken
    == ["B", "5 workdays late", "Promised for Jan 15. Ends Jan 22 instead of Jan 8. Waits for N."]
  tab.click("Drop it")
  expect result(tab, "B") == "Jan 8, 5 workdays early"
  tab.click("Undo")
  tab.reload()
  expect listed(tab, :broken) == broken
  expect tab.texts(css(".on-trial small")) == ["Ends Jan 15. Waits for A."]
}
