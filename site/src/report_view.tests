import test_tabs { css }
import ./pages { headline, open, sample }

with test_tabs

test "the page says which promises the newcomer breaks, and by how much" {
  tab = open(sample())
  expect headline(tab) == "A breaks 1 promise"
  expect tab.texts(css("[data-trouble=broken] li > *"))
    == ["B", "2 workdays late", "Promised for Jan 8. Ends Jan 12 instead of Jan 8."]
  expect tab.texts(css("[data-trouble=delayed] li > *"))
    == ["C", "Just in time", "Promised for Jan 13. Ends Jan 13 instead of Jan 11."]
  expect tab.count(css("[data-trouble]")) == 2
}

test "the report can be copied" {
  tab = open(sample())
  tab.click("Copy this report")
  expect (tab.copied() else "").contains("Promises it breaks:\n- B: 2 workdays late.")
}
