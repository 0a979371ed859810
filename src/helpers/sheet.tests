// The answer sheet, and its forms for dates.
import test_tabs { BrowserTab }
import ../../share/period { Period, days, on }
import ./forests { Forest }

pub const last_day_field = "Last day, if it’s more than one"

pub fn open_sheet(forest: Forest) -> BrowserTab {
  forest.lena.open_tab("/jobs/{forest.job}?ask={forest.morag}")
}

// What the open form for dates holds.
pub fn fields_of(tab: BrowserTab) -> List<Text> {
  ["Reason", "First day", last_day_field, "How often"].map(label => tab.value(label))
}

pub fn type_range(tab: BrowserTab, row: Str, first: Str, last: Str) {
  tab.type("{row}, first day", "{on(first)}")
  tab.type("{row}, last day", "{on(last)}")
}

pub fn range_in(tab: BrowserTab, row: Str) -> Period {
  days(tab.value("{row}, first day"), tab.value("{row}, last day"))
}

// `type` takes only a real date, so this presses each key, in Chromium.
pub fn key_in(tab: BrowserTab, field: Str, digits: Str) {
  _ = tab.bounding_box(field)
  tab.focus(field)
  for digit in digits.chars { tab.press("{digit}") }
}
