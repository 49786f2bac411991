// The 95% range of an inferred grade, starting each time from the ordinary shift.
import test_tabs { open_tab }
import ./helpers { answer_flags, copper_feed, download, fix_all }

with test_tabs

test "the range allows for the other two grades' errors, and not for what's behind the switch" {
  set_time_limit(120s)
  tab = open_tab("/")
  tab.click("Set aside iron in the concentrate")
  inferred = "Iron in the concentrate is set aside, and inferred as 29.0%."
  flag = "{inferred} Its 95% range is 20.9% to 37.0%."
  for (grade, uncertainty) in [("27.1", "0.4"), ("99", "5")] {
    tab.type("Iron grade in the concentrate", grade)
    tab.type("Iron uncertainty in the concentrate", uncertainty)
    expect answer_flags(tab).last() == flag
    expect download(tab).any(line => line.ends_with(",\"{flag}\""))
    tab.set_printing(true)
    expect answer_flags(tab).last() == flag
    tab.set_printing(false)
  }

  for stream in ["feed", "waste"] { tab.click("Fix iron in the {stream}") }
  expect answer_flags(tab).last() == "{inferred} Its 95% range is 27.8% to 30.2%."
}

test "where fixed grades set the split, there's a range until the other two are fixed as well" {
  tab = open_tab("/")
  fix_all(tab, "copper")
  tab.click("Set aside iron in the concentrate")
  inferred = "Iron in the concentrate is set aside, and inferred as 28.8%."
  expect answer_flags(tab) == ["{inferred} Its 95% range is 20.8% to 36.7%."]
  for stream in ["feed", "waste"] { tab.click("Fix iron in the {stream}") }
  expect answer_flags(tab) == [inferred]
}

test "a grade in any stream has a range, which stops at 0%" {
  (fed, aside, grade, range) = each(
    ("0.82", "copper in the feed", "0.772%", "0.671% to 0.878%"),
    ("0.82", "molybdenum in the concentrate", "0.553%", "0.466% to 0.641%"),
    ("0.75", "copper in the waste", "0.0620%", "0% to 0.170%"),
  )

  tab = open_tab("/")
  tab.type(copper_feed, fed)
  tab.click("Set aside {aside}")
  expect answer_flags(tab).map(it => Text(it.cut(',').1 else ""))
    == [" and inferred as {grade}. Its 95% range is {range}."]
}
