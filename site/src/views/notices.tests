import test_tabs { css, open_tab }
import ../helpers {
  answer_flags, answer_heading, copper_feed, fix_all, open_example, ore_fed, type_grades,
}
import ../rules/assay { Grade }
import ../rules/samples { address_of, all_fixed, all_loose, sample_of }

with test_tabs

const adjusted_too_full = "Once adjusted, the three metals in the concentrate weigh more than the whole of it, so this answer can't be right."

test "an unfinished sheet takes the answer away, and says what's missing" {
  tab = open_tab("/")
  expect tab.count(css(".diagram")) == 1
  tab.type("Iron grade in the waste", "")
  tab.type(ore_fed, "-5")
  expect answer_heading(tab) == "Waiting for 2 figures" and tab.count(css(".diagram")) == 0
  expect tab.texts(css("#answer li"))
    == ["Ore fed, in tonnes can't be negative.", "Iron grade in the waste is empty."]
  tab.click("Clear")
  expect answer_heading(tab) == "Waiting for 19 figures"
}

test "four unfinished figures are listed, and five aren't" {
  tab = open_tab("/")
  type_grades(tab, "Iron", ["", "", ""])
  tab.type("Copper uncertainty in the feed", "2%")
  expect answer_heading(tab) == "Waiting for 4 figures"
  expect tab.texts(css("#answer :is(li, p)")) == [
    "Copper uncertainty in the feed is in percentage points, with no % sign. 2% of a grade of 0.8 is 0.016.",
    "Iron grade in the feed is empty.",
    "Iron grade in the concentrate is empty.",
    "Iron grade in the waste is empty.",
  ]

  tab.type(ore_fed, "")
  expect answer_heading(tab) == "Waiting for 5 figures"
  expect tab.texts(css("#answer :is(li, p)")) == [
    "Fill in the assay sheet, or start from one of the shifts at the top. The answer appears as you type.",
  ]
}

test "one metal out of range is flagged beside the answer" {
  tab = open_tab("/")
  expect answer_flags(tab).size == 0
  tab.click("Iron out of range")
  expect tab.texts(css(".answer .flag")) == [
    "Iron is out of range. At 2.87%, the feed is leaner than both of its products (27.1% and 2.95%).",
  ]
}

test "assays that ask for a negative tonnage get flags and no tonnages" {
  tab = open_example("Swapped labels")
  expect answer_heading(tab) == "No real split fits these assays"
  expect tab.has_text(css("#answer"), "leaves the concentrate with nothing")
  expect answer_flags(tab).size == 3 and tab.count(css(".diagram")) == 0
}

test "fixed metals that conflict each say what they allow" {
  tab = open_tab("/")
  fix_all(tab, "copper")
  expect tab.count(css(".diagram")) == 1
  fix_all(tab, "iron")
  expect answer_heading(tab) == "The fixed grades can't all be right"
  expect tab.texts(css("#answer li")) == [
    "Copper's fixed grades allow only a split of 2.60%.",
    "Iron's fixed grades allow only a split of 2.77%.",
  ]

  tab.click("Fix iron in the waste")
  expect tab.count(css(".diagram")) == 1
}

test "a fixed metal that's out of range allows no split" {
  tab = open_example("Iron out of range")
  fix_all(tab, "iron")
  expect tab.texts(css("#answer li")) == ["Iron's fixed grades allow no split at all."]
}

test "products that are alike can't reveal the split" {
  tab = open_tab("/")
  for (metal, grade) in [("Copper", "0.085"), ("Iron", "2.95"), ("Molybdenum", "0.0068")] {
    tab.type("{metal} grade in the concentrate", grade)
  }

  expect answer_heading(tab) == "These assays can't reveal the split"
}

test "a stream that's too full and reversed products are pointed out" {
  tab = open_tab("/")

  // The lab's grades come to just 100%, and the adjusted ones to 100.11%.
  tab.type("Iron grade in the concentrate", "70.99")
  expect answer_flags(tab) == [adjusted_too_full]
  tab.type("Iron grade in the concentrate", "71")
  expect answer_flags(tab) == ["The three grades in the concentrate add up to more than 100%."]
  tab.type("Copper grade in the concentrate", "0.085")
  tab.type("Copper grade in the waste", "28.4")
  expect answer_flags(tab)
    == ["The concentrate has less copper than the waste. Check whether their labels were swapped."]
}

test "two fixed grades allow a stretch of splits, which another metal can miss" {
  tab = open_example("Fixed by the umpire")
  tab.type("Iron grade in the feed", "4")
  fix_all(tab, "iron")
  expect tab.texts(css("#answer li")) == [
    "Copper's fixed grades allow a split from 0.00% to 3.06%.",
    "Iron's fixed grades allow only a split of 4.35%.",
  ]
}

test "a feed that's richer than the concentrate would leave negative waste" {
  tab = open_tab("/")
  for (metal, grade) in [("Copper", "30"), ("Iron", "29"), ("Molybdenum", "0.7")] {
    tab.type("{metal} grade in the feed", grade)
  }

  expect tab.has_text(css("#answer"), "leaves the waste with nothing")
  expect answer_flags(tab).size == 3 and tab.count(css(".diagram")) == 0
}

test "an answer whose metals outweigh their stream is flagged" {
  tab = open_tab("/")
  tab.type(copper_feed, "2.1")
  tab.type("Copper uncertainty in the concentrate", "30")
  expect tab.texts(css(".concentrate .tonnes")) == ["2 393 t", "1 935.89 t", "649.1 t", "14.463 t"]
  expect answer_flags(tab) == [adjusted_too_full]
}

test "fixed metals that only just conflict are shown with enough decimals to see it" {
  tab = open_tab("/")
  tab.type("Iron grade in the feed", "3.577")
  fix_all(tab, "copper")
  fix_all(tab, "iron")
  expect tab.texts(css("#answer li")) == [
    "Copper's fixed grades allow only a split of 2.5958%.",
    "Iron's fixed grades allow only a split of 2.5963%.",
  ]
}

test "however close two conflicting splits are, the lower one reads as lower" {
  whole = Int(10).pow(each(2..=7))
  part = each(1, whole / 3, whole - 2)
  lower = all_fixed(Grade.units(part), Grade.units(whole - 1), 0)
  higher = all_fixed(Grade.units(part + 1), Grade.units(whole), 0)
  tab = open_tab(address_of(sample_of(lower, higher, all_loose(1, 1, 1))))
  shown = tab.texts(css("#answer li"))
    .filter_map(it => (try it.cut_last(' ').1).replace("%.", "").to_float())
  expect shown.size == 2 and shown[0] < shown[1]
}

test "products are alike if only an incomplete metal tells them apart" {
  tab = open_tab("/#assays=100_aside-2_1_4_1_1_1{"_1_0.1".repeat(6)}_end")
  expect answer_heading(tab) == "These assays can't reveal the split"
  expect tab.has_text(css("#answer"), "Every metal with all three grades has the same grade")
}

test "the lab's figures are flagged while they're set aside, unless they can't be read" {
  tab = open_tab("/")
  tab.click("Set aside copper in the waste")
  tab.type("Copper grade in the waste", "98")
  expect answer_flags(tab)[..3] == [
    "Copper is out of range. At 0.82%, the feed is leaner than both of its products (28.4% and 98%).",
    "The three grades in the waste add up to more than 100%.",
    "The concentrate has less copper than the waste. Check whether their labels were swapped.",
  ]

  expect answer_flags(tab).size == 4 and tab.count(css(".sheet .flag")) == 1
  tab.type("Copper grade in the waste", "980")
  expect answer_flags(tab).size == 1 and tab.count(css(".sheet .flag")) == 0
}
