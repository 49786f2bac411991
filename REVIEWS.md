# Reviews

## 2027-01-09, of 96dcb44
Two bugs, one rare and one small. No split, tonnage or refusal was found to be wrong, beyond the rounding noted below.

### What I tried
All of it was on the built page, in Chromium.
- About 3,700 lifelike, round and extreme sheets, with grades fixed and set aside, against a least-squares model written apart from the program. I compared the refusals, tonnages, misfits, ranges and out-of-range flags, and checked the proved rules too: the tonnages add up, none is negative, and no fixed grade moves. The bands and the CSV were compared with every choice of decimals.
- Two tabs, a frozen tab, going Back to a page whose sheet had since changed, Undo and Redo, 21 links in a row, damaged and older links, a saved sheet cut short, and storage that's full.
- Odd ways to write a number, the keyboard, and a billion tonnes to three decimals on a 320-pixel phone and with the print styles.

### Bugs
**1. When the browser's storage is nearly full, a link or an example loses the typed sheet, and the page says that it's kept.** This needs something else at the same site to have filled the storage, so it's rare.
- **Input.** In "An ordinary shift", make Ore fed 11111 and copper's feed 0.91. Leave 100 characters of storage free, by running this in the console:

      let s = ""; for (let n = 1 << 22; n >= 1; n >>= 1) try { localStorage.fill = s + "x".repeat(n); s = localStorage.fill } catch {}; localStorage.fill = s.slice(100)

  Then open this link, or click "A suspect sample", and reload:

      /#assays=22222_0.82_0.015_28.4_0.3_0.085_0.004_3.62_0.08_27.1_0.4_2.95_0.07_0.021_0.001_0.61_0.02_0.0068_0.0005_end
- **Right answer.** The 11111 t sheet is under Earlier sheets, as README.md says of a sheet that a link or an example replaces. If it can't be kept, the page should say so, as it does when the sheet itself can't be saved.
- **What it did.** The link's toast said "Any figures that they replaced are under Earlier sheets", that menu appeared, and the masthead said "They're saved in this browser". After the reload there was no Earlier sheets and no Undo. The 11111 t sheet, which had been safely saved, was gone. The example lost it too, with no warning.

**2. The page and the CSV can give different figures for the same move.** It's one in the last digit, when a move falls exactly on a half. Three of the generated sheets showed it.
- **Input.** Open this link, and download the CSV:

      /#assays=96000_2.9_fixed_20_fixed_1_fixed_4.843_0.04_30_fixed_2_fixed_0.109_0.001_1_0.02_0.01_0.0005_end
- **Right answer.** Iron's feed moves by 0.043 ÷ 0.04 = 1.075 times its uncertainty. That should be 1.08 in both places, since the page gives other halves that way, such as 0.625 as 0.63.
- **What it did.** The verdict says "by 1.07 times its uncertainty" and step 3 has −1.07σ, but the CSV has -1.08.

### Gaps for the owner to decide
README.md names each of these, or allows it, but they could hurt a user.
1. **An inferred grade's range can be far too narrow, and its flag doesn't say so.** In "An ordinary shift", set iron's concentrate aside. The flag gives 29.0%, running "from 27.8% to 30.2%". With the stated errors of iron's other two grades, a 95% range is about 21% to 37%. The lab's 27.1%, which is sound, looks ruled out.
2. **The waste isn't always rounded to the nearest, as the ticket asks.** In "An ordinary shift", make Ore fed 2500 and choose Whole tonnes. Molybdenum is really 0.548, 0.387 and 0.161 t, and shows as 1, 0 and 1 t. So the 70.7% that was recovered is "0 t", and the 29.3% that was lost is "1 t". Iron's waste of 72.338 t shows as 73 t. This is the price of tonnages that add up, and the CSV doesn't mention it.
3. **A metal that reads 0 everywhere counts as a cross-check.** In "An ordinary shift", make all three molybdenum grades 0 ± 0.001, and iron's feed 3.83. The verdict is "The assays agree", but with those zeros fixed it's "barely agree", at the same split. With iron's feed set aside, it says that they agree, though copper alone tells the split.
4. **Earlier sheets drops a typed sheet without a word.** Type a sheet and open 21 different links. The typed one is gone, while 20 sheets that their links could bring back are kept.
5. **The last chosen decimal can be wrong well short of a billion tonnes.** "An ordinary shift" with 5000000 t and 3 decimals gives 128 975.980 t of concentrate, where the best fit is 128 975.9806 t. That's far inside the assays' error, and matters only to someone checking the digits.

## 2027-01-09, of 16d7bc8
A second review of the same code, which looked where the first didn't. Two more bugs: one is in the printout, and the other is rare. The first review's bugs are still open.

### What I tried
All of it was on the built page, in Chromium.
- **The working.** About 2,900 generated sheets against a separate model: each metal's split and range, Leave one metal out, the suspects, the verdict and its odds, "poorly known", the chart's cursor and slider, and the figures of step 3. Every lifelike or mistyped sheet matched. Nine far-fetched ones differed slightly, such as with a split of 0.00004% or a misfit of a hundred million.
- **Real PDFs,** on A4, A4 landscape, A5 and Letter, with a billion tonnes, and from both the Print button and the browser. Nothing was cut off, and no panel was split between sheets.
- **Keeping the sheet.** Links opened together, storage that's blocked, Back with and without the browser's page cache, Ctrl+Z, and emoji or 200,000 characters in a saved field.
- **The screen.** Touch, sorting step 3, high contrast, and 300 sheets at a phone's, a small desk's and paper's widths.

### Bugs
**1. The Print button prints the split that was being tried, and not the answer.** It happened four times out of four. Printing that the browser starts is right.
- **Input.** In "An ordinary shift", drag step 2's chart to its right end, click the page's Print button, and save a PDF.
- **Right answer.** Step 2 on paper has "The answer, 2.58%", a misfit of 1.50, and molybdenum in the feed moving furthest. README.md says "Printing puts the chart's slider back on the answer."
- **What it did.** The PDF has "Trying 3.50%", a total misfit of 217.69, and "Copper in the feed moves furthest here, by +10.97σ". The answer's own misfit isn't printed anywhere. The screen goes back to the answer once printing is over, so it all looks right there, and the test "the Print button starts the printing" passes.
- **To see it with no display.** `--headless` makes no PDF from the button. Start Chromium with `--ozone-platform=headless --kiosk-printing` instead, and with Save as PDF as its printer.

**2. Links that open at the same moment lose each other's sheets.** That would take something like Open all on a folder of bookmarks. The typed sheet was always kept, and a lost one can be had again from its link.
- **Input.** In "An ordinary shift", make Ore fed 777. Then open three links in three new tabs at once: this one, and the same with 2222 and 3333 for 1111.

      /#assays=1111_0.82_0.015_28.4_0.3_0.085_0.004_3.62_0.08_27.1_0.4_2.95_0.07_0.021_0.001_0.61_0.02_0.0068_0.0005_end
- **Right answer.** One is on the page, and the other two are under Earlier sheets with the 777 t sheet, as README.md says of a sheet that a link replaces.
- **What it did.** One or both of the other two were missing, in all seven tries with the tabs opened up to 20 ms apart. In one, every tab showed 3333 t, and Earlier sheets had only 777 t. Each tab still said "These assays came from the link. Any figures that they replaced are under Earlier sheets." From 50 ms apart, none was lost.

### Gaps for the owner to decide
1. **Two tonnages that are pasted together are read as one.** Copy 2500 and 2400 on two lines, as from a spreadsheet's column, and paste them into Ore fed. The field has `2500 2400`, and the answer is "Of 25 002 400 t of ore", with no warning. README.md allows a space anywhere, even where it can't be marking thousands.
2. **A Chilean spreadsheet may read the CSV's tonnages a thousand times too large.** The CSV has a point for decimals, as in `14.875`, and not the page's note that says so. Where a point marks thousands, that's 14 875 t, and with 3 decimals chosen every tonnage has that shape. There's no spreadsheet here, so I haven't seen it happen.
3. **On a phone, scrolling past the chart moves its slider.** In "An ordinary shift", a swipe straight up that starts on the chart scrolls the page, and leaves step 2 on "Trying 1.92%", with copper moving furthest. With bug 1, a reader who never meant to try a split could print one.
4. **A narrow window hides a grade of five decimals.** At 320 and at 1,000 pixels wide, a field with 0.00681 shows `0.00…`, so it can't be checked at a glance. At 360 and 1,280 it fits.
