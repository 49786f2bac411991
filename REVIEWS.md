# Reviews

## 2027-01-09, of 96dcb44
Two bugs, one rare and one small. No split, tonnage or refusal was found to be wrong, beyond the rounding noted below.

### What I tried
All of it was on the built page, in Chromium.
- About 3,700 lifelike, round and extreme sheets, with grades fixed and set aside, against a least-squares model written apart from the program. I compared the refusals, tonnages, misfits, ranges and out-of-range flags, and checked the proved rules too: the tonnages add up, none is negative, and no fixed grade moves. The bands and the CSV were compared with every choice of decimals.
- Two tabs, a frozen tab, going Back to a page whose sheet had since changed, Undo and Redo, 21 links in a row, damaged and older links, a saved sheet cut short, and storage that's full.
- Odd ways to write a number, the keyboard, and a billion tonnes to three decimals on a 320-pixel phone and with the print styles.

### Bugs
**1. When the browser's storage is nearly full, a link or an example loses the typed sheet, and the page says that it's kept.** This needs something else at the same site to have filled the storage, so it's rare.
- **Input.** In "An ordinary shift", make Ore fed 11111 and copper's feed 0.91. Leave 100 characters of storage free, by running this in the console:

      let s = ""; for (let n = 1 << 22; n >= 1; n >>= 1) try { localStorage.fill = s + "x".repeat(n); s = localStorage.fill } catch {}; localStorage.fill = s.slice(100)

  Then open this link, or click "A suspect sample", and reload:

      /#assays=22222_0.82_0.015_28.4_0.3_0.085_0.004_3.62_0.08_27.1_0.4_2.95_0.07_0.021_0.001_0.61_0.02_0.0068_0.0005_end
- **Right answer.** The 11111 t sheet is under Earlier sheets, as README.md says of a sheet that a link or an example replaces. If it can't be kept, the page should say so, as it does when the sheet itself can't be saved.
- **What it did.** The link's toast said "Any figures that they replaced are under Earlier sheets", that menu appeared, and the masthead said "They're saved in this browser". After the reload there was no Earlier sheets and no Undo. The 11111 t sheet, which had been safely saved, was gone. The example lost it too, with no warning.

**2. The page and the CSV can give different figures for the same move.** It's one in the last digit, when a move falls exactly on a half. Three of the generated sheets showed it.
- **Input.** Open this link, and download the CSV:

      /#assays=96000_2.9_fixed_20_fixed_1_fixed_4.843_0.04_30_fixed_2_fixed_0.109_0.001_1_0.02_0.01_0.0005_end
- **Right answer.** Iron's feed moves by 0.043 ÷ 0.04 = 1.075 times its uncertainty. That should be 1.08 in both places, since the page gives other halves that way, such as 0.625 as 0.63.
- **What it did.** The verdict says "by 1.07 times its uncertainty" and step 3 has −1.07σ, but the CSV has -1.08.

### Gaps for the owner to decide
README.md names each of these, or allows it, but they could hurt a user.
1. **An inferred grade's range can be far too narrow, and its flag doesn't say so.** In "An ordinary shift", set iron's concentrate aside. The flag gives 29.0%, running "from 27.8% to 30.2%". With the stated errors of iron's other two grades, a 95% range is about 21% to 37%. The lab's 27.1%, which is sound, looks ruled out.
2. **The waste isn't always rounded to the nearest, as the ticket asks.** In "An ordinary shift", make Ore fed 2500 and choose Whole tonnes. Molybdenum is really 0.548, 0.387 and 0.161 t, and shows as 1, 0 and 1 t. So the 70.7% that was recovered is "0 t", and the 29.3% that was lost is "1 t". Iron's waste of 72.338 t shows as 73 t. This is the price of tonnages that add up, and the CSV doesn't mention it.
3. **A metal that reads 0 everywhere counts as a cross-check.** In "An ordinary shift", make all three molybdenum grades 0 ± 0.001, and iron's feed 3.83. The verdict is "The assays agree", but with those zeros fixed it's "barely agree", at the same split. With iron's feed set aside, it says that they agree, though copper alone tells the split.
4. **Earlier sheets drops a typed sheet without a word.** Type a sheet and open 21 different links. The typed one is gone, while 20 sheets that their links could bring back are kept.
5. **The last chosen decimal can be wrong well short of a billion tonnes.** "An ordinary shift" with 5000000 t and 3 decimals gives 128 975.980 t of concentrate, where the best fit is 128 975.9806 t. That's far inside the assays' error, and matters only to someone checking the digits.
