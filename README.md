# Measuring a Warm Part

A page that shows what a freshly machined diameter will measure once it cools, and whether to take the last cut now or wait. It reads as a worked example in an old textbook, with your own numbers in it.

Start from one of the five examples. Drag any blue number sideways, or click it and type, or step it with the up and down arrows. Escape calls off a drag or an entry. Fig. 1 shows the band of possible sizes against the limits, and Fig. 2 shows how far the part must cool. Table II shows what it should read meanwhile. Press "Measure again" after a wait, and "I took a cut" after a cut. Give your cross-slide's dial in step 5, and the cut comes in its graduations. Your sheet, your dial and your own expansion rates are kept in the browser.

It's written in Stet, whose pages are experimental, and has been tried only in Chromium. These commands need Node 22.15 or later, and some tests need Chromium.

    stet run --watch    # serves the page, and prints its address
    stet prove          # proves the claims
    stet test           # runs the tests
    stet release        # writes the site to site/dist

## Where the brief was silent

- **The band** adds four doubts at their worst: the two temperatures, the rates and the reading. A size exactly on a limit is within it.
- **A guess stops mattering** when the sizes that it allows span at most a tenth of the tolerance. The part is taken to cool by Newton's law, to a shop temperature that's known.
- **A wait** names a temperature, rounded toward the shop's but never past the shop's own figure, and a give or take for the next reading. It lasts until the guess has shrunk to that give or take as it's printed, so it may differ between the units. Where none is printed, it lasts until the guess stops mattering. The caution that a wait won't be enough always goes by that point, so it's the same in both units.
- **The give or take after a wait** allows for a reading that's larger, because the part has warmed, the micrometer has cooled, or either reading is off by its give or take. If it's under 0.5 °C, the page asks for a thermometer too. If it's under a tenth of a degree, the page names none, and says that even a tenth may matter.
- **A last cut** is suggested only if it brings the whole band within the limits. The band has to be 0.00002 in (0.0005 mm) narrower than the tolerance, so that a safe cut can be printed in either unit. If the part may need no cut and the guess still matters, the page says to wait.
- **"Rough it closer"** takes the place of "Wait" and "Too close to call" when the whole band is at least 0.2 mm above a shaft's upper limit, or below a bore's lower one. Its cut is the largest multiple of 0.01 mm or 0.001 in on the diameter, or of your dial's graduation, that leaves the whole band 0.1 mm outside that limit, and is printed without trailing zeros. You must then measure again.
- **A cut of over 1 mm** on the diameter, of either kind, comes with a caution. In both units it's the cut in millimeters that's weighed.
- **"Too close to call"** is for a band that can't be passed, cut or given up, though the guess has stopped mattering. The page names the largest doubt that's left.
- **A micrometer has its own rate,** for each of its four materials, which Table I lists after the part's. In a sheet that was saved when the two shared a rate, each of your rates goes to both, so it opens with the band that it had.
- **Inches come with Fahrenheit.** A converted number is shown rounded and kept exactly, so a converted limit may seem to disagree with the verdict by its last digit. The bearing seat at 40.023 mm is good, though in inches its band ends at 1.57552 against a limit of 1.57551.
- **Diameters** run from 0.1 to 1000 mm, and temperatures from −20 to 200 °C. A typed number that's out of range, or has too many places, is refused. A comma is a decimal point, so "1,000" is 1. Limits that are equal or crossed get no verdict.
- **A change in the middle of a drag** keeps the drag, as its own step to undo. Undo, a reload or another tab's change calls the drag off.
- **An example** replaces the whole job, with the shop's temperature, the rates' give or take and the earlier readings, but not your rates or your dial. Only Undo brings the job back, and only until the page is reloaded or another tab changes the sheet.

## Typing a number

These must always hold:

- A number changes only when you change it, and to just what you typed.
- Switching units never changes the verdict or the count, and a converted number stays exact until you change it.

And this is how it works:

- **A half-typed number** counts when you leave its field or change anything else. A look at another tab or window leaves it half-typed, with the caret where it was. It's dropped at a reload, or if another tab changes its units or its material, or takes its field away.
- **A click or tap** acts on the number or button that was under it when it came down. A half-typed number counts when that press ends, or when it starts to drag, since a new answer may move the text. Every click or tap on a blue number selects all of it, unless it's half-typed, when it places the caret.
- **The browser's own undo and redo** take back or restore keystrokes in the number that you're typing, and otherwise change nothing. Once they're all taken back, the number is no longer half-typed, and is kept exactly as it was.

## Following one part through its readings

These must always hold:

- A reading within a row's range in Table II, entered with that row's minutes, is good unless the readings disagree. One outside it never is.
- While the readings disagree, the page never passes, cuts or gives up the part, in either unit.
- While they agree, earlier readings change no band, verdict or cut.

And this is how it works:

- **"Measure again"** asks for the whole minutes since the present reading (0 to 10000) and the new reading, and keeps the present one as an earlier reading. The part's temperature and give or take go *by the clock*: step 6's law of cooling, to a tenth of a degree in the units shown. The temperature goes to the nearest, a tie to the warmer, and the give or take goes up, so it never reaches zero. After 0 minutes both stay exactly. Above its fields it says what it will suppose, in the units shown: the shop's temperature, the time to cool halfway, and the micrometer's temperature with its give or take.
- **The clock trusts step 6's figures with no give or take, so wrong ones can pass a bad part.** They're the example's until you change them. Correct them first, since a correction after you confirm leaves the band as it is. The micrometer is taken to be as warm as it was, so correct it after you confirm if it has changed.
- **An earlier reading** keeps its give or take, both temperatures with theirs, and its micrometer's material. Its band follows the present part's material, rates and rates' give or take. With eight, you must strike one out before measuring again. They're saved with the sheet, and an example clears them. The problem calls the part fresh from the lathe whenever there are none.
- **"The readings disagree"** when no one size lies in every band, earlier and present. Bands that touch agree. Only "Check the limits" comes before it. The instruction gives the widest gap between two bands, rounded up.
- **"I took a cut"** asks for the new reading, and the part's temperature and give or take, and clears the earlier readings.
- **Both buttons' fields** start empty, and can't be confirmed until each has a number that's accepted. A bad one stays in its field with the reason under it. They're emptied if another tab switches the units. Confirming or striking out is one step to undo, unless it changes nothing.
- **Table II** has a row for now, and one for each halving by the clock, until the give or take wouldn't matter at the present reading, or for eight halvings. It's left out while the limits need checking or the readings disagree. Its ranges hold only readings that can be entered, and a likeliest reading that can't be gets "Out of range." for a headline. The first row's reading is judged as it's kept, and shown rounded like any converted number. With eight earlier readings, the headlines go by all eight.
- **A wait is worth a look sooner** if a row with fewer minutes says "Good as it is" or "Cut now". The answer names the first, with no comma in its minutes. The wait counts as it is before it's rounded up to hours.

## The cut as your dial reads it

These must always hold:

- Any count that the page gives comes to the cut that it states, and is the same in either unit.
- The dial changes no headline, nor the band before the cut.
- While it's not given, it changes no answer.
- With any dial, a cut still removes metal, a last cut brings the whole band within the limits, and roughing leaves 0.1 mm. This comes before rounding to a line.

And this is how it works:

- **The dial** is chosen in step 5. It's "not given" at first and in older sheets, or it "reads the diameter" or "reads the radius". One graduation is from 0.001 to 0.1 mm, starts at 0.01 mm, and outlasts a change of that choice. Both are saved, an example keeps them, and each change is one step to undo.
- **A last cut** is the count that brings the band's middle nearest to the limits' middle, and a tie goes to the fewer. **Roughing** takes as many whole graduations as leave 0.1 mm. The band after the cut and the caution go by that cut.
- **If no line on the dial gives a safe cut,** the page gives the cut that it would with no dial, with no count, and says that the dial is too coarse. The nearest count can be zero, or leave the band outside the limits, and one graduation can be more than roughing may take. The housing gets that with a dial that reads the diameter by 0.05 mm, since one graduation could leave it at 62.0394 mm.
- **The count** comes right after the diameter and the radius. It has no commas, since a comma is a decimal point here.
- **The cut is stated exactly,** to as many as six places if it needs them, so 15 graduations of 0.0025 mm on the diameter are 0.01875 mm on the radius. Only a metric dial's cut in inches is rounded, since no figure is exact: 4 graduations of 0.01 mm are 0.00157 in. Where the nearest figure would be an unsafe cut, it's rounded the other way.

## The rules that it keeps

What's proved here holds for any numbers that can be entered. The rules about a verdict suppose limits that leave a tolerance and, unless they say otherwise, readings that agree.

**The proofs cover the calculations and the words that are named below, and stop short of the screen.** These are only tested, for every rule:

- That each field, button and key does its job, and that each answer is put in its place on the page.
- Which number a click or tap opens, what it selects, when a half-typed number counts, and the browser's own undo and redo.
- All the other wording, both figures, the layout, and how far a drag moves a number.
- The book's rates, looking one up, and where each field's range ends.
- The browser's storage, other tabs, reading an older sheet, and Undo of anything but a switch of units.

REVIEWS.md has what two reviews found in those parts, and what became of it.

### The band and the verdict

| Rule | Proved | Only tested |
|-|-|-|
| A part is good only when its whole band is within tolerance. | The headline is "Good as it is." exactly then. | |
| The band is the textbook's. | If each guess is within its give or take, the size by the formula below is in the band. The band is that size, give or take the four doubts. It and the steps that lead to it are right to a few nanometers. | |
| There's one right verdict for each job. | A part is too small or too large just when its whole band is past the limit that no cut can mend. It gets its last cut just when the band is narrow enough, and either it surely needs a cut, or it may need one and the guess doesn't matter. It's roughed just when the band is too wide for that, and all of it has 0.2 mm to come off. Any other part that isn't good gets "Wait" if the guess matters, and "Too close to call" if it doesn't. | Which doubt is called the largest, and the caution that a wait won't be enough. |

### The cut

| Rule | Proved | Only tested |
|-|-|-|
| A cut always removes metal, and says whether it's radius or diameter. | Either kind makes a shaft smaller or a bore larger. The instruction gives it on the diameter and on the radius, each by its name. Both figures are exact, except that a metric dial's count is rounded in inches, by less than 0.00001 in, to a cut that's still safe. The band after the cut is the same band, moved by the cut. | That a rounded figure is the nearest safe one. |
| A last cut brings the part to size. | It leaves the whole band within the limits. Without a count, it aims within 0.001 mm or 0.0001 in of their middle. | |
| A roughing cut leaves enough for the last. | It's the largest multiple of 0.01 mm, 0.001 in or your graduation that leaves the whole band 0.1 mm outside the limit. The instruction ends by saying to measure again. | |
| A heavy cut has a caution. | Either kind has one just when the cut is over 1 mm, as it's given in millimeters. | |
| A count comes to the cut. | With a dial, there's a count just when some count is safe, and the instruction says to feed it. It's the same in either unit, and that many graduations, as you entered them, are exactly the cut. In the other unit the graduation is shown rounded, so the printed figures may not multiply out. A last cut's count centers the band best, with a tie to the fewer. | That no count is printed where there's none. |
| The dial only rounds the cut. | It changes neither the band, nor the verdict, nor a headline in Table II. Where there's no count, the cut is the one that you'd get with no dial. | That the words are the same with no dial given, and that changing the choice keeps the graduation. |

### Waiting and measuring again

| Rule | Proved | Only tested |
|-|-|-|
| A wait is long enough, and no longer. | The give or take that it names is the largest that won't matter at the next reading, rounded down. By the temperature that it names, the guess has shrunk that far, unless that temperature is the shop's own. Type that give or take, and you aren't told to wait again. That holds for any second reading that the formula allows at the same rates, as the part and the micrometer drift toward the shop's temperature. Where the give or take would round to zero, none is named, and you may be told to wait again. Fig. 2's fall is the difference of the two printed temperatures. | The minutes, and putting the temperature in its sentences. |
| The clock follows the law of cooling. | After 0 minutes nothing changes. After one to eight whole halvings, the temperature and its give or take are the law's, rounded as described above. | Their values after any other minutes, of which it's only proved that they're whole tenths of a degree. |
| Readings that disagree decide nothing. | The headline is "The readings disagree." just when no size lies in every band. There's then no cut in either unit, and the instruction gives the widest gap, rounded up. Measuring again leaves every reading with the band that it had, and adds to its minutes. | How an earlier band follows your later changes, such as a new material. |
| Readings that agree change nothing. | The band, the verdict and the cut are those of the same job with no earlier readings. | |
| A row's range has just the good readings. | Entered with the row's minutes, a reading within the range is good unless the readings disagree. Any other is never good. | |
| Table II says what "Measure again" would. | It has the rows described above. Each later row's likeliest reading is the formula's, to the nearest digit. With fewer than eight earlier readings, each row's verdict is the one that measuring again gives. The row that's worth a look is the first that would pass the part or give its last cut. | The headlines with eight earlier readings, and that a look is named just when it's sooner than the wait's end. |
| Nothing changes until a button's fields are confirmed. | They can be confirmed just when each number is accepted, the units haven't changed, and for "Measure again" there are fewer than eight earlier readings. The job then gets only those numbers, and the clock's. A cut clears the earlier readings. Each click on "Strike out" removes only its own reading. | That filling in the fields, or Cancel, changes nothing, and what "Measure again" says that it will suppose. |

### Your numbers

| Rule | Proved | Only tested |
|-|-|-|
| A typed number is taken exactly, or refused. | It's accepted just when it's a decimal number in range, with at most nine digits before its point and only zeros past the last place. It's then kept as typed. Typing or dragging one number changes no other, and a refused one changes nothing. | |
| A printed number means what's kept. | A length, temperature or rate is off by at most half of its last digit, or by less than one where it's rounded up or down. A band's ends are rounded outward, and look to be within a limit just when they are, if you entered it in those units. An inch is exactly 25.4 mm, and 9 °F is 5 °C. | Minutes, the units' names, and which way the other figures are rounded. |
| Switching units never changes the verdict. | The switch itself leaves the job and its verdict as they were, even in the middle of a drag, and so do Undo and Redo of it. A number that was typed in one unit is never read in the other. There's a cut in both units or in neither, with the same caution. A saved sheet reads back the same. | That a converted number stays exact while you leave it alone, or use the browser's undo and redo. |
| A part's rate never changes a micrometer's, or the other way round. | Changing one rate changes no other, nor the other body's growth. Restoring puts back the book's for both. An older sheet's rates go to both. | |
| An example keeps your rates and your dial. | Every rate, the dial and its graduation are as they were. No earlier reading is left. | |

### What else is checked

The page tests read back the working and the figures, and compare them with answers worked by hand, and with a plain calculation from the page's own numbers. Generated sessions of drags, typing, switches and Undo are compared with a plain list of versions. Every number and button but Redo is pressed after a half-typed number, by mouse and by an emulated finger, with no keyboard on the screen. A look at another tab is imitated, by the events that Chromium sends for one.

Reading a typed number, and working out the band, the verdict, either kind of cut, the count, and the temperature and give or take at the end of a wait, are proved never to crash. The other proofs say nothing about a calculation that crashes. The rest of the arithmetic is checked as it runs, and so are a saved sheet's ranges, and that a graduation is an even number of nanometers.

The proofs are about the arithmetic, and not about metal. A growth is taken to be the reading × the rate × the rise above 20 °C. That's the textbook's formula, and it leaves out terms of the second order, which are under a quarter of a percent of the growth for aluminum at 100 °C. So it can pass a part that's just out of tolerance. Aluminum that reads 200.370 ± 0.001 mm at 100 ± 1 °C, on a tool steel micrometer at 20 ± 1 °C and with no doubt in the rates, is called good against an upper limit of 200 mm. It could be 200.0004 mm.

The rates are approximate. The part is supposed to be evenly warm, the micrometer true at 20 °C, and the cut just what's dialed. No proof can say that step 6's figures are your shop's, or that the micrometer is still as warm as it was.

## The code

It's all in site/src, with each file's tests beside it. The page tests of typing are in typing/.

- **The rules** have no vars or views: `numerals` (reading and writing numbers), `units`, `materials`, `job`, `job_v1` (a job as it used to be saved), `working` (the band), `cooling` (and the clock), `wait` (when one ends), `readings` (the earlier ones), `verdict`, `cut` (with its count), `stated_cut`, `forecast` (Table II), `entries`, `form` (what the two buttons ask for), `sheet`, `examples`, `typing` (when a half-typed number counts), `editor` (drags, entries and Undo), and `advice`, which has the words. The lemmas about numerals are in `proofs/numerals`.
- **The state** is in `desk`, which holds what's being typed, and joins the editor to the browser's storage.
- **The views** are the rest, starting from `app`. `number` is the number that can be dragged, and `field_events` tells your own typing from what the browser does to a field.

Of Stet's own parts it uses the look, extra/data_table, extra/undo, dialog and toasts. It leaves these:

- Tabs, since an example is a place to start from, and stops being the chosen one once it's changed.
- The combobox and menus, since ten materials or three kinds of dial fit in a plain select, which can sit in a sentence.
- Tooltips, since the margin has the explanations, and shortcuts, since the only keys are a field's own.
- The range slider, since the limits are dragged in the prose.
- Zoomable and panes, since the figures scale themselves and the page is laid out as a book.
