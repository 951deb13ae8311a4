# Measuring a Warm Part

This page shows what a freshly machined diameter will measure once it cools, and whether to take the last cut now or wait. It reads as a worked example in an old textbook, with your own numbers in it. Your temperatures are only guesses, so it works out a *band* of the sizes that the part may have at 20 °C, and holds that against the drawing's limits.

It runs in the browser, with no server. It's written in Stet, whose pages are experimental, and has been tried only in Chromium. These commands need Node 22.15 or later, and some tests need Chromium.

    stet run --watch    # serves the page, and prints its address
    stet prove          # proves the claims
    stet test           # runs the tests
    stet release        # writes the site to site/dist

## A first job

The page first opens on "A steel bearing seat", one of five examples. The shaft has to end up between 40.002 and 40.018 mm. Fresh from the lathe it reads 40.028 mm, at about 50 °C, give or take 10.

1. Read the answer. Fig. 1 shows a band of 40.0085 to 40.0230 mm, which runs past the upper limit, though the part may be good already.

   > **Wait.** Let it cool to 26.7 °C, which takes roughly 26 minutes. Then measure again, with a give or take of 1.7 °C.

2. Suppose that you've waited, and press "Measure again". Enter 26 for the minutes and 40.015 for the new reading, and press "Confirm".
3. Read the new answer. The page now takes the part to be at 26.6 °C, give or take 1.7, and the band is 40.0111 to 40.0164 mm.

   > **Good as it is.** Every size in the band is within the limits. Take no more off.

For a job of your own, drag any blue number sideways, or click it and type, or step it with the up and down arrows. Give your cross-slide's dial in step 5 to have a cut in its graduations, and press "I took a cut" after one. Put your shop's temperature and the part's time to cool halfway in step 6, where Fig. 2 shows how far it must cool. Table II shows what it should read meanwhile, and Table I has the rates of expansion, which you can change.

## The rules that must always hold

1. A part is called good only when its whole band is within the limits.
2. A cut always removes metal, from a bore or a shaft, and says which figure is the diameter and which the radius. A last cut brings the whole band within the limits, and a roughing cut leaves it 0.1 mm outside them. This comes before rounding to a line on any dial.
3. A count of graduations comes to the cut that's stated. The dial changes no headline, nor the band before the cut, and while it's not given it changes no answer.
4. Switching units never changes the verdict or the count, and a converted number stays exact until you change it.
5. A number changes only when you change it, and to just what you typed.
6. While the readings disagree, the page never passes, cuts or gives up the part, in either unit. While they agree, earlier readings change no band, verdict or cut.
7. A reading within a row's range in Table II, entered with that row's minutes, is good unless the readings disagree. One outside it never is.

## The other rules

### The band and the verdict

A growth is the reading × the rate × the rise above 20 °C. The part's comes off the reading, and the micrometer's goes on. The band then adds four doubts at their worst: the two temperatures, the rates and the reading. The guess at the part's temperature *stops mattering* when the sizes that it allows span at most a tenth of the tolerance.

The verdict is the first of these that applies.

| Headline | When it's given |
|-|-|
| Check the limits. | The limits are equal or crossed. |
| The readings disagree. | No one size lies in every band, earlier and present. Bands that touch agree. The page gives the widest gap between two, rounded up. |
| Good as it is. | The whole band is within the limits. A size exactly on a limit is within it. |
| Already too small, or too large. | The whole band is past the limit that no cut can mend. |
| Cut now. | The part surely needs a cut, or it may need one and the guess doesn't matter. The band must also be 0.00002 in (0.0005 mm) narrower than the tolerance, so that a safe cut can be printed in either unit. |
| Rough it closer. | The whole band has at least 0.2 mm to come off. You're told to measure again after this cut. |
| Wait. | The guess still matters. |
| Too close to call. | Nothing above applies. The page names the largest doubt. |

### The cut

A cut is *safe* if it keeps rule 2.

- **Without a count,** a last cut aims within 0.001 mm or 0.0001 in of the limits' middle. A roughing cut is the largest safe multiple of 0.01 mm or 0.001 in on the diameter, and has no trailing zeros.
- **The dial** reads the diameter or the radius, and is "not given" at first. One graduation is from 0.001 to 0.1 mm, starts at 0.01 mm, and outlasts a change of that choice.
- **With a dial,** a last cut is the count that best centers the band, with a tie to the fewer, and roughing takes as many graduations as are safe. The count follows the diameter and the radius, and the band after the cut goes by it. If no count is safe, you get the cut that you would with no dial, and are told that the dial is too coarse.
- **A cut is stated exactly,** to six places if it needs them. Only a metric dial's cut in inches is rounded, to the nearest figure that's safe.
- **A cut of over 1 mm** on the diameter, of either kind, comes with a caution. In both units it's the cut in millimeters that's weighed.

### Waiting

The part is taken to cool by Newton's law: each halving takes away half of its difference from the shop's temperature, and half of its give or take.

- **A wait names a give or take** for the next reading, which is the largest that won't matter then, rounded down. It allows for a larger reading, because the part has warmed, the micrometer has cooled, or either reading is off by its give or take. Under 0.5 °C, the page asks for a thermometer too. Under a tenth of a degree, it names none, and says that even a tenth may matter.
- **A wait lasts** until the guess has shrunk to that printed give or take, so it may differ between the units. Where none is printed, it lasts until the guess stops mattering. Its temperature is rounded toward the shop's, but never past the shop's own figure. Fig. 2's fall is the difference of the two printed temperatures.
- **Table II** has a row for now and one for each halving, until the give or take wouldn't matter at the present reading, or for eight halvings. It's left out while the limits need checking or the readings disagree. Its ranges hold only readings that can be entered, and a likeliest reading that can't be is "Out of range." The first row's reading is judged as it's kept, and the headlines go by every earlier reading, even with eight.
- **A wait is worth a look sooner** if a row with fewer minutes says "Good as it is" or "Cut now", and the answer names the first. The wait counts as it is before it's rounded up to hours.

### Measuring again

- **"Measure again"** asks for the whole minutes since the present reading, from 0 to 10000, and the new reading. It keeps the present one as an earlier reading. Above its fields it says what it will suppose, in the units shown: the shop's temperature, the time to cool halfway, and the micrometer's temperature with its give or take.
- **The clock** then sets the part's temperature by the law of cooling, to the nearest tenth of a degree in the units shown, with a tie to the warmer. Its give or take is rounded up, so it never reaches zero. After 0 minutes both stay exactly.
- **An earlier reading** keeps its give or take, both temperatures with theirs, and its micrometer's material. Its band follows the present part's material, the rates and their give or take. With eight, you must strike one out before measuring again. With none, the problem calls the part fresh from the lathe.
- **"I took a cut"** asks for the new reading, and the part's temperature and give or take. It clears the earlier readings.
- **Both buttons' fields** start empty, and nothing changes until each has a number that's accepted and you confirm. A bad one stays in its field with the reason under it. They're emptied if another tab switches the units.

### Your numbers

- **Diameters** run from 0.1 to 1000 mm, and temperatures from −20 to 200 °C. A typed number is refused if it's out of range, or has too many places, or over nine digits before its point. A comma is a decimal point, so "1,000" is 1, and a count or a look's minutes is printed without one.
- **Inches come with Fahrenheit.** A converted number is shown rounded, so a converted limit may seem to disagree with the verdict by its last digit. A band's ends are rounded outward.
- **A half-typed number** counts when you press Enter, leave its field or change anything else. A look at another tab or window leaves it half-typed, with its caret. It's dropped by Escape or a reload, or if another tab changes its units or its material, or takes its field away.
- **A click or tap** acts on the number or button that was under it when it came down. So a half-typed number, which may move the text, counts only when that press ends or starts to drag. A click or tap on a blue number selects all of it, or places the caret if it's half-typed.
- **The browser's own undo and redo** take back or restore keystrokes in the number that you're typing, and change nothing else. Once they're all taken back, it's no longer half-typed, and is kept exactly as it was.
- **A drag** is called off by Escape, Undo, Redo, a reload or another tab's change. Any other change in the middle of it keeps the drag, as a step of its own.
- **The page's Undo** takes back one change at a time, such as a drag, a change to the dial, a confirmation or a striking out. What changes nothing isn't a step. The steps last until the page is reloaded or another tab changes the sheet.
- **A micrometer has its own rate** for each of its four materials, which Table I lists after the part's. Changing one rate changes no other, and restoring puts back the book's for both.
- **An example** replaces the whole job, with the shop's temperature, the rates' give or take and the earlier readings, but keeps your rates and your dial. Only Undo brings the job back.
- **Your sheet is kept in the browser,** with its earlier readings, your rates and your dial. An older one opens with the band that it had. If it's from before the dial, that's "not given", and if the part and the micrometer shared a rate, both get it.

## Known limits

- **The clock trusts step 6's figures with no give or take, so wrong ones can pass a bad part.** They're the example's until you change them, and a correction after you confirm leaves the band as it is. The micrometer is taken to be as warm as it was, so correct that after you confirm.
- **The formula can pass a part that's just out of tolerance.** It leaves out terms of the second order, which are under a quarter of a percent of the growth for aluminum at 100 °C. So a 200 mm part that's called good there can be 0.0004 mm over. The rates are approximate, and the part is supposed to be evenly warm, the micrometer true at 20 °C, and the cut just what's dialed.
- On a phone held sideways, the answer is cut off, and its buttons appear only at the page's end.
- A double click on "Strike out" can remove two readings, since the next row moves up. Two Undos bring them back.
- A converted graduation is shown too rounded to check a count by. The count is right for the dial that you entered.
- A saved sheet that can't be read is dropped without a word. The page opens on the first example, with the book's rates.
- In a very fine tolerance, the clock never ends a wait, since its give or take never goes below a tenth of a degree.
- The caution that a wait won't be enough can be too gloomy. To be the same in both units, it goes by when the guess stops mattering, and the wait may last longer.

## What is proved, and what is only tested

The proofs hold for any numbers that can be entered. They cover the calculations and some of the words, and stop short of the screen. They're about the arithmetic, and not about metal.

| Subject | What is proved | What is only tested |
|-|-|-|
| The band | If each guess is within its give or take, the formula's size is in the band. The band and the steps to it are the formula's, to a few nanometers. | The book's rates, and looking one up, are only tested. |
| The verdict | Every job gets the headline in the table above, which includes rule 1. | Tests check which doubt is called the largest. |
| The cut | Rule 2 holds for the cut, and for both figures in the instruction. Each kind is chosen as described, is stated exactly or to within 0.00001 in, and has its caution just when it should. Roughing ends by saying to measure again. The band that's shown after a cut is the same band, moved by it. | Tests check that a rounded figure is the nearest safe one. |
| The dial | There's a count just when some count is safe, and the instruction says to feed it. It comes to the cut, and is the same in either unit. The dial changes no band, verdict or headline in Table II, nor a cut that has no count. | Tests check that no count is printed where there's none, and that the words are unchanged with no dial. |
| A wait | The give or take is chosen and named as described. The guess has shrunk to it by the wait's temperature, unless that's the shop's own. Type it, and you aren't told to wait again, for any second reading that the formula allows at the same rates. Fig. 2's fall is as described. | Tests check the minutes, putting the temperature in its sentences, and the caution that a wait won't be enough. |
| The clock | It's right after 0 minutes, and after one to eight whole halvings. At other times it gives whole tenths of a degree. | Tests check its values at those other times. |
| Earlier readings | Rule 6 holds, and the instruction gives the widest gap. Measuring again leaves each reading its band, and adds to its minutes. A click on "Strike out" removes only its own reading. | Tests check how an earlier band follows your later changes. |
| Table II | Rule 7 holds, the rows are as described, and each later row's likeliest reading is the formula's. With fewer than eight earlier readings, a row's verdict is the one that measuring again gives. A look is the first row that would pass the part or give its last cut. | Tests check the headlines with eight, and that a look is named just when it's sooner than the wait's end. |
| The two buttons | They can be confirmed just when each number is accepted, the units haven't changed, and "Measure again" has room. The job then gets only those numbers and the clock's, and a cut clears the earlier readings. | Tests check that nothing changes before then, and what "Measure again" says that it will suppose. |
| Your numbers | A typed number is taken exactly or refused, as described. Typing or dragging one changes no other, and a refused one changes nothing. The rates stay separate, and can be restored. An example keeps them and the dial, and leaves no earlier reading. | Tests check where each range ends, when a half-typed number counts, what a click or tap opens and selects, the browser's undo and redo, and how far a drag moves a number. |
| Printed numbers | A length, temperature or rate is off by at most half of its last digit, or by less than one where it's rounded up or down. A band's ends look to be within a limit just when they are, if you entered it in those units. An inch is exactly 25.4 mm, and 9 °F is 5 °C. | Tests check minutes, the units' names, and which way other figures are rounded. |
| Switching units | The job and its verdict stay as they were, even in the middle of a drag, and through Undo and Redo of the switch. A number typed in one unit is never read in the other. There's a cut in both units or in neither, with the same caution. | Tests check that a converted number stays exact while you leave it alone, and Undo of anything else. |
| Saving | A sheet that's written out reads back the same, and an older sheet's shared rates go to both bodies. | Tests check the browser's storage, other tabs, and reading an older sheet. |

That each field, button and key does its job is only tested, and so are all the other words, both figures and the layout. The page tests compare what's shown with answers worked by hand, and with a plain calculation from the page's own numbers. Generated sessions are compared with a plain list of versions. Touch is emulated, with no keyboard on the screen, and a look at another tab is imitated by its events.

Reading a typed number, and working out the band, the verdict, the cut, its count, and the temperature and give or take at the end of a wait, are proved never to crash. The other proofs say nothing about a calculation that crashes. The rest of the arithmetic is checked as it runs, and so are a saved sheet's ranges, and that a graduation is an even number of nanometers.

## Where things are

The code is in site/src, and the styles are in site/style.css. The rules are in these files, which have no vars or views.

| For | Look in |
|-|-|
| Reading and writing numbers | `units`, `numerals` and `proofs/numerals` |
| What you enter, and what's saved | `job`, `materials`, `entries`, `examples`, `sheet`, and `job_v1` for older sheets |
| The band, and the earlier readings | `working` and `readings` |
| The verdict, the choice of a cut, and its printed figures | `verdict`, `cut` and `stated_cut` |
| The law of cooling and the clock, when a wait ends, and Table II | `cooling`, `wait` and `forecast` |
| The answer's words | `advice` |
| When a half-typed number counts | `typing` |
| Drags and Undo, and what the two buttons ask for | `editor` and `form` |

`desk` holds the state, and joins those rules to the browser's storage. The other files are the views and their helpers, starting from `app`. Among them, `number` is the blue number, and `field_events` tells your typing from what the browser does to a field.

A file's tests are beside it. The tests of typing are in typing/, older saved sheets are opened in `sheet.tests`, and `any_job.tests` tries generated jobs. The page tests act through `gestures`, read through `reading_back` and name fields by `labels`. The rules' tests take their jobs from `samples`. A spec function or a test's plain model stays separate from the code that it checks, however alike they look.

Of Stet's own parts, the page uses the look, extra/data_table, extra/undo, dialog and toasts. It leaves these:

- Tabs don't fit, since an example stops being the chosen one once it's changed.
- The combobox and menus aren't needed, since every choice fits in a plain select, which can sit in a sentence.
- Tooltips and shortcuts aren't needed, since the margin has the explanations, and the only keys are a field's own.
- The range slider isn't needed, since the limits are dragged in the prose.
- Zoomable and panes don't fit, since the figures scale themselves and the page is laid out as a book.
