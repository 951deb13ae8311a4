# Measuring a Warm Part

A page that shows what a freshly machined diameter will measure once it cools, and whether to take the last cut now or wait. It reads as a worked example in an old textbook, with your own numbers in it.

Start from one of the five examples. Drag any blue number sideways, or click it and type, or step it with the up and down arrows. Escape calls off a drag or an entry. Fig. 1 shows the band of possible sizes against the limits, and Fig. 2 shows how far the part must cool. Your sheet and your own expansion rates are kept in the browser.

It's written in Stet, whose pages are experimental, and has been tried only in Chromium. These commands need Node 22.15 or later, and some tests need Chromium.

    stet run --watch    # serves the page, and prints its address
    stet prove          # proves the claims
    stet test           # runs the tests
    stet release        # writes the site to site/dist

## Where the brief was silent

- **The band** adds four doubts at their worst: the two temperatures, the rates and the reading. A size exactly on a limit is within it.
- **A guess stops mattering** when the sizes that it allows span at most a tenth of the tolerance. The part is taken to cool by Newton's law, to a shop temperature that's known.
- **A cut** is suggested only if it brings the whole band within the limits. The band has to be 0.00002 in (0.0005 mm) narrower than the tolerance, so that a safe cut can be printed in either unit. If the part may need no cut and the guess still matters, the page says to wait.
- **"Too close to call"** is for a band that can't be passed, cut or given up, though the guess has stopped mattering. The page names the largest doubt that's left.
- **Inches come with Fahrenheit.** A converted number is shown rounded and kept exactly, so a converted limit may seem to disagree with the verdict by its last digit.
- **Diameters** run from 0.1 to 1000 mm, and temperatures from −20 to 200 °C. A typed number that's out of range, or has too many places, is refused. Limits that are equal or crossed get no verdict.
- **An example** replaces the job, but not your rates. Undo brings the job back, until the page is reloaded or another tab changes the sheet.

## The rules that it keeps

| Rule | Proved, for any numbers that can be entered | Only tested |
|-|-|-|
| A part is good only when its whole band is within tolerance. | The verdict is "good" exactly then, given limits that leave a tolerance. If each guess is within its give or take, the size by the formula below is in the band. | That the band is no wider than its doubts, and that the page prints and draws this band and this verdict. |
| A cut always removes metal, and says whether it's radius or diameter. | A suggested cut makes a shaft smaller or a bore larger, and leaves every size in the band within the limits. It's a whole number of the last printed digit. | The sentence, which always gives both figures. |
| Switching units never changes the verdict. | A switch leaves every number of the job, and its verdict, as they were. There's a cut in both units or in neither, though its rounding differs. | Reading and printing numbers, and the buttons. |
| No part is given up too soon. | It's called too small or too large only when the whole band is past the limit that no cut can mend. | |
| Nobody waits for nothing. | The verdict is never "wait" when the guess doesn't matter, or when a cut is surely needed and has room. The give or take after the wait is the largest that doesn't matter. | The temperature to cool to, and the minutes. |

Dragging, typing, saving, Undo and the layout are only tested. The page tests read back the working and both figures, and compare them with answers worked by hand.

The proofs are about the arithmetic, and not about metal. A growth is taken to be the reading × the rate × the rise above 20 °C. That leaves out terms of the second order, which are under a quarter of a percent of the growth for aluminum at 100 °C. The rates are approximate. The part is supposed to be evenly warm, the micrometer true at 20 °C, and the cut just what's dialed.

## The code

It's all in site/src, with each file's tests beside it.

- **The rules** have no vars or views: `units`, `materials`, `job`, `working` (the band), `cooling`, `verdict` (and the cut), `entries`, `sheet`, `examples`, and `advice`, which has the words.
- **The state** is in `desk`.
- **The views** are the rest, starting from `app`. `number` is the number that can be dragged.

Of Stet's own parts it uses the look, extra/data_table, extra/undo and toasts. It leaves these:

- Tabs, since an example is a place to start from, and stops being the chosen one once it's changed.
- The combobox and menus, since ten materials fit in a plain select, which can sit in a sentence.
- Tooltips, since the margin has the explanations, and shortcuts, since the only keys are a field's own.
- The range slider, since the limits are dragged in the prose.
- Zoomable and panes, since the figures scale themselves and the page is laid out as a book.
