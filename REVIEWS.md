# Reviews

All four bugs below have since been fixed. Of the questions, the owner had "Measure again" say what it supposes, a look at another tab leave a number half-typed, and a second click select a number. The rest need no change.

## 2027-01-08, at 4bc1674

I tried the built page in Chromium, with mouse, key and touch events, at desktop and phone sizes.

- 2,874 generated jobs, each in both units, from ordinary ones to the ends of every range, against a separate exact calculation. The band, the headline, the count, the band after the cut and the heavy-cut caution all matched, and every stated cut was safe.
- Double clicks, Escape in a drag, Ctrl+Z, odd text in a field, eight earlier readings 10000 minutes apart, and replacing a job with an example and getting it back.
- Two tabs, a reload, an older sheet, a sheet cut short, and storage that's full.

Each case below starts from the bearing seat, in millimeters.

### Bugs

**1. Ctrl+Z after a switch of units replaces her number with its rounded conversion.** That can change the verdict, or give a count that spoils the part.

- *Input:* Type 40.023 as the reading, and press Enter. It's "Good as it is." Click Inches, press Ctrl+Z, and click Millimeters.
- *Right answer:* Still "Good as it is.", as it is without Ctrl+Z. Undoing the switch or her entry would be fair too. SPEC.md says that a switch never changes the verdict, README.md says that a converted number is kept exactly, and she typed nothing in inches.
- *What it did:* Ctrl+Z undoes nothing. It dims the answer, which Escape doesn't clear. Back in millimeters it's "Wait.", though the reading still shows 40.023. The saved reading is now 40.023034 mm, and outlasts a reload.

It happens to the number that she typed last, and does most harm to the graduation:

- *Input:* Put the part and the micrometer each at 20 ± 1 °C, and the reading at 40.9. Choose "reads the diameter", and type 0.01 as the graduation. It says to feed 89 graduations. Click Inches, press Ctrl+Z, and click Millimeters.
- *Right answer:* 89 graduations, since her dial hasn't changed.
- *What it did:* The graduation is now 0.0099 mm, and it says "Feed 90 graduations on your dial." On her dial that leaves 39.998 to 40.002 mm, against a lower limit of 40.002. The wrong graduation outlasts an example and a reload.

**2. A look is given in minutes that the page itself misreads.** This is minor, since it takes a part that cools very slowly.

- *Input:* A reading of 40.026, and 500 minutes to cool halfway. Press "Measure again", and enter the minutes as the answer prints them, with a reading of 40.0162.
- *Right answer:* "worth a look after 1000 minutes", as Table II prints it, since a comma is a decimal point here. Entering 1000 gives 29 ± 2.5 °C, a band of 40.0108 to 40.0169 mm, and "Good as it is."
- *What it did:* It prints "worth a look after 1,000 minutes", and takes that as 1 minute with no warning. The part stays at 50 ± 10 °C, the band is 39.9968 to 40.0112 mm, and she's told to wait another 22 hours. With 600 minutes to cool halfway it prints "1,200 minutes", and refuses that.

### For the owner to decide

1. **Should "Measure again" ask about the micrometer?** It keeps the old temperature, as the ticket says, even after the page has told her to rest it on the bench. Put the micrometer at 33 °C and the reading at 40.0104, and it's "Wait." Measure again after 26 minutes as 40.0026, and it's "Good as it is.", at 40.0027 to 40.0083 mm. If the micrometer has cooled to the shop's 22 °C meanwhile, the band is 39.9979 to 40.0030 mm, mostly undersize. Only a margin note by Table II warns of this.
2. **Should a double click on "Strike out" remove two readings?** The next row moves up under the pointer. Measure again after 10 minutes as 40.021, and after 10 more misread it as 40.518. Double-click the first "Strike out". Both readings go, and "The readings disagree." becomes "Cut now.", by 0.506 mm. Two Undos bring them back.
3. **Should a converted graduation be shown exactly?** One of 0.0001 in shows as 0.0025 mm, which is also a real metric dial's. With the part and the micrometer each at 20 ± 1 °C and a reading of 40.5, it says 0.49022 mm in 193 graduations, but 193 × 0.0025 is 0.4825. Likewise 0.005 mm shows as 0.0002 in. The count is right for the dial that she entered, but she can't check it, or tell that the dial is another's.
4. **Should a wait end when the clock can't end it?** Make the part aluminum, with limits of 200 and 200.008 and a reading of 200.14. Measure again after 600 minutes as 200.007, and it says to let it stand for 4 minutes. It says the same after 600 more, since the clock never goes below ± 0.1 °C. It does warn that this may still matter.
5. **Should she be told when her saved sheet can't be read?** With the saved text cut short, the page opens on the first example and says nothing. Her own rates are back to the book's, so later jobs use those. Full storage does get a warning.

The coarse dial and the aluminum part that's passed at 200.370 mm both behave as README.md says.

## 2027-01-08, a second review, at 7f771d4

The code is as it was at the first review, so its findings stand. I tried the built page in Chromium, where that review didn't look. Phones and tablets were emulated, with no keyboard on the screen.

- 3,831 generated jobs, each in both units, with up to eight earlier readings, against a separate calculation. The earlier bands, the disagreements, the minutes of each wait, and the temperatures and good ranges in 24,045 rows of Table II all matched. Nothing crashed, and no figure's words overlapped or strayed from it.
- Going straight from a typed number to each other number or button in sight in the text, by mouse and by finger, at four sizes of screen.
- Back after another tab's change, with and without the browser's cache, a double click on "Confirm", a selection dragged out of the dialog, Tab through the problem, dark mode and short screens.

Each case below starts from the bearing seat, in millimeters.

### Bugs

**1. On a phone, a tap on the next number can open a different one.** What she types then replaces that one, which can pass a part that may be undersize.

- *Input:* On a touch screen of 390 × 844, scroll down 200 pixels. Tap the reading, and type 40.02 without Enter. Tap the micrometer's give or take (1 °C), type 2, and press Enter.
- *Right answer:* "Wait.", with a band of 40.0001 to 40.0155 mm, against a lower limit of 40.002. That's what she gets if she presses Enter after the reading, and README.md says that a half-typed number counts when she leaves its field.
- *What it did:* The text moved under her finger, and the tap opened the *part's* give or take, on the line above. That went from 10 °C to 2, and the micrometer's stayed at 1. It says "Good as it is.", at 40.0045 to 40.0111 mm, with no warning.

Likewise a tap on the micrometer's temperature opens the part's, so typing 22 replaces her 50 °C, and that outlasts a reload. Other taps open a choice of material, or nothing. It takes a first number that changes the length of the answer. It happened at every scroll that I tried from 60 to 260 pixels, and not from 280 on, and also at 375 × 667. At 820 × 1100, some taps are only lost.

**2. "Restore the book's rates" can ignore her click.** This is minor, since a second click works.

- *Input:* With a mouse, at 1366 × 768, type 20 as the rate of brass in Table I, and press Enter. Type 17.3 for carbon steel without Enter, and click "Restore the book's rates".
- *Right answer:* Both are the book's again, 20.5 and 11.7, as they are if she types 13 in place of 17.3.
- *What it did:* The button moved down a line while it was pressed, and nothing was restored. Carbon steel is now 17.3, and brass is still 20.

### For the owner to decide

1. **Should "Measure again" show what the clock assumes?** It goes by the shop's temperature and the time to cool halfway, which are far down in step 6, are the example's until she changes them, and have no give or take. Put the reading at 40.02, and measure again after 26 minutes as 40.0085. It's "Good as it is.", at 40.0046 to 40.0099 mm. Now correct the time to cool halfway from 10 minutes to 20, and it's still good, with the same band. Had she corrected it first, it would be "Wait.", at 40.0001 to 40.0080 mm. Nothing tells her that the part's temperature still comes from the old figure.
2. **Should a look at another tab finish a half-typed number?** Put the reading at 40.012. Type 40.00 as the lower limit, look at the drawing in another tab, come back, and type the last 2. The 2 replaces the whole number, so the limit is 2.000 mm, and a band of 39.9926 to 40.0070 mm is "Good as it is."
3. **Should a second click select a number too?** Click the part's give or take, type 2, and press Enter. Click it again, type 3, and press Enter. It's now 23 °C, since only the first click selects the number. Dragging across its digits to select them changes its value.
4. **Should the buttons be in reach on a phone that's held sideways?** At 844 × 340, the answer is cut off by the screen's edge, and stays so as she scrolls. "Measure again" and "I took a cut" appear only in the last 125 of 3,637 pixels of scrolling. With a reading of 41.5, "Cut now." shows without its caution, though step 5 has both.
5. **Should the caution about a wait go by the wait that's printed?** README.md says that it doesn't, and so it can be untrue. Make the part 304 stainless, with limits of 80 and 80.016, a reading of 80.07, and the micrometer's give or take at 5.7 °C. It says to wait 44 minutes, and "Even then the band will be too wide for a sure cut." Measure again after 44 minutes as 80.033, and it's "Cut now." This errs on the safe side, and was rare in the generated jobs.
