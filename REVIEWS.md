# Reviews

## 2027-01-08, at 4bc1674

I tried the built page in Chromium, with mouse, key and touch events, at desktop and phone sizes.

- 2,874 generated jobs, each in both units, from ordinary ones to the ends of every range, against a separate exact calculation. The band, the headline, the count, the band after the cut and the heavy-cut caution all matched, and every stated cut was safe.
- Double clicks, Escape in a drag, Ctrl+Z, odd text in a field, eight earlier readings 10000 minutes apart, and replacing a job with an example and getting it back.
- Two tabs, a reload, an older sheet, a sheet cut short, and storage that's full.

Each case below starts from the bearing seat, in millimeters.

### Bugs

**1. Ctrl+Z after a switch of units replaces her number with its rounded conversion.** That can change the verdict, or give a count that spoils the part.

- *Input:* Type 40.023 as the reading, and press Enter. It's "Good as it is." Click Inches, press Ctrl+Z, and click Millimeters.
- *Right answer:* Still "Good as it is.", as it is without Ctrl+Z. Undoing the switch or her entry would be fair too. SPEC.md says that a switch never changes the verdict, README.md says that a converted number is kept exactly, and she typed nothing in inches.
- *What it did:* Ctrl+Z undoes nothing. It dims the answer, which Escape doesn't clear. Back in millimeters it's "Wait.", though the reading still shows 40.023. The saved reading is now 40.023034 mm, and outlasts a reload.

It happens to the number that she typed last, and does most harm to the graduation:

- *Input:* Put the part and the micrometer each at 20 ± 1 °C, and the reading at 40.9. Choose "reads the diameter", and type 0.01 as the graduation. It says to feed 89 graduations. Click Inches, press Ctrl+Z, and click Millimeters.
- *Right answer:* 89 graduations, since her dial hasn't changed.
- *What it did:* The graduation is now 0.0099 mm, and it says "Feed 90 graduations on your dial." On her dial that leaves 39.998 to 40.002 mm, against a lower limit of 40.002. The wrong graduation outlasts an example and a reload.

**2. A look is given in minutes that the page itself misreads.** This is minor, since it takes a part that cools very slowly.

- *Input:* A reading of 40.026, and 500 minutes to cool halfway. Press "Measure again", and enter the minutes as the answer prints them, with a reading of 40.0162.
- *Right answer:* "worth a look after 1000 minutes", as Table II prints it, since a comma is a decimal point here. Entering 1000 gives 29 ± 2.5 °C, a band of 40.0108 to 40.0169 mm, and "Good as it is."
- *What it did:* It prints "worth a look after 1,000 minutes", and takes that as 1 minute with no warning. The part stays at 50 ± 10 °C, the band is 39.9968 to 40.0112 mm, and she's told to wait another 22 hours. With 600 minutes to cool halfway it prints "1,200 minutes", and refuses that.

### For the owner to decide

1. **Should "Measure again" ask about the micrometer?** It keeps the old temperature, as the ticket says, even after the page has told her to rest it on the bench. Put the micrometer at 33 °C and the reading at 40.0104, and it's "Wait." Measure again after 26 minutes as 40.0026, and it's "Good as it is.", at 40.0027 to 40.0083 mm. If the micrometer has cooled to the shop's 22 °C meanwhile, the band is 39.9979 to 40.0030 mm, mostly undersize. Only a margin note by Table II warns of this.
2. **Should a double click on "Strike out" remove two readings?** The next row moves up under the pointer. Measure again after 10 minutes as 40.021, and after 10 more misread it as 40.518. Double-click the first "Strike out". Both readings go, and "The readings disagree." becomes "Cut now.", by 0.506 mm. Two Undos bring them back.
3. **Should a converted graduation be shown exactly?** One of 0.0001 in shows as 0.0025 mm, which is also a real metric dial's. With the part and the micrometer each at 20 ± 1 °C and a reading of 40.5, it says 0.49022 mm in 193 graduations, but 193 × 0.0025 is 0.4825. Likewise 0.005 mm shows as 0.0002 in. The count is right for the dial that she entered, but she can't check it, or tell that the dial is another's.
4. **Should a wait end when the clock can't end it?** Make the part aluminum, with limits of 200 and 200.008 and a reading of 200.14. Measure again after 600 minutes as 200.007, and it says to let it stand for 4 minutes. It says the same after 600 more, since the clock never goes below ± 0.1 °C. It does warn that this may still matter.
5. **Should she be told when her saved sheet can't be read?** With the saved text cut short, the page opens on the first example and says nothing. Her own rates are back to the book's, so later jobs use those. Full storage does get a warning.

The coarse dial and the aluminum part that's passed at 200.370 mm both behave as README.md says.
