# Reviews

## 2027-01-08, of 6cdd120

**What I tried.** I read all the rules and views. I ran the rules on many thousands of generated days with two to five batches, always doing what the plan called for next, at several speeds. On the page I tried odd labels, far-off returns, two tabs, reloads and repeated damage. In Chromium I typed and cleared leaving times, printed records of 18 and 69 changes to PDF, and loaded 48 open batches, and 600 records. No click took over 0.2 s. I saw no panic, no altered stamp and no wrong countdown. I didn't listen to the chime, or try a change of time zone.

Each bug was seen on the page's real bench, with a fresh page's protocols unless it says otherwise. Bugs 1 and 2 begin on Tuesday 2027-03-02 at 09:00:00.

### Bugs, worst first

**1. The plan keeps tissue in a bath past its longest stay, and doesn't say so.**

- *Input.* B1, on Standard epoxy, has been in 2:1 resin (24 h at most) since Monday at 10:30. She leaves at 17:00, and has a break from 12:00 to 14:00. She does as the page says.
- *Right answer.* The stay runs out at 10:30, and she's at the bench until then. README.md says that a batch passing through a bath that won't last "isn't kept waiting there past its longest stay". If her break has to hold, she must at least be told, so that she can move it.
- *What it did.* It showed "Next, at 11:00" and "Last safe stop today: Moulds at 60 °C by 14:13". Neither the bench nor the change's dialog mentioned 10:30. After the change, the record had "Held too long", with 24 h 30 min taken.
- *Also.* Give the 2:1 resin a longest stay of 3 h. B1 is due out of 70% ethanol, she leaves at 19:00, and has a break from 16:30 to 18:00. The plan would begin at 09:38. Beginning at 09:00 brought no warning to tick. With each change taking a minute, the page then had B1 wait in that resin from 11:31 to 15:00, and recorded "Held too long".
- *Also.* A batch that has been in 2:1 resin since Friday, three days too long, shows just "Ready since Fri 11:00" and a safe stop. She learns of it only from the record, after the change.

**2. Doing as the page says can cost a batch the stop that was shown, even its only safe one.**

- *Input.* A1, on Acrylic, has been in Buffer rinse since Monday at 14:00. B2, on Standard epoxy, has been in 2:1 resin since Monday at 13:00. She leaves at 12:45, and has a break from 11:45 to 12:30. She begins each change as it's called for, at 09:03:00 and 09:18:20, and confirms it 20 seconds later.
- *Right answer.* B2 reaches the stop that was shown, "Moulds at 60 °C by 12:43", or else beginning A1's stretch warns that it may not. README.md says that doing as the plan says "leaves each batch at the stop that was shown", and that beginning a stretch warns of each batch that it would leave in a bath that won't last. Its exception is for several short stays, and speaks of a warning.
- *What it did.* There was no warning. At 09:18:40, with A1 in mid-stretch, B2 changed to no safe stop: "Its stay in 2:1 resin and solvent runs out at 13:00 today".
- *Also, with exact timing and no longest stays.* Add A1, on Acrylic and in Buffer rinse, then R2, on Rapid biopsy and in 70% ethanol, then R3, on Rapid biopsy and in glutaraldehyde. All are due. She leaves at 12:45, with a break from 11:30 to 12:00. R3 showed "Moulds at 70 °C by 12:09". She made A1's change from 09:00:00 to 09:01:00, just as planned, and R3's stop fell to "70% ethanol by 09:43".
- Both are rare. Of generated days with two to five batches, fewer than 1 in 100 lost a stop, and about 1 in 1,500 lost its only safe one.

**3. If the bench is damaged a second time, that text can't be downloaded once she has saved anything.**

- *Input.* Replace the saved bench with "first damaged", and add a batch. Replace it with "second damaged", and add another. Press "Download the damaged batches", then delete them and reload.
- *Right answer.* Both texts can be downloaded, since each may be the only copy of some records. README.md says that the report and its download stay until she deletes that text.
- *What it did.* The download was "first damaged" alone. After the deletion there was no report, though the second text was still in storage, as "bench.unread.2", where the page never offers it.

**4. A tick is left off the record if its warning lapses before she presses "Continue".** This one is small.

- *Input.* At 09:00:00, with a break from 08:30 to 09:01, she opens a due change that begins a stretch, and ticks the warning about the break. After 70 seconds she reads the label, and confirms.
- *Right answer.* README.md says "A warning that lapses after you've ticked it is recorded as you ticked it." The owner may prefer to change that sentence.
- *What it did.* The record has no accepted warning.

### For the owner to decide

These are gaps that README.md or a claim names, and that could hurt her.

- **Should a clash that comes from working quickly be warned of?** Only the change in hand is allowed to be quick. B1 is due out of Buffer rinse 2 and B2 out of 70% ethanol, both on Standard epoxy, and she leaves at 17:00. She follows the page from 09:00, taking 30 seconds a change. Neither stretch brings a warning, and at 09:30 the page says "Two vials need you at once". About 1 in 12 generated days with two or three batches had such a wait. At uneven speeds, a few ended in "Overran", one by 8 min 35 s.
- **Should an invisible character count as a reason or a name?** A bath was cut short by 30 minutes with U+200B as both, so the record shows neither. Likewise "bx7" can be relabelled with a no-break space after it, which gives "From bx7 to bx7".
- **Should the first label have a time?** The ticket wants to see when each label was given, and the first has none.
- **Should a label that was given up be free at once?** After B1 becomes S1, a new batch can be B1. If "B1" can still be read on the first vial, that vial passes the new batch's check.
- **Should each printed page name its run?** A Standard epoxy record with 15 warnings and notes takes two pages of A4. The second has the signatures, and no run number or label. Nothing was cut off.
- **Should a note survive its batch being closed in another tab?** The dialog goes, with what she had typed, and nothing is said.

I also tried cutting a bath short in mid-stretch, into one that then won't last. It needs no tick, as the owner has settled.
