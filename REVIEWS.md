# Reviews

## 2027-01-08, of 6cdd120

**What I tried.** I read all the rules and views. I ran the rules on many thousands of generated days with two to five batches, always doing what the plan called for next, at several speeds. On the page I tried odd labels, far-off returns, two tabs, reloads and repeated damage. In Chromium I typed and cleared leaving times, printed records of 18 and 69 changes to PDF, and loaded 48 open batches, and 600 records. No click took over 0.2 s. I saw no panic, no altered stamp and no wrong countdown. I didn't listen to the chime, or try a change of time zone.

Each bug was seen on the page's real bench, with a fresh page's protocols unless it says otherwise. Bugs 1 and 2 begin on Tuesday 2027-03-02 at 09:00:00.

### Bugs, worst first

**1. The plan keeps tissue in a bath past its longest stay, and doesn't say so.**

- *Input.* B1, on Standard epoxy, has been in 2:1 resin (24 h at most) since Monday at 10:30. She leaves at 17:00, and has a break from 12:00 to 14:00. She does as the page says.
- *Right answer.* The stay runs out at 10:30, and she's at the bench until then. README.md says that a batch passing through a bath that won't last "isn't kept waiting there past its longest stay". If her break has to hold, she must at least be told, so that she can move it.
- *What it did.* It showed "Next, at 11:00" and "Last safe stop today: Moulds at 60 °C by 14:13". Neither the bench nor the change's dialog mentioned 10:30. After the change, the record had "Held too long", with 24 h 30 min taken.
- *Also.* Give the 2:1 resin a longest stay of 3 h. B1 is due out of 70% ethanol, she leaves at 19:00, and has a break from 16:30 to 18:00. The plan would begin at 09:38. Beginning at 09:00 brought no warning to tick. With each change taking a minute, the page then had B1 wait in that resin from 11:31 to 15:00, and recorded "Held too long".
- *Also.* A batch that has been in 2:1 resin since Friday, three days too long, shows just "Ready since Fri 11:00" and a safe stop. She learns of it only from the record, after the change.

**2. Doing as the page says can cost a batch the stop that was shown, even its only safe one.**

- *Input.* A1, on Acrylic, has been in Buffer rinse since Monday at 14:00. B2, on Standard epoxy, has been in 2:1 resin since Monday at 13:00. She leaves at 12:45, and has a break from 11:45 to 12:30. She begins each change as it's called for, at 09:03:00 and 09:18:20, and confirms it 20 seconds later.
- *Right answer.* B2 reaches the stop that was shown, "Moulds at 60 °C by 12:43", or else beginning A1's stretch warns that it may not. README.md says that doing as the plan says "leaves each batch at the stop that was shown", and that beginning a stretch warns of each batch that it would leave in a bath that won't last. Its exception is for several short stays, and speaks of a warning.
- *What it did.* There was no warning. At 09:18:40, with A1 in mid-stretch, B2 changed to no safe stop: "Its stay in 2:1 resin and solvent runs out at 13:00 today".
- *Also, with exact timing and no longest stays.* Add A1, on Acrylic and in Buffer rinse, then R2, on Rapid biopsy and in 70% ethanol, then R3, on Rapid biopsy and in glutaraldehyde. All are due. She leaves at 12:45, with a break from 11:30 to 12:00. R3 showed "Moulds at 70 °C by 12:09". She made A1's change from 09:00:00 to 09:01:00, just as planned, and R3's stop fell to "70% ethanol by 09:43".
- Both are rare. Of generated days with two to five batches, fewer than 1 in 100 lost a stop, and about 1 in 1,500 lost its only safe one.

**3. If the bench is damaged a second time, that text can't be downloaded once she has saved anything.**

- *Input.* Replace the saved bench with "first damaged", and add a batch. Replace it with "second damaged", and add another. Press "Download the damaged batches", then delete them and reload.
- *Right answer.* Both texts can be downloaded, since each may be the only copy of some records. README.md says that the report and its download stay until she deletes that text.
- *What it did.* The download was "first damaged" alone. After the deletion there was no report, though the second text was still in storage, as "bench.unread.2", where the page never offers it.

**4. A tick is left off the record if its warning lapses before she presses "Continue".** This one is small.

- *Input.* At 09:00:00, with a break from 08:30 to 09:01, she opens a due change that begins a stretch, and ticks the warning about the break. After 70 seconds she reads the label, and confirms.
- *Right answer.* README.md says "A warning that lapses after you've ticked it is recorded as you ticked it." The owner may prefer to change that sentence.
- *What it did.* The record has no accepted warning.

### For the owner to decide

These are gaps that README.md or a claim names, and that could hurt her.

- **Should a clash that comes from working quickly be warned of?** Only the change in hand is allowed to be quick. B1 is due out of Buffer rinse 2 and B2 out of 70% ethanol, both on Standard epoxy, and she leaves at 17:00. She follows the page from 09:00, taking 30 seconds a change. Neither stretch brings a warning, and at 09:30 the page says "Two vials need you at once". About 1 in 12 generated days with two or three batches had such a wait. At uneven speeds, a few ended in "Overran", one by 8 min 35 s.
- **Should an invisible character count as a reason or a name?** A bath was cut short by 30 minutes with U+200B as both, so the record shows neither. Likewise "bx7" can be relabelled with a no-break space after it, which gives "From bx7 to bx7".
- **Should the first label have a time?** The ticket wants to see when each label was given, and the first has none.
- **Should a label that was given up be free at once?** After B1 becomes S1, a new batch can be B1. If "B1" can still be read on the first vial, that vial passes the new batch's check.
- **Should each printed page name its run?** A Standard epoxy record with 15 warnings and notes takes two pages of A4. The second has the signatures, and no run number or label. Nothing was cut off.
- **Should a note survive its batch being closed in another tab?** The dialog goes, with what she had typed, and nothing is said.

I also tried cutting a bath short in mid-stretch, into one that then won't last. It needs no tick, as the owner has settled.

## 2027-01-08, of 4bf4261

No code has changed since the review above, so its bugs and questions still stand. This one looks where that one didn't.

**What I tried.** In Chromium I sent a barcode scanner's keys, double-clicked through a change, filled the browser's real storage, damaged a large bench, and killed the browser just after a change. I changed the time zone with a record open, switched mode with one open, put odd text in notes and read their CSV file, and tried an evening shift. The chime started its tones when a change fell due, though I couldn't listen to it. I also ran the rules over 1,500 generated fortnights with invented protocols and longest stays, doing exactly as the plan said. Those 28,660 changes brought no panic, short bath, overrun, warning or late finish. Some brought "Held too long", which is the first question below.

Each bug was seen in Chromium, on the real bench, with a fresh page's protocols.

### Bugs, worst first

**1. Scanning a label twice records the change as done, if the label has a space in it.**

- *Input.* MK started "S27 0412", on Rapid biopsy, at 09:00. At 09:30 she presses "Change" and scans the vial. The scanner types the label and Enter. She scans it again, and touches nothing else.
- *Right answer.* Nothing is recorded, and the dialog goes on waiting, as it does for "S27-0413". SPEC.md has her confirm the change and that the tissue stayed covered, and starts the bath's time only then. The page asks her to "type or scan", and README.md allows spaces in a label.
- *What it did.* The dialog closed, and the countdown for Buffer rinse began, with the tissue still in fixative. The record has the change at 09:30:00, with Covered "Yes", by MK. She entered neither, and a change can't be undone.
- *Also.* It happens too if the second scan is of another vial, "S27 0999".

**2. Once a large bench is damaged, nothing can be saved again, and the page has no way out.**

- *Input.* The saved bench has 650 finished Standard epoxy runs, which take a little over half of the browser's room. Cut off its last five characters, and reload. Add N1, start it, and reload again.
- *Right answer.* README.md says that "your next entry starts an empty bench", and that the damaged text stays "until you delete that". So N1 is saved, or she can download the damaged text and delete it to make room.
- *What it did.* It said that it couldn't save, and to "download and delete some old records to make room". No old record was listed, and there was no "Delete the damaged batches". After the browser had asked, the reload lost N1 and its timer, and left the page as it was before. With 1,000 Rapid biopsy runs I also downloaded the damaged text, which changed nothing.

**3. A protocol that there was no room for stays unsaved after she has made room as she was told.**

- *Input.* Fill the browser's storage, which took 1,925 finished Rapid biopsy runs. Copy Rapid biopsy, and save the copy. The page says "Keep the tab open, and download and delete some old records to make room". Delete eight records, wait a minute, add a batch, and reload.
- *Right answer.* The protocol is saved once there's room, and the notice goes. Or else the notice says what more she has to do.
- *What it did.* The deletions and the new batch were saved, and the protocol wasn't. The notice stayed, still saying that "the latest change" couldn't be saved, so she would go on deleting records for nothing. After the browser had asked, the reload lost the protocol.

**4. After one stamp that's too far ahead, "Done by" goes on offering that person's name.** This one is small, since she can see the name and change it.

- *Input.* MK starts B1 while the clock is a year ahead. The clock is put right and B1 is withdrawn, as README.md advises. JT starts B2 under his own name. Half an hour later he makes its next change, and leaves "Done by" as it's offered.
- *Right answer.* It offers JT, who made the last change, as it does on any other bench.
- *What it did.* It offered MK, and JT's change was recorded as MK's.

### For the owner to decide

- **Should a safe stop look further than her next return?** Give Standard epoxy's moulds, which take 48 h, a longest stay of 72 h. On Thursday the page calls for B1 to go into them at 12:00, as its safe stop, with no warning. They're due on Saturday, and run out on Sunday. She's told only on Friday, when all that's left is to cut them short or come in at the weekend. On Monday the record had "Held too long", with 92 h taken. In the generated fortnights, 141 of 3,725 batches were held too long, and about 100 of those fell due at a weekend.
- **Should an evening shift's "today" run past midnight?** At 22:00, leaving at 01:00, a break from 00:10 to 00:40 is refused as "already over", though the plan has changes at that time of night. And "Begin no new stretch today", chosen at 00:30, still holds the batch back on her next shift, at 16:00.
- **Should damage cost the whole bench, and use its run numbers again?** Five missing characters hid all 650 records, and the next batch was a second EM-0001. The page says that the damaged text "may be repairable", but has no way to load it back.
- **Should scanning a label into "Add a batch" add it at once?** The scanner's Enter adds it on the first protocol in the list, with no specimen. Neither can be changed, so she has to delete the run, or withdraw it if she has started it.
