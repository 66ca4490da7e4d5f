# Notes

## Open questions
There are none.

## Who may do what
- A **visitor** can sign in or ask for a new password, and nothing else. Nobody joins without an invitation.
- A **field officer** sees the survey's crops and villages. They record interviews, and read, correct, revisit and withdraw their own households.
- A **curator** sets up crops and villages, links and separates names, sees the results and what's changing, records collected seed, and invites and disables people. They can remove a disabled person's interviews, unread. A curator may interview too, and is then an officer like any other.

## Rules that must always hold
1. No household is recorded without its agreement, which is asked afresh at each visit.
2. An officer sees only the households that they interviewed, and can tell nothing about the others.
3. Only the officer who interviewed a household can read, correct or add to its visits. Besides them, only a curator can remove it, and only while that officer is disabled. No other household changes.
4. A curator sees the name of someone else's household only if its latest visit offered seed, and only for what it grows now. They never see the officer's notes. Withdrawing a disabled person's household does tell them whether the name that they typed was there.
5. Only a curator links or separates names, changes the crops and villages, or records or changes a seed sample.
6. A household counts once for a variety, however many of its names it reported, with only its latest visit's land. Those areas are added together.
7. Linking and separating never change what a household said, so separating names restores the original counts.
8. Every variety in any visit is either in exactly one of the four boxes or no longer grown, never both.
9. A variety that few households grow on small plots is never listed behind one from another box.
10. A crop or a village can't be removed while any visit or a seed sample refers to it.
11. A variety is marked as collected just when one of its names has a sample that isn't in doubt.
12. Recording a return visit changes no earlier visit, and removing it restores the counts.
13. A village's Last seen is the date of a saved visit there that has the variety, and no such visit is later.
14. A village that has given a variety up adds nothing to its households or its land.
15. A new visit's date is the one that its officer entered, or else the day when they first ticked the agreement.
16. A dialog changes only the crop that it was opened for.
17. Cancel never erases a half-done interview or return visit without asking.

## Other rules
- The curator draws both of each crop's lines, between few and many and between small and large. Plot size is the average for each household that grows the variety.
- Boxes and Names name their crop above its boxes or names, at any width. From the menu they open on the first crop. Each stays on its crop, with any open dialog, until the curator picks another, whatever is added or renamed. If that crop is removed, the dialog closes and saves nothing, and the screen goes to the first crop.
- A variety that's exactly on a line counts as "many", or as "large".
- Areas are added exactly, with 4,046.856422 m² to the acre. They're shown rounded down, but as at least 1 m².
- Within a crop, one name is one variety in every village. An officer who knows better has to write it differently, as in "Kalo (upland)".
- Names that differ only in capitals, extra spaces, or invisible marks for line breaks and direction are the same name. An accent, a missing space or Turkish ı for I makes a different one, which may be suggested as alike.
- Wherever villages, crops, varieties, households or officers are listed by name, or a tie goes by name, the order is alphabetical, ignoring capitals and accents. So Ñata comes before Nep, and Nep comes just before Nếp. Digits go one at a time, so Ward 10 is before Ward 2. People doesn't go by name, but by when each joined.
- A name has to have something in it that can be seen, and no control character but those that count as spaces, such as a tab. One that an earlier release saved with such a character still counts, and can be linked, sampled and removed. Any form that has it in a field asks for it to be typed again, even a return visit's.
- A first visit has from 1 to 60 plots, and a return visit may have none.
- No visit or sample can be dated before 1900, or a day that hasn't begun anywhere yet. One that an earlier release saved with such a year still counts, but a correction of that visit has to mend the year too.
- A household has at most 30 visits, each dated later than the one before, also after a correction.
- The day of the first tick is the one on the officer's device. After that only they change the date, and one that they've cleared stays blank.
- A return visit's form starts with the latest visit's plots. Agreement, the offer of seed and notes start blank.
- The name and village belong to the household, so correcting them in any visit covers all its visits.
- An officer sees every visit to their households, can correct any, and can remove the latest unless it's the only one. Their list has each household once, with its latest visit and its number of visits. The latest visited come first, and those of one day are alphabetical.
- Removing a visit or withdrawing a household is refused if its latest visit or its number of visits has changed since it was shown.
- There's no limit on what one officer records.
- An officer can't record two households with the same name in one village. A household that two officers interview counts twice, and neither is warned.
- A new interview or a return visit is half done from the first tick, even if that's then undone. Cancel then asks, even with no signal, and declining keeps everything. An untouched form is left at once.
- Signing out erases a half-done interview or return visit, after asking. It's also lost, with no question, if the session ends and the page is then reloaded, or if someone else signs in.
- An officer's list reminds them of each half-done return visit in that browser. Withdrawing the household there erases it.
- A household that withdraws is removed with all its visits, and stops counting at once.
- A disabled officer's households can't be revisited, and their latest visits go on counting.
- To withdraw a disabled person's household, a curator gives its village and its name. Each of that person's interviews with that name there is removed. If there's none, the curator is told just that.
- Before removing all of a disabled person's interviews, a curator is shown how many households that is. If that number has changed since, nothing is removed.
- Whether someone is disabled is decided when the removal is saved. Links and samples stay, enabling them again brings nothing back, and a household is never handed to another officer.
- Households, land, boxes and the villages that grow a variety come from each household's latest visit alone. So do "Varieties found" and a crop's number of households. "Households interviewed" counts each household once, even one that has stopped farming.
- Among the households with several visits, a variety's **then** is how many grew it at their first visit, and its **now** is how many grow it at their latest. Both use today's links, and count a household once.
- A variety that someone still grows is **slipping** if its then is above zero, and its now is at most two thirds of that. It's labelled wherever its box is shown. Boxes, and the counts of rare varieties, ignore slipping.
- A variety that's in some visit, but in nobody's latest, is **no longer grown**. It has no box, and isn't on the list to collect. It keeps its screen, where seed can be recorded, and its names can be linked and suggested as alike.
- Changes lists the slipping varieties with the greatest share lost first, then the fewest households growing it (revisited or not), then alphabetically by crop and name. It lists those no longer grown alphabetically by crop and name, with every village that reported them, and the latest date that any did.
- The order to collect is few and small, few and large, many and small, and then many and large. Within a box, fewer households come first, then less land, and then the name.
- A variety's villages begin with the one where most households grow it. Those that tie are in alphabetical order.
- Every variety's screen has **Where to find it**, with a row for each village where any visit has it. Those that still grow it come first, in that order. The rest have 0 households and 0 m², and go by the most recently seen, and then alphabetically.
- A household's **last report** of a variety is its most recent visit that has it, under any linked name. A village's **Last seen** is the date of the most recent one there.
- A village's row lists each officer who made a last report there once, even a disabled one. Two who have the same name are both listed.
- It names the households that offered seed at their last report, if that's also their latest visit (rule 4). Every curator is shown the same names, even one who interviewed the household.
- In a row with 0 households, Seed offered by says "Ask the officer", whether anyone offered or not. Any other row that names nobody says "Nobody yet".
- A name is shown in its commonest spelling in the latest visits, or in the earlier ones if nobody grows it now. Linked names are shown under the one that the latest link led to.
- A name is shown with at most three of the descriptions that households gave, beginning with those from latest visits.
- A link joins two names of one crop, along with any that either is linked to already. Separating removes that one link, and keeps the rest.
- A link stays even if no household reports one of its names any more. Its crop can't be removed until it's separated.
- Names that are spelled alike in their first 30 letters are only suggested, 100 pairs at a time and the rarest first. A pair that's marked "Not the same" isn't suggested again, but can still be linked by hand.
- The list to collect has the varieties in the two "few households" boxes and those that are slipping, apart from those that are marked as collected.
- For recording, moving or doubting a sample, a village reports a name if any visit there has it.
- A sample belongs to one local name, which its village must report when it's recorded. It goes with that name if it's separated.
- A sample is in doubt while its village doesn't report its own local name for its crop, whatever the cause, unless a curator has confirmed it. A linked name doesn't lift the doubt, but a new report of its own does.
- A sample in doubt is labelled wherever it's shown, and Collect lists them all at its top.
- A curator can confirm a sample only while it's in doubt. It then counts under its name for good, and can only be removed.
- A curator can move a sample only while it's in doubt, to another name of its crop that its village reports. It keeps its village, date and label, and can fall into doubt again.
