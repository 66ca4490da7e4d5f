# Notes
README.md explains the terms, says who may do what, and lists the known limits.

## Rules that must always hold
1. No household is recorded without its agreement, which is asked afresh at each visit.
2. An officer sees only the households that they interviewed, and can tell nothing about the others.
3. Only the officer who interviewed a household can read, correct or add to its visits. Besides them, only a curator can remove it, and only if that officer is disabled when the removal is saved. No other household changes.
4. A curator sees the name of someone else's household only if its latest visit offered seed, and only for what it grows now. They never see the officer's notes. README.md's limits have the one way to test a guess at a name.
5. Only a curator links or separates names, changes the crops and villages, or records or changes a seed sample.
6. Only a household's latest visit counts toward households, land, boxes, "Varieties found" and the villages that grow a variety. It counts once for a variety, however many of its names it reported, and those areas are added together.
7. Linking and separating never change what a household said, so separating names restores the original counts.
8. Every variety in any visit is either in exactly one of the four boxes or, if it's in nobody's latest visit, no longer grown. It's never both.
9. A variety that few households grow on small plots is never listed behind one from another box.
10. A crop or a village can't be removed while any visit or a seed sample refers to it.
11. A variety is marked as collected just when one of its names has a sample that isn't in doubt. A sample is in doubt while no visit in its village has its crop under its own local name, unless a curator has confirmed it. A linked name doesn't lift the doubt.
12. Recording a return visit changes no earlier visit, and removing it restores the counts.
13. A village's Last seen is the date of a saved visit there that has the variety, under any linked name, and no such visit is later.
14. A new visit's date is the one that its officer entered, or else the day on their device when they first ticked the agreement. A date that they've cleared stays blank.
15. A dialog changes only the crop that it was opened for.
16. Cancel never erases a half-done interview or return visit without asking, even with no signal, and declining keeps everything. A form is half done from the first tick, even if that's then undone.

## Other rules
### Names
- Within a crop, one name is one variety in every village, and a curator can't part it. An officer who knows better has to write it differently, as in "Kalo (upland)".
- Names that differ only in capitals, extra spaces, or invisible marks for line breaks and direction are the same name. An accent, a missing space or Turkish ı for I makes a different one.
- A name has to have something in it that can be seen, and no control character but those that count as spaces. One that an earlier release saved with such a character still counts, and can be linked, sampled and removed, but any form that has it in a field asks for it to be typed again.
- Whatever is listed by name, or ties by name, is in alphabetical order, ignoring capitals and accents. So Ñata comes before Nep, Nep just before Nếp, and Ward 10 before Ward 2. People is listed by when each joined.
- A local name is shown in its commonest spelling in the latest visits, or in the earlier ones if nobody grows it now. It has at most three descriptions, beginning with those from latest visits. Linked names are shown under the one that the latest link led to.
- A link joins two names of one crop, along with any that either is linked to already. Separating removes that one link. A link outlasts the households that reported its names, and its crop can't be removed until it's separated.
- Names that are spelled alike in their first 30 letters are suggested, 100 pairs at a time and the rarest first. A pair that's marked "Not the same" isn't suggested again, but can still be linked by hand.

### Households and visits
- A household has at most 30 visits, each dated later than the one before. A first visit has from 1 to 60 plots, and a return visit may have none.
- No visit or sample can be dated before 1900, or a day that hasn't begun anywhere yet. One that an earlier release saved with such a year still counts, but a correction of that visit has to mend the year too.
- An officer can't record two households with the same name in one village. Correcting the name or the village in any visit covers all of the household's visits.
- A return visit's form starts with the latest visit's plots. Agreement, the offer of seed and notes start blank.
- An officer's list has each household once, with its latest visit and its number of visits. The latest visited come first, and those of one day go by name.
- An officer can correct any visit, and remove the latest unless it's the only one. A household that withdraws is removed at once, with all its visits. Either removal is refused if the latest visit or the number of visits has changed since it was shown.
- A half-done interview or return visit is kept in its browser until it's saved or canceled, and the officer's list reminds them of each such return visit. Signing out erases it after asking, and withdrawing the household in that browser erases its return visit. Cancel leaves an untouched form at once.
- To withdraw a disabled person's household, a curator gives its village and its name, and each of that person's households that fits is removed. Or they remove all of that person's, after being shown how many, which is refused if that number has changed. Neither removes a link or a sample, and enabling the person again brings nothing back.

### Boxes and the list to collect
- A curator draws both of each crop's lines. Plot size is the average for each household that grows the variety. A variety that's exactly on a line counts as "many", or as "large".
- Areas are added exactly, with 4,046.856422 m² to the acre. They're shown rounded down, but as at least 1 m².
- The order to collect is few and small, few and large, many and small, and then many and large. Within a box, fewer households come first, then less land, and then the name.
- The list to collect has the rare varieties, which are those in the two "few households" boxes, and those that are slipping. It leaves out any that's marked as collected.
- "Households interviewed" counts each household once, even one that has stopped farming.
- Boxes and Names open from the menu on the first crop, and name their crop at any width. Each stays on its crop, with any open dialog, until the curator picks another. If that crop is removed, the dialog closes and saves nothing, and the screen goes to the first crop.

### Changes
- Among the households with several visits, a variety's **then** is how many grew it at their first visit, and its **now** is how many grow it at their latest. Both use today's links, and count a household once.
- A variety that someone still grows is **slipping** if its then is above zero, and its now is at most two thirds of that. It's labelled wherever its box is shown.
- A variety that's no longer grown isn't on the list to collect, but has a screen where seed can be recorded, and its names can be linked and suggested.
- Changes lists the slipping varieties by the greatest share lost, then the fewest households growing it (revisited or not), and then by crop and name. It lists those no longer grown by crop and name, with every village that reported them, and the latest date that any did.

### Where to find it
- A variety's villages begin with the one where most households grow it, and those that tie go by name. Where to find it then adds the villages that have given it up, with 0 households and 0 m², by the most recently seen and then by name.
- A village's row lists each officer who recorded the variety there once, even a disabled one. Two who have the same name are both listed.
- Seed offered by names the households that rule 4 allows, and every curator is shown the same ones. In a row with 0 households it says "Ask the officer", whether anyone offered or not. Any other row that names nobody says "Nobody yet", even if a household that has given the variety up once offered.

### Seed samples
- A sample belongs to one local name, which some visit in its village must have when it's recorded. It goes with that name if it's separated.
- A sample in doubt is labelled wherever it's shown, and Collect lists them all at its top. Only such a sample can be confirmed or moved. Once it's confirmed, it counts under its name for good, and can only be removed. It can be moved to any name of its crop that a visit in its village has, keeps its village, date and label, and can fall into doubt again.
