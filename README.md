# Varieties Slipping Away

A farm survey for a seed bank. Field officers record which varieties each household grows, and on how much land. A curator links the local names that mean the same variety. The app puts each variety in one of four boxes, and shows which to collect first, which villages still have them or last did, and whom to ask there. Officers visit households again, and Changes shows which varieties are slipping or no longer grown. NOTES.md has the rules.

    ADMIN_EMAIL=you@example.org ADMIN_PASSWORD=a-long-password stet run --watch

That needs Node 22.15 or later. Open http://127.0.0.1:8081 and sign in with those details, as the first curator. Add crops and villages under Set-up, and invite officers under People. With no mail settings, each invitation's link is printed in the terminal.

## Who may do what
- A **field officer** sees the survey's crops and villages. They record interviews, and read, correct, revisit and withdraw their own households.
- A **curator** sets up crops and villages, links and separates names, sees the results, records collected seed, and invites and disables people. They can remove a disabled person's interviews, unread. A curator may interview too, and is then an officer like any other.
- Anyone else can only sign in or ask for a new password. Nobody joins without an invitation.

## What's proved
`stet prove` shows these for every input. They're about what the server saves and sends, and not what the page does with it. They say nothing of a call that crashes or runs out of memory (see Known limits). They take on trust Stet's store and sign-in, who is a curator, and which spellings are the same name.

**The results,** for all crops and for one:
- Each variety in someone's latest visit is listed exactly once, and nothing else is listed.
- Two names are one variety just when that crop's links join them, directly or through other names.
- A household counts once for a variety. Only the areas in its latest visit count, and they're converted and added with no rounding.
- Each variety is in the box that its crop's lines call for. The boxes come in the order to collect them. Within a box, fewer households come first, and then less land.
- A variety lists each village that grows it once, with the most households first. Each village's figures are its own, and they add up to the variety's.
- A variety is marked as collected just when one of its names has a seed sample that isn't in doubt.
- A sample is in doubt just when no curator has confirmed it, and no visit in its village has that crop under the sample's own name. The list of samples has every one, and a sample is rightly marked as in doubt or not wherever it's listed.

**Changes:**
- Among the revisited households, a variety's "then" is how many grew it at their first visit, and its "now" is how many grow it at their latest.
- A variety that's still grown is slipping just when its "then" is above zero, and its "now" is at most two thirds of that. Each is listed once, with the greatest share lost first, and then the fewest households.
- Each variety that's no longer grown is listed once, with just the villages that reported it, the date of the latest visit that has it, and whether it's collected.
- Every variety in any visit is either in exactly one box or no longer grown, never both.

**A variety's screen:**
- It has the same figures, box and villages as the results, or says that the variety is no longer grown. It's only refused if the crop has gone or no visit has the variety.
- Where to find it has one row for each village where any visit has the variety, and no other row.
- A row's Last seen is the date of a saved visit in that village that has the variety, and no such visit is later.
- A row's households and land come from latest visits alone, so a village that has given the variety up has none.
- The rows with the most households come first. Those with none go by the most recently seen.
- Seed offered by names just the households in that village whose latest visit has the variety and offered seed.

**What's saved:**
- Linking saves one link, between two names that weren't one variety yet, and separating removes one. Neither changes a visit, so after separating, the counts are as if that link had never been made.
- Recording, revisiting, correcting or withdrawing a household changes no other household.
- A return visit changes no earlier visit, and removing it restores the counts. A correction changes only that visit, and the household's name and village.
- A household has from 1 to 30 visits, each dated later than the one before. That's checked whenever one is saved or read.
- No visit is saved unless its officer has ticked that the household agrees.
- No visit or sample is recorded, and no visit is changed, with a date before 1900.
- No person, village, crop, household or plot is given a name with a hidden character. Which characters those are is only tested, and so is that a link or a sample can't bring such a name in.
- Only a household's own officer records or changes its visits. Nobody else can remove the household but a curator, and only while that officer is disabled.
- A curator can withdraw any household of a disabled person's, by its village and name, or remove all of that person's households. Nothing else is removed or changed. A name that isn't there is refused.
- Only a curator changes links, crops, villages or seed samples.
- Only a sample that's in doubt can be moved or confirmed. That lifts its doubt, and changes no other sample.
- A sample always keeps its village, date and label, and a confirmed one can only be removed.
- No change leaves a visit or a sample without its village or its crops. For data from an earlier release, that's only checked when the server starts.

**Privacy:**
- An officer's list has all of their own households and no others, each with its latest visit and its number of visits. They can open just those, with every visit. The variety names that they're offered while typing come only from their own visits.
- A crop's results are worked out from only this much of a household: its officer, its village, and each visit's date and plots of that crop, with their descriptions. Its name is included only if its latest visit has that crop and offered seed.
- What a curator is sent doesn't depend on any visit's notes, or on the name of a household whose latest visit offered no seed. That's proved for a crop's boxes, its part of Changes, its local names, a variety's screen, a link's preview and the names that a sample can be moved to. Elsewhere it's only tested.
- Only four functions can open a saved household. One is for its officer, one is for the results, one finds a disabled person's household by village and name, and one checks that its village and crops exist. Other code can look households up by officer, village, crop or number of visits, or compare a whole household with a guess.

## What's only tested
`stet test --scripts` runs the real page and server, with lost replies, crashes and people acting at once.
- Which spellings are the same name, which spelling and other names are shown, and which names are suggested as alike.
- The figures in a link's preview and for each local name, the numbers of households that were interviewed, were revisited or grow a crop, which samples a variety's screen lists, and the villages and names that it offers for a new one.
- Every alphabetical order, with generated names that have accents and capitals.
- Which officers are listed to ask in each village, and the village, date and label that a sample is listed with.
- That only a curator can invite, promote or disable someone.
- That recording or removing a sample, or changing a crop's lines, saves just what was asked, and that a new sample's village has to report its name.
- That a household that offers seed isn't named anywhere on the screen of a variety that it has given up. Nothing checks that its name stays off a curator's other screens.
- The number of a disabled person's households that a curator is shown, and that removing them is refused if it has changed.
- That no other reply or refusal tells an officer anything of another's households, or tells a curator any notes or the name of a household that offered no seed. That includes the four queries that go over every crop. The one exception is withdrawing a disabled person's household (see Known limits). Nothing checks how long a reply takes.
- That a valid change is accepted, that a correction saves what was typed, that a first visit keeps a plot, and that an interview or a return visit is saved only once.
- Generated surveys match a plain model after each interview, return visit, removed visit, correction, withdrawal, link, separation, moved line and crash, and as officers leave and samples are recorded, moved and confirmed. They have two crops, three villages, three interviewers, every unit and several spellings.
- A survey of 3,000 households, most of them revisited, is counted correctly by the built server, and 12,000 awkward names don't stop any of a curator's queries, whether they're grown or not. A household with 30 of the largest visits can be read, corrected and withdrawn. A survey that was saved before return visits opens with the same results, and one with dates before 1900 and hidden characters still counts and can be mended. A curator can remove 1,000 of the largest interviews once they've stopped the results. Those scripts need Python 3.9 or later.
- All that the page shows, including the order of the villages to visit. Its rule for which varieties are still to collect is proved, but not its use of that rule.
- The date that a new visit starts with, and that Cancel asks before erasing a half-done one, over generated ticks, reloads and nights in three time zones.
- That Boxes and Names stay on their crop while crops are added, renamed and removed, that a dialog saves only its own crop, and that the crop's name is in view from 320 to 2,560 px wide.
- An officer who shares a browser is shown nothing of the last one's half-done interview, return visit or correction, and signing out erases the first two.

## Known limits
**In the field**
- Opening a form and saving it both need a connection, so an officer with no signal can keep only one new interview.
- A half-done form stays in the browser, so sign out on a shared device. It's lost with no question if someone else signs in, or if the page is reloaded after the session has ended, which is 30 days after signing in.
- Discard, on the notice of a restored form, erases it without asking.
- Cancel does nothing while a save is being retried, which can take about 30 seconds.
- After a lost reply and a closed tab, an officer's list can say that a saved return visit "hasn't been saved".

**In the results**
- A household that two officers interview counts twice, and neither is warned.
- A disabled officer's households can't be revisited or handed to another officer, and their latest visits go on counting, however old they get.
- "Heard in" on Names has only the villages that use a name now.
- The results stop opening once a survey is too large for one request's memory. With 4 visits of 10 plots to each household, half of them of one crop, that was between 15,000 and 20,000 households.
- One officer's script could do the same with under 1,000 of the largest interviews, or under 50 households with 30 such visits each. People still opens, so disable that officer there and remove all their interviews. That one request may use up to 1 GiB.

**Privacy and trust**
- Any curator can demote or disable any other, and can disable everyone and remove all their interviews. Only a backup brings those back.
- A curator can test a guess at a household's name, by disabling its officer and withdrawing that name. A right guess erases the household, the counts may show what it grew, and the officer isn't told.
- In a small village, a curator might guess a household from what it grows, or from when it was visited. One who saw its name while it offered seed may remember it.
- Removing a return visit brings back any offer of seed from the visit before. The officer is warned, but the household isn't asked.
- A withdrawn household can stay in the server's files for a day, or for two if it had just been corrected or revisited, and in older backups.

## Reading the code
Start at src/state.stet, which has the data and its rules, src/history.stet, which is one household's visits, and src/access.stet, which says who sees what. The counting goes from src/crop_survey.stet through grouping and counting to varieties.stet, and src/figures.stet says what it has to come to. src/trends.stet works out then and now, src/lost.stet finds what's no longer grown, and src/changes.stet lists both. src/whereabouts.stet says where to find one variety. src/doubt.stet finds the samples in doubt, and src/leavers.stet removes a disabled person's interviews. The lemmas are in src/proofs/. The screens are in site/src/, and share/ has what both sides use.

The page uses Stet's look, data tables, dialogs, tabs, toasts, comboboxes, avatars and icons. It leaves out menus and tooltips, since every action fits in view and officers work on phones. It leaves out text_order, which would also reorder the numbers in names. It leaves out MultiSelect, since names are linked two at a time so that each link can be undone by itself.

## Putting it online
Stet's pages are experimental, and `stet doc KNOWN.pages` lists their known bugs.

For a hosting service, run `stet release --verify --target x86_64-linux-gnu` and then `stet deploy docker`, which adds a Dockerfile and out/backup. Ship everything in out/, and give it these settings. `stet doc DEPLOY BACKUPS` has the rest. Take a backup before upgrading from a release that had no return visits, since that release can't read this one's data.
- HOST=0.0.0.0 serves other machines, and PORT is 8080 by default. HOSTS lists the names that people call it by, separated by commas, such as notes.example.com or a router's nas.lan or nas.fritz.box. The server refuses any other, apart from an address or a local name such as localhost.
- STET_BEHIND_PROXY=https says that a proxy in front of it handles TLS. With no proxy, as on a local network, set it to `none`. Passwords and cookies then travel unencrypted.
- DATA is the folder that it saves in, which has to be on a disk that lasts. After the first start, set DATA_THERE=1, so that it won't start empty if that disk is missing. Back it up with `out/backup --from FOLDER --to NEW_FOLDER`, and never with cp.
- ADMIN_EMAIL and ADMIN_PASSWORD add a curator. Use an address that's yours, since its mail can reset the password. If no curator can sign in, a new address adds another.
- SMTP is the mail relay's HOST:PORT, and SMTP_LOGIN is user:password@HOST if it needs a login. MAIL_FROM is the sender's address, and SITE_URL is where a mail's links lead.
