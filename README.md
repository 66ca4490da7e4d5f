# Varieties Slipping Away

This web app helps a seed bank find the crop varieties that few households still grow, so that it can collect their seed in time.

Field officers visit farming households and record, with their agreement, which varieties they grow and on how much land. Villages often have different names for one variety, so a curator at the seed bank **links** the local names that mean the same thing. The app then puts each variety in one of four **boxes**, by whether few or many households grow it, and whether their plots are small or large. It shows which varieties to collect first, where to find them, and whom to ask.

Officers can visit a household again, and its latest visit then replaces the earlier ones in the counts. The Changes screen shows which varieties are **slipping**, because households are giving them up, and which are **no longer grown**. When seed is collected, the curator records it as a **sample**. A sample is **in doubt** if the interviews stop bearing it out, as when the name that it was collected under is corrected. NOTES.md has the exact rules.

## Try it
You need Stet, and Node 22.15 or later. Start the server from this folder:

    ADMIN_EMAIL=you@example.org ADMIN_PASSWORD=a-long-password stet run --watch

1. Open http://127.0.0.1:8081, and sign in with that email and password. You're the first curator, and can interview too.
2. Under **Set-up**, add the crop Rice, and the villages Begnas and Jungu.
3. Under **Interviews**, press **New interview**, and tick **The household agrees to take part**. Enter the first row below, and press **Save interview**. Then do the same for the second.

   | Household | Village | Crop | Local name | Area | Unit |
   |-|-|-|-|-|-|
   | Gurung | Begnas | Rice | Kalo | 200 | Square meters |
   | Rai | Jungu | Rice | Kaalo | 100 | Square meters |

4. Open **Collect**. It lists Kaalo and Kalo as two varieties with one household each, and warns that some names are spelled alike.
5. Press **Review Rice**, then **Compare**, and then **Link these names**.
6. Open **Collect** again. It now lists one variety:

   | # | Variety | Crop | Box | Households | Average plot | Still grown in |
   |-|-|-|-|-|-|-|
   | 1 | Kalo also Kaalo | Rice | Collect first | 2 | 150 m² | Begnas (1), Jungu (1) |

Kalo is in the box "Collect first" because fewer than 5 households grow it, on plots that average under 1,000 m². Those two limits are the crop's **lines**, which you can move under Boxes. To add officers, invite them under People. With no mail settings, each invitation's link is printed in the terminal.

## Who may do what
- A **field officer** sees the survey's crops and villages. They record interviews, and read, correct, revisit and withdraw their own households.
- A **curator** sets up crops and villages, links and separates names, sees the results, records collected seed, and invites and disables people. They can remove a disabled person's interviews, unread. A curator may interview too, and is then an officer like any other.
- Anyone else can only sign in or ask for a new password. Nobody joins without an invitation.

## What's proved
`stet prove` shows that the server keeps these promises for every input. The proofs don't cover the screens, or a call that crashes or runs out of memory. They take on trust Stet's storage and sign-in, who is a curator, and the code that decides which spellings are the same name.

- **The counts are right.** Each variety that's grown is listed once, in the right box, with the right households, land and villages. A household counts once for a variety, with the areas from its latest visit added exactly. The most urgent box comes first.
- **Links can be undone.** Two names count as one variety just when links join them. Linking and separating change no interview, so separating restores the counts.
- **Changes are found.** The right varieties are listed as slipping or no longer grown, and every variety that was reported is either in one box or no longer grown. Each village that reported a variety is listed for it, with the date of the latest visit there that had it.
- **Seed is accounted for.** A variety is marked as collected just when it has a sample that isn't in doubt, and the right samples are marked as in doubt.
- **Interviews are protected.** No visit is saved unless its agreement is ticked. Only a household's own officer can record or change its visits. Nobody else can remove it but a curator, while that officer is disabled. Only a curator changes links, crops, villages or samples.
- **Households are private.** An officer can list and open only their own. A curator's results for one crop reveal nothing of an officer's notes, or of the name of a household whose latest visit offered no seed.
- **Saved data stays sound.** No change leaves a visit or a sample without its village or crop, or gives one a date before 1900. A household's visits are in date order, which is checked whenever they're saved or read.

## What's only tested
`stet test --scripts` runs the real page and server, with lost replies, crashes and people acting at once. It also compares generated surveys with a plain model of the rules. Its scripts need Python 3.9 or later. Only these tests check:

- All that the screens show and do, including the list to collect, the download, the forms and the example above.
- Which spellings are the same name, which one is shown, which names are suggested as alike, and every alphabetical order.
- The totals of households, a link's preview, each local name's own figures, which officers to ask, and the villages and names that are offered for a sample.
- That a valid change is accepted and saved only once, and that a correction, a sample or a crop's lines are saved as they were entered.
- That only a curator can invite, promote or disable someone.
- That no other reply gives away a household, as with the results for all crops together. Nothing checks whether the time that a reply takes could. A household that offers seed isn't named on the screen of a variety that it has given up, but nothing checks that on the other screens.
- That a survey of 3,000 households is counted correctly, and that data from earlier releases still opens.

## Known limits
**In the field**
- Opening a form and saving it both need a connection, so an officer with no signal can keep only one new interview.
- A half-done form stays in the browser, so sign out on a shared device. It's lost with no question if someone else signs in, or if the page is reloaded after the session has ended, which is 30 days after signing in.
- Discard, on the notice of a restored form, erases it without asking.
- Cancel does nothing while a save is being retried, which can take about 30 seconds.
- After a lost reply and a closed tab, an officer's list can say that a saved return visit "hasn't been saved".

**In the results**
- A household that two officers interview counts twice, and neither is warned.
- A disabled officer's households can't be revisited or handed to another officer, and their latest visits go on counting, however old they get.
- "Heard in" on Names has only the villages that use a name now.
- The results stop opening once a survey is too large for one request's memory. With 4 visits of 10 plots to each household, half of them of one crop, that was between 15,000 and 20,000 households.
- One officer's script could do the same with under 1,000 of the largest interviews, or under 50 households with 30 such visits each. People still opens, so disable that officer there and remove all their interviews. That one request may use up to 1 GiB.

**Privacy and trust**
- Any curator can demote or disable any other, and can disable everyone and remove all their interviews. Only a backup brings those back.
- A curator can test a guess at a household's name, by disabling its officer and withdrawing that name. A right guess erases the household, the counts may show what it grew, and the officer isn't told.
- In a small village, a curator might guess a household from what it grows, or from when it was visited. One who saw its name while it offered seed may remember it.
- Removing a return visit brings back any offer of seed from the visit before. The officer is warned, but the household isn't asked.
- A withdrawn household can stay in the server's files for a day, or for two if it had just been corrected or revisited, and in older backups.

## Reading the code
The server is in src/, the screens are in site/src/, and share/ has what both use.
- src/state.stet has the saved data, and src/state/rules.stet has the rules that every change must pass. src/history.stet is one household's visits, and src/access.stet says who may see them.
- The counting goes from src/crop_survey.stet through grouping.stet and counting.stet to varieties.stet. src/figures.stet says what it has to come to.
- src/sightings.stet finds where and when each variety was reported. whereabouts.stet and no_longer_grown.stet build on that, and changes.stet adds the slipping varieties from trends.stet.
- The lemmas and the other proofs that aren't a function's own claims are in src/proofs/.
- The tests share the helpers in src/team.tests, readings.tests and interview_form.tests. src/survey_model.tests is the plain model.

The page uses Stet's look, data tables, dialogs, tabs, toasts, comboboxes, avatars and icons. It leaves out menus and tooltips, since every action fits in view and officers work on phones. It leaves out text_order, which would also reorder the numbers in names. It leaves out MultiSelect, since names are linked two at a time so that each link can be undone by itself.

## Putting it online
Stet's pages are experimental, and `stet doc KNOWN.pages` lists their known bugs.

For a hosting service, run `stet release --verify --target x86_64-linux-gnu` and then `stet deploy docker`, which adds a Dockerfile and out/backup. Ship everything in out/, and give it these settings. `stet doc DEPLOY BACKUPS` has the rest. Take a backup before upgrading from a release that had no return visits, since that release can't read this one's data.
- HOST=0.0.0.0 serves other machines, and PORT is 8080 by default. HOSTS lists the names that people call it by, separated by commas, such as notes.example.com or a router's nas.lan or nas.fritz.box. The server refuses any other, apart from an address or a local name such as localhost.
- STET_BEHIND_PROXY=https says that a proxy in front of it handles TLS. With no proxy, as on a local network, set it to `none`. Passwords and cookies then travel unencrypted.
- DATA is the folder that it saves in, which has to be on a disk that lasts. After the first start, set DATA_THERE=1, so that it won't start empty if that disk is missing. Back it up with `out/backup --from FOLDER --to NEW_FOLDER`, and never with cp.
- ADMIN_EMAIL and ADMIN_PASSWORD add a curator. Use an address that's yours, since its mail can reset the password. If no curator can sign in, a new address adds another.
- SMTP is the mail relay's HOST:PORT, and SMTP_LOGIN is user:password@HOST if it needs a login. MAIL_FROM is the sender's address, and SITE_URL is where a mail's links lead.
