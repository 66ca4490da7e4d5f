# Reviews

## 2027-01-09, at 30815c7
I found two small bugs, and no wrong count, box or date, and nothing shown to the wrong person.

**Tried,** on the built server and through the page:
- Strangers, officers and a disabled officer on curators' calls, inviting an existing member again, two curators demoting each other at once, and one interview sent six times at once.
- 3,600 random names with odd spaces, marks and accents. Names such as `..`, `a&b=c #1` and `=1+1` in addresses or the download. Areas typed in four languages, and very old and future dates.
- Half-done interviews and return visits across a reload, a night, a correction, a withdrawal, an ended session and signing out offline. Lost replies and double presses.
- Correcting a visit that was replaced meanwhile, and recording seed while its villages change.
- A survey of 20,000 households, the largest households, and a variety's screen on a phone.

### Bugs
**1. Names that begin with an accented letter are listed after Z.**
- Input: add the villages Ávila, de Kuil and Zamora. In each, record one household with 5 m² of the rice Seto. Open Seto's screen.
- Right answer: Ávila, de Kuil, Zamora. NOTES.md says that villages that tie are in alphabetical order, and that's the order that pressing the table's Village heading gives.
- What it did: de Kuil, Zamora, Ávila. The villages that have given a variety up do the same, against the ticket's "and then alphabetically", and so does the list that officers choose a village from. Changes has its lost varieties as Bola, Kalo, Oca, Zorro, Ámbar, Ñata. In a long list, such a name looks missing.
- Three places also put small letters after Z, though no rule gives their order. The Villages screen has Zamora, de Kuil, Ávila. Seed offered by has "Gurung, Zapata, ale, de Silva, Álvarez", and Officer to ask has "Bo, ann".

**2. An officer's list says that a return visit hasn't been saved when it has.**
- Input: Ann fills in a return visit to Gurung and presses Save visit. The server saves it, but no reply gets through (`tab.set_network(:lost_reply(100))`), and she closes the tab. Five minutes or two days later, she opens Interviews with a good connection.
- Right answer: no reminder, or one that says that it may have been saved. NOTES.md has reminders for half-done visits, and this one is saved and counted.
- What it did: "A visit to Gurung in Begnas hasn't been saved. Go back to it", above a row that has that very visit. Lower down, another notice says only that something "may not have been saved". Sending the kept visit again is refused, so nothing was saved twice.

### For the owner to decide
README.md or NOTES.md names each of these. I tried them, and each could hurt someone.
1. **An ended session can cost an officer an interview.** A session ends 30 days after signing in, even in the middle of a form. If the officer reloads before signing in again, all that they typed is gone, without a question.
2. **A household that offered seed and then gave the variety up shows as "Nobody yet".** The ticket asks for its name, since it may have seed in store. This is the open question in NOTES.md. Until it's answered, those words can tell a curator that nobody offered when somebody did.
3. **An honest survey can grow until no results open.** With 4 visits of 10 plots to each household, half of them of one crop, 15,000 households took under 2 s. At 20,000, the queries for Collect, Changes, Villages, and that crop's names and varieties were all refused for lack of memory. One officer can do the same with 30 of the largest households. The only way back is to remove interviews.
4. **A disabled officer's households count for ever.** Ann records Kalo for Gurung and is disabled. Bo then interviews Gurung, who has given it up. Kalo still has 1 household and 200 m² there, and says to ask Ann, so it can't become "no longer grown" unless a curator withdraws Ann's record.
5. **A household that two officers interview counts twice,** and nobody is warned. That can lift a rare variety over the line to "many", and off the list to collect.
6. **Two different varieties with one name are counted as one,** even in different villages, and a curator can't part them. The rarer can be hidden by the commoner.
7. **Removing a return visit brings back an earlier offer of seed.** Gurung offered at the first visit and not at the second. Once Ann removes the second, curators see the name again. She's warned, but the household isn't asked.
8. **A curator can test a guess at a household's name,** by disabling its officer, withdrawing that name and enabling them again. A right guess erases the household for good, the counts show what it grew, and the officer isn't told.

## 2027-01-09, second review, at 8d4a2ef
The code is the same as above, so that review's bugs and gaps still stand. I found two more small bugs, and no wrong count or box, no saved data lost, and nothing shown to the wrong person.

**Tried,** on the built server and through the page:
- Killing the server while three callers saved, a second server on the same folder, and a data file that was cut short, damaged or missing. Nothing that had been confirmed was lost by a kill, and each damaged folder was reported.
- Restarting with a disabled curator's, an officer's or a new ADMIN_EMAIL, and inviting odd addresses. Looking for a household's name in the log, in pages drawn for another officer, and in the files after a withdrawal and a restart.
- 80 crops in 500 villages with 4,000 households of 75 plots, 3,000 households for one officer, and a chain of 600 links across a restart. The slowest screen took 6 s in Chromium, and an open Collect didn't slow an officer's saves.
- Half-done work that was kept for 28 days, opened in a second tab, or begun before its village or latest visit was removed. Full storage, typing during a save, and a visit arriving while a removal waited to be confirmed.
- Dialogs left open while another curator worked, a lost reply to recording seed, and suggestions for short, accented and numbered names.
- Dates in Thai, Persian, Arabic and Nepali browsers west of UTC, and six more screens on a phone with 14 crops.

I didn't try `stet release` or the backup script.

### Bugs
**1. Boxes and Names can show a crop's varieties with the crop's name out of sight.**
- Input: add the crops Amaranth, Barley, Buckwheat, Common bean, Cucumber, Finger millet, Foxtail millet, Maize, Pigeon pea, Proso millet, Rice, Sponge gourd, Taro and Wheat. Record the rices Jetho Budho Pahele and Jethobudho Pahele. On a phone 390 px wide, open Collect and press Review Rice.
- Right answer: the Rice tab is in view, or the screen says Rice somewhere. Different crops can share a local name, so a curator has to know whose names they're linking.
- What it did: the rice names were listed under the tabs Amaranth, Barley, Buckwheat and Common bean, with none marked. The Rice tab was 877 px from the left, and the word was nowhere else on the screen or in its title. Opening Boxes at Rice's address does the same, and so does Wheat's in a window 1,280 px wide.

**2. An open "Move the lines" dialog turns into another crop's when a crop is added.**
- Input: the crops are Beans and Rice. A curator opens Boxes from the menu, which shows Beans, and presses Move the lines. A second curator adds Barley. The first types 3 for "Many households is at least", and presses Save.
- Right answer: Beans has its line at 3, since the dialog was opened for Beans.
- What it did: Barley's line moved to 3, and Beans' stayed at 5. The dialog stayed open and changed to Barley, with no notice. If the 3 had been typed before Barley was added, it was dropped, with a notice. Names jumps to Barley too, and closes an open link dialog. With one curator, renaming Beans to Runner beans in that dialog leaves the screen on Rice.

### For the owner to decide
I tried each of these. README.md names the first two, and the others may be meant.
1. **One curator can erase the whole survey.** A newly invited curator disabled everyone else and removed all their interviews, which left no households, and the first curator signed out. Only a backup would bring them back.
2. **An officer with no signal can keep only one new interview.** After a save fails, the form still holds that household. Clearing it for the next one means Cancel, which erases it at one press, with no question. Signing out does ask.
3. **A form that was opened on an earlier day is saved with that day's date.** Ann opens New interview on March 1, leaves it blank, and fills it in on March 4. The date first appears once she ticks the agreement, as March 1, and is saved so unless she notices. Visit again offers the old date too. The forms need a connection to open, so officers may well open one the night before. That date becomes Last seen.
4. **"Heard in" on Names leaves out the villages that have stopped using a name.** Gurung in Begnas reported Kalo and then Kaalo, and Rai in Jungu reports Kalo. Names has Kalo as heard in Jungu alone, and in no village once Rai gives it up. Changes sends a curator there to look for a new spelling, and sharing a village is the best clue to one. A test expects the blank, but NOTES.md doesn't give the rule.
