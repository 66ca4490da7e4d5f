# Reviews

## 2027-01-09, at 30815c7
I found two small bugs, and no wrong count, box or date, and nothing shown to the wrong person.

**Tried,** on the built server and through the page:
- Strangers, officers and a disabled officer on curators' calls, inviting an existing member again, two curators demoting each other at once, and one interview sent six times at once.
- 3,600 random names with odd spaces, marks and accents. Names such as `..`, `a&b=c #1` and `=1+1` in addresses or the download. Areas typed in four languages, and very old and future dates.
- Half-done interviews and return visits across a reload, a night, a correction, a withdrawal, an ended session and signing out offline. Lost replies and double presses.
- Correcting a visit that was replaced meanwhile, and recording seed while its villages change.
- A survey of 20,000 households, the largest households, and a variety's screen on a phone.

### Bugs
**1. Names that begin with an accented letter are listed after Z.**
- Input: add the villages Ávila, de Kuil and Zamora. In each, record one household with 5 m² of the rice Seto. Open Seto's screen.
- Right answer: Ávila, de Kuil, Zamora. NOTES.md says that villages that tie are in alphabetical order, and that's the order that pressing the table's Village heading gives.
- What it did: de Kuil, Zamora, Ávila. The villages that have given a variety up do the same, against the ticket's "and then alphabetically", and so does the list that officers choose a village from. Changes has its lost varieties as Bola, Kalo, Oca, Zorro, Ámbar, Ñata. In a long list, such a name looks missing.
- Three places also put small letters after Z, though no rule gives their order. The Villages screen has Zamora, de Kuil, Ávila. Seed offered by has "Gurung, Zapata, ale, de Silva, Álvarez", and Officer to ask has "Bo, ann".

**2. An officer's list says that a return visit hasn't been saved when it has.**
- Input: Ann fills in a return visit to Gurung and presses Save visit. The server saves it, but no reply gets through (`tab.set_network(:lost_reply(100))`), and she closes the tab. Five minutes or two days later, she opens Interviews with a good connection.
- Right answer: no reminder, or one that says that it may have been saved. NOTES.md has reminders for half-done visits, and this one is saved and counted.
- What it did: "A visit to Gurung in Begnas hasn't been saved. Go back to it", above a row that has that very visit. Lower down, another notice says only that something "may not have been saved". Sending the kept visit again is refused, so nothing was saved twice.

### For the owner to decide
README.md or NOTES.md names each of these. I tried them, and each could hurt someone.
1. **An ended session can cost an officer an interview.** A session ends 30 days after signing in, even in the middle of a form. If the officer reloads before signing in again, all that they typed is gone, without a question.
2. **A household that offered seed and then gave the variety up shows as "Nobody yet".** The ticket asks for its name, since it may have seed in store. This is the open question in NOTES.md. Until it's answered, those words can tell a curator that nobody offered when somebody did.
3. **An honest survey can grow until no results open.** With 4 visits of 10 plots to each household, half of them of one crop, 15,000 households took under 2 s. At 20,000, the queries for Collect, Changes, Villages, and that crop's names and varieties were all refused for lack of memory. One officer can do the same with 30 of the largest households. The only way back is to remove interviews.
4. **A disabled officer's households count for ever.** Ann records Kalo for Gurung and is disabled. Bo then interviews Gurung, who has given it up. Kalo still has 1 household and 200 m² there, and says to ask Ann, so it can't become "no longer grown" unless a curator withdraws Ann's record.
5. **A household that two officers interview counts twice,** and nobody is warned. That can lift a rare variety over the line to "many", and off the list to collect.
6. **Two different varieties with one name are counted as one,** even in different villages, and a curator can't part them. The rarer can be hidden by the commoner.
7. **Removing a return visit brings back an earlier offer of seed.** Gurung offered at the first visit and not at the second. Once Ann removes the second, curators see the name again. She's warned, but the household isn't asked.
8. **A curator can test a guess at a household's name,** by disabling its officer, withdrawing that name and enabling them again. A right guess erases the household for good, the counts show what it grew, and the officer isn't told.
