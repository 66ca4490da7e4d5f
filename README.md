# Varieties Slipping Away

A farm survey for a seed bank. Field officers record which varieties each household grows, and on how much land. A curator links the local names that mean the same variety. The app puts each variety in one of four boxes, and shows which to collect first, which villages still have them, and whom to ask there. NOTES.md has the rules and the open questions.

    ADMIN_EMAIL=you@example.org ADMIN_PASSWORD=a-long-password stet run --watch

That needs Node 22.15 or later. Open http://127.0.0.1:8081 and sign in with those details, as the first curator. Add crops and villages under Set-up, and invite officers under People. With no mail settings, each invitation's link is printed in the terminal.

## What's proved
`stet prove` shows these for every input.
- Given the households' plots and the linked names, a household counts once for a variety, and its areas are added. Reading those plots and links from the store, converting units and matching spellings are only tested.
- A link moves all of one variety's names to the other, and moves no other name.
- Linking two names and then separating them leaves the survey's saved data as it was, and neither ever changes an interview. That the counts are right when other things have happened in between is only tested.
- Given a variety's households and land, it gets the box that its crop's lines call for.
- Sorting the varieties loses none, and puts none from another box ahead of one that few households grow on small plots.
- Only a curator changes links, crops, villages or seed samples, and only its own officer changes a household.
- Only three functions can open a saved interview. The one for officers opens just the caller's own. The one for curators makes a report, which has a seed donor just when the household offered seed. The third checks that its village and crops exist. That these two give away nothing else is only tested.

## What's only tested
`stet test --scripts` runs the real page and server, with lost replies, crashes and people acting at once.
- No reply tells an officer anything of another's households, or tells a curator the name or notes of a household that offered no seed.
- The results of generated surveys match a plain model after each interview, withdrawal, link and separation.
- A survey of 3,000 households is counted correctly by the built server. That script needs Python 3.9 or later.
- All that the page shows, including which varieties it lists to collect and the order of the villages.
- A household has agreed, and its village and crops exist. Both are also checked on every save.

## Good to know
- Saving needs a connection. A new interview that's half done is kept in the officer's browser until it's saved or canceled, even through a sign-out.
- A withdrawn household can stay in the server's files for a day, and in older backups.
- In a small village, a curator might guess a household from what it grows.
- Any curator can demote or disable any other.

## Reading the code
Start at src/state.stet, which has the data and its rules, and src/access.stet, which says who sees what. The counting goes from src/crop_survey.stet through grouping and counting to varieties.stet. The screens are in site/src/, and share/ has what both sides use.

The page uses Stet's look, data tables, dialogs, tabs, toasts, comboboxes, avatars and icons. It leaves out menus and tooltips, since every action fits in view and officers work on phones. It leaves out MultiSelect, since names are linked two at a time so that each link can be undone by itself.

## Putting it online
Stet's pages are experimental, and `stet doc KNOWN.pages` lists their known bugs.

For a hosting service, run `stet release --verify --target x86_64-linux-gnu` and then `stet deploy docker`, which adds a Dockerfile and out/backup. Ship everything in out/, and give it these settings. `stet doc DEPLOY BACKUPS` has the rest.
- HOST=0.0.0.0 serves other machines, and PORT is 8080 by default. HOSTS lists the names that people call it by, separated by commas, such as notes.example.com or a router's nas.lan or nas.fritz.box. The server refuses any other, apart from an address or a local name such as localhost.
- STET_BEHIND_PROXY=https says that a proxy in front of it handles TLS. With no proxy, as on a local network, set it to `none`. Passwords and cookies then travel unencrypted.
- DATA is the folder that it saves in, which has to be on a disk that lasts. After the first start, set DATA_THERE=1, so that it won't start empty if that disk is missing. Back it up with `out/backup --from FOLDER --to NEW_FOLDER`, and never with cp.
- ADMIN_EMAIL and ADMIN_PASSWORD add a curator. Use an address that's yours, since its mail can reset the password. If no curator can sign in, a new address adds another.
- SMTP is the mail relay's HOST:PORT, and SMTP_LOGIN is user:password@HOST if it needs a login. MAIL_FROM is the sender's address, and SITE_URL is where a mail's links lead.
