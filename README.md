# Same Street

A community newspaper's tip line for failing public services. A resident reports a problem, a street and one or more weeks, and says how many other households must agree. Each week stays sealed until they do, and then that week's tips open together. Reporters get weeks in a row as one incident, read it in the residents' words, and can answer without knowing who wrote. The editor lists the streets, removes any that were a mistake, and records the households. NOTES.md has the rules.

    ADMIN_EMAIL=you@example.com ADMIN_PASSWORD=a-long-password stet run --watch

Open http://127.0.0.1:8081, sign in as that editor and list a street. Residents then join by themselves and give their address, which you confirm under People. That's also where you invite reporters. `stet run` prints the mail that it would send, and needs Node 22.15 or later.

## What's proved and what's tested
The proofs are about the server. A *mutation* is a call that saves something, and a *query* is one that only reads. A *household* is an entry in the editor's record, so no proof can tell that two are really one home (see "What it doesn't protect against").

**Proved of every mutation, and checked again at every change** (src/rules.stet):
- A tip opens in a week only if as many different households as it asks for, other than its own, then have tips open on the same problem and street in that same week.
- It opens there only in a change by a resident who then has a tip on that problem, street and week, and so never in the editor's. The compiler checks that sending and changing a tip are the only ways to open one.
- No two households have the same address, and no two listed streets the same name. Which spellings count as the same is only tested.
- Only its writer sends, changes or withdraws a tip, and nobody in the newsroom does. All that anyone else's change can do to a sealed week is open it, just as it was saved. A change that withdraws or drops a week opens no tip in that week.
- An open week is never changed, removed or sealed again.
- Only an editor lists, changes or removes streets and households, and never records someone who is in the newsroom or disabled. Only the newsroom writes follow-ups.
- Nobody is recorded, or waiting to be, on a street that isn't listed. A household is only removed along with its street.
- A new street or household gets a higher number than any before it, so it never inherits a removed one's tips.

**Proved of every mutation, with no check at run time:**
- A tip has the same words, number and contact in all of its weeks. So once any week is open, those never change.
- A week stops counting when its writer leaves their household, and at no other time unless it's withdrawn. A sealed week is then *on hold* until they save it again, and an open one never counts again. A week that doesn't count neither opens nor backs another.
- A week that isn't on hold opens in the same change that gives it enough backing from tips that count.

**Proved of particular mutations:**
- Sending or changing a tip leaves it with just the weeks that were chosen. Each of those that wasn't open has the words, the number and the contact that were given, and counts from its writer's present household. No other tip is altered, except to open it. Withdrawing removes the tip's sealed weeks from the app, and changes nothing else.
- A resident who has a household can send a tip if, and only if, its street is listed and isn't closed, it names at least one week, and each week is recent and isn't in another of their tips on that problem and street. Which weeks are recent is only tested.
- A change has to leave a tip at least one week, and can only add weeks that a new tip could name. From an up-to-date screen, a writer who has a household can make any such change that keeps what has opened. They can withdraw the sealed weeks even without a household.
- A change or a withdrawal is refused if the tip has an open week that its writer hasn't seen. The server takes the page's word for which they've seen.
- Recording someone puts them in the household at the address that was given, or at a spelling that counts as the same. If that's another household, the same change moves just those of their housemates who the editor said move too, and clears the addresses that they gave. It parts them from a housemate only if the editor said that this one stays. Nobody else's household or waiting address changes. That a proper move is accepted is only tested.
- A street is removed only if nobody is recorded or waiting on it and it has no open tip. From an up-to-date screen, nothing else stops that. The street and its households are then gone, and every other street and household, where everyone lives, and every tip and follow-up are as they were. Which reason a refusal gives is only tested.
- Hiring or disabling someone, or taking back their invitation, takes them out of their household. Every change by an editor is also checked, as it's saved, to leave no such person in one.

The compiler keeps other code from calling the functions that those mutations use to save or withdraw a tip, to move someone in, or to hire, disable or remove someone (src/main.stet). It wouldn't stop new code in src/state.stet or its parts from editing the tips' tables directly. The rules for every mutation would still apply to that, but they can't see what was typed.

**Proved of what people are sent,** refusals included (src/secrecy.stet and src/anonymity.stet):
- No query depends on anyone else's sealed weeks, even of a tip that's open in others. For the list of people, that's proved of the function that builds it from the accounts.
- Nor does the reply to any mutation about tips, addresses, households, streets or follow-ups. What they save doesn't either, apart from the mutations about tips.
- An incident, and its row in the list, can show only this of its tips: each one's words, contact and open weeks, when each first opened, the last time that any opened in one of its weeks, and each week's count of households. Beyond that, they show nothing of who wrote which, which came from one writer or one household, or where anyone lives. Two tips are never listed as one. A week that opens at once does show when it was saved.
- The reply to removing a street depends on which problems, streets and weeks have open tips, and on nothing else about them.
- An incident's weeks are in a row and each have open tips, and the weeks on either side have none.
- What a resident is sent of their own tips doesn't depend on where anyone else lives now. An open week's count of households does depend on where its tips were saved from. That only an open week comes with a count is checked on every call. It isn't proved that residents are kept from seeing a neighbor's open tip, or who wrote it.

Those proofs cover the calls that there are today, so a new one needs a proof of its own. None says anything of how long a reply takes.

**Where the proofs stop.** They're about calls that return, and take the word of Stet's store and accounts. They can't see the server's limits on a call's memory and time. A release tests the rows that it starts on for four things: that each tip is kept once, under its writer, that none could start to count when its writer is recorded, that no address or street is there twice, and that every address is on a listed street. It doesn't start if they fail. For an address or a street, its log names the rows, which you can correct in the release before. Any other rule is taken on trust for rows that another release saved, though tips from before they had several weeks are proved to meet the one about having the same words in each.

**Only tested:**
- That the screens show the right tips, weeks, stages and counts, and that the list has each incident once. The server is compared with a model that tries every set of tips in each of three weeks, through sending, changing, withdrawing, moving with or without housemates, hiring, disabling and a restart, and with calls made at once.
- That taking someone out of their household, hiring or disabling them leaves other people's households alone, and so what they're shown.
- That the mutations about accounts show nothing of a sealed tip, and that the newsroom's other calls show nothing of who wrote an open one. Scenes are played twice, with a tip that's sealed, partly sealed, changed, withdrawn or on hold, or with the writers swapped, and outsiders then try the routes.
- Searching the incidents by date, the order of an incident's tips, and which follow-up stands when incidents join.
- That the dialogs stop a writer whose week opens while they're up, and then let them try again.
- That other people's changes otherwise leave a half-written tip alone, and that the editor can't clear an address that they haven't seen.
- That the tip forms leave nothing for a device's next user. A script searches Chromium's files, and then reopens its tabs with JavaScript off. No other browser is tried.
- That a screen which is left open follows the date, and that a half-written tip keeps its weeks.
- That 350 of the longest tips open at once on the built server, and are there after a restart. slow/most_long_tips.sh tries 1,000.
- The warning before a new household, and that the dialog names a mover's housemates and stops the editor if those change.
- That a form which had a removed street needs another, that an editor is told of one that's already gone, that a sealed tip's card tells its writer, and that its name is free again.
- That each route refuses those whom it should, and the page, accounts, lost replies and crashes.

## What it doesn't protect against
- **Whoever runs the server** can read every tip in its files, and a withdrawn one may remain in those and in backups. Its log shows which account sent a tip, and its mail can reset a password. So have someone outside the newsroom run it.
- **What a page can't control on a shared device.** The tip forms store nothing, and ask the browser not to, which Chromium obeys. Another browser may not, and an extension, a spell checker, a keyboard app, the clipboard or the system's swap file can keep what's typed. The browser's history shows when Send a tip was opened. What a browser saved from a release that didn't ask stays until its history is cleared. Anyone can read the tips of someone who is still signed in, or whose password the browser has saved. So sign out, and on a shared computer use a private window.
- **An editor who invents residents.** The editor is trusted not to, and nobody checks. One who did could send tips as them, and so open real ones. Any editor can also demote or disable another.
- **One home that's recorded under two addresses,** such as "12 Apt 3" and "12 Flat 3". It counts twice. The editor is warned of each new household, and shown those on its street that share a number with it, but can go ahead. Nothing is shown for "Rose Cottage" beside "12", or "2O" with a letter beside "20". The warning goes by the editor's screen, and doesn't cover correcting an address.
- **People who move.** Households have no history, so people who really part count as two households, even about a week when they lived together, and their tips can open each other. The app can't know who moves together, and takes the editor's word. So a family also counts as two if the editor says that one of them stays, or takes one out with "Moved away" and then records them alone. One that moves together backs others only once, but a week still shows it as two households if it has an open tip from each address.
- **Removing a street that has sealed tips.** The editor can't be told of those, so they don't stop it (NOTES.md). They stay with their writers, and no new tip can come to back them, even on a street that's given the same name. Their cards say so.
- **Over a thousand long tips that open at once.** They open in one save, which may use 256 MiB of memory and 30 seconds. That's enough for 1,000 tips of 26 weeks, with the longest words and contact in emoji, but not for 1,100. A thousand took 16 seconds, while other saves waited, and 350 took 2. The time grows with the square of the number, so expect about 1,400 tips of 26 weeks to be too many however short they are, and fewer on a slow or small server. The tip that would open them is then refused and nothing opens, which shows its writer that so many are waiting.
- **Timing.** Saving a tip takes longer if its weeks have many sealed tips. With 49 of them that was about half a millisecond for each week, and with one it was too little to measure.
- **Guesses.** On a short street, the words or the hour can give a writer away. Reporters are sent the time that each tip first opened in an incident, and that the last one opened in any of its weeks, to the millisecond, and for one that opens at once that's when it was saved. That may be just after the editor has recorded its writer. If a tip opens and the count of households doesn't rise, it came from one that had already written. Comparing the counts of weeks that share tips can show which two came from one household: if tips A, B and C are open in a week of two households, A and B in another, and A and C in a third, then B and C are from one. A writer whose card has one follow-up for weeks that are apart can tell that those between have open tips. A resident whose tip stays sealed, though they know that enough are open, can tell that one of those writers has moved.

## Reading the code
Start at src/corroboration.stet, which decides which tips can open in a week. src/state.stet has the tables, in which a tip has a row for each of its weeks and a serial that ties those together. src/rules.stet has the rules for every change, and src/access.stet who may see what. The page starts in site/src/app.stet. `stet test` runs the tests, and `--scripts` also runs those in test/, which use the built server and Chromium. Run `stet accept` after changing a saved type.

The page uses Stet's own parts, with four exceptions. Withdrawing a tip and removing a street ask in an `AlertDialog`, since `dialog.confirm` closes without saying why if the tip opens or the street goes meanwhile. Streets are chosen in a plain select and not a `SearchableSelect`, since a neighborhood has few and phones have a good picker. They're listed as cards and not in extra/tree_view, since there's only one level and nothing to select. Weeks are picked with two selects and a box for each, since widgets/range_slider can't leave a gap and has about 12 pixels to a week on a phone, and a `MultiSelect` takes a pick for each week.

## Putting it online
Stet's pages are experimental.

For a hosting service, run `stet release --verify --target x86_64-linux-gnu` and then `stet deploy docker`, which adds a Dockerfile and out/backup. Ship everything in out/, and give it these settings. `stet doc DEPLOY BACKUPS` has the rest. Back up before you upgrade, since a release that can't remove streets may refuse the data that this one has saved.
- HOST=0.0.0.0 serves other machines, and PORT is 8080 by default. HOSTS lists the names that people call it by, separated by commas, such as notes.example.com or a router's nas.lan or nas.fritz.box. The server refuses any other, apart from an address or a local name such as localhost.
- STET_BEHIND_PROXY=https says that a proxy in front of it handles TLS. With no proxy, as on a local network, set it to `none`. Passwords and cookies then travel unencrypted.
- DATA is the folder that it saves in, which has to be on a disk that lasts. After the first start, set DATA_THERE=1, so that it won't start empty if that disk is missing. Back it up with `out/backup --from FOLDER --to NEW_FOLDER`, and never with cp.
- ADMIN_EMAIL and ADMIN_PASSWORD add an editor. Use an address that's yours, since its mail can reset the password. If no editor can sign in, a new address adds another.
- SMTP is the mail relay's HOST:PORT, and SMTP_LOGIN is user:password@HOST if it needs a login. MAIL_FROM is the sender's address, and SITE_URL is where a mail's links lead.
