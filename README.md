# Same Street

Same Street is a community newspaper's tip line for failing public services, such as dry taps or missed garbage pickups. It's for residents who don't want to stand alone. A resident's report, or *tip*, stays *sealed* from everyone else, the newspaper included, until enough other households report the same problem. Their tips then *open* together as an *incident*, which reporters read without being told who wrote.

## Try it
You need Stet, and Node 22.15 or later. Start an empty server from this folder:

    ADMIN_EMAIL=editor@example.com ADMIN_PASSWORD=a-long-password stet run --watch

It saves in data/, and prints any mail in the terminal in place of sending it. Once it says "Open http://127.0.0.1:8081", go there and play each person in turn. Press **Sign out** before you change person.

1. **The editor lists a street.** Sign in with the address and password above. Type "Mill Lane" as the street's name, and press **Add street**.
2. **Ann joins.** Press **Create an account**, enter ann@example.com, the name Ann and the password a-long-password, and press **Join**. The terminal prints a code under "Your code to join". Enter it, and press **Join** again. Choose Mill Lane as her street and 4 as her house number, and press **Tell the editor**.
3. **Bo joins** in the same way, as bo@example.com at 9 Mill Lane.
4. **The editor confirms where they live.** Under **People**, press **Review** beside Ann's address and then **Record household**. Do the same for Bo.
5. **Ann sends a tip.** Under **Send a tip**, choose **Dry taps** and write a few words. Change "How many other households must agree?" to 1, and press **Seal and send**. Her tip is marked Sealed. If the editor looks now, **Incidents** says "Nothing has opened yet".
6. **Bo sends one too,** in the same way and also asking for 1. Both tips are now marked Open.
7. **The editor reads them.** Under **Incidents**, press **Dry taps**. It says "2 tips from 2 households", and shows their words but not their names.

The editor can also invite people by mail, under **People**. That's how a reporter gets an account.

## How it works
The *editor* lists the streets, manages the accounts, and records each resident in a *household*, which is everyone at one address. Reporters and editors are the *newsroom*.

A tip names a problem, a street and one or more weeks, which run from Monday to Sunday. It has its writer's words, the number of other households that must agree, and a *contact* if they want to be reached. Tips *match* if they name the same problem and street.

Each week is judged alone, and can be changed or withdrawn while it's sealed. It has its *backing* when enough other households have matching tips for that week, which are already open or can open along with it. It then opens for good.

A tip stops *counting* as backing when its writer leaves their household. Its sealed weeks are then *on hold*, and can't open or count until the writer saves it again.

An incident is a run of weeks that each have open tips on one problem and street. The newsroom can answer it with a *follow-up*, which tells the writers where the story stands. NOTES.md has the finer rules.

## What's proved and what's only tested
Stet proves some rules for every possible input, while a test tries only some. The proofs are all about the server.

**These are proved of everything that it saves:**
- A week opens only with its backing, and as soon as it has that, unless it's on hold. Only a save by a resident with a matching tip can open it, and so never the editor's.
- Only its writer sends, changes or withdraws a tip, and nobody in the newsroom does. Withdrawing a week opens no tip in it.
- An open week never changes, and a tip has the same words, number and contact in all its weeks.
- A week stops counting only when it's withdrawn or its writer leaves their household. An open one then never counts again.
- Only an editor changes streets and households, and only the newsroom follows up. Nobody is recorded or waiting on a street that isn't listed.
- No two households have one address, and no two listed streets one name. Which spellings count as the same is only tested. A new street or household never inherits a removed one's tips.

**These are proved of particular calls:**
- Sending or changing a tip saves just what was entered, in at least one week, and alters no other tip except to open it. Withdrawing removes the sealed weeks and nothing else.
- A resident with a household can send a tip whenever its street is listed and not closed, and its weeks are recent and in none of their matching tips. Which weeks are recent is only tested.
- From an up-to-date screen, they can withdraw, or make any change that leaves a week, keeps what has opened and adds only such weeks. Both are refused if a week has opened that their page doesn't say they've seen.
- Recording someone moves just them and the housemates who the editor said move too. That a proper move is accepted is only tested. Hiring or disabling someone takes them out of their household.
- A street is removed only if nobody is recorded or waiting on it and it has no open tip. Only it and its households go.

**These are proved of what people are sent,** refusals included:
- Nothing that someone reads depends on anyone else's sealed weeks. For the list of people, that's proved of the function that builds it. Nor does the reply when they save a tip, an address, a household, a street or a follow-up.
- An incident shows only its tips' words, contacts, open weeks and opening times, and each week's count of households. Two tips are never listed as one.
- What a resident is sent of their own tips doesn't depend on where anyone else lives now. It isn't proved that they're kept from seeing a neighbor's open tip, or who wrote it.

The proofs trust Stet's store and accounts, and say nothing of time, memory or a call that crashes. Those about particular calls and replies don't cover a call that's added later. Of data that another release saved, a new one checks only a few rules, such as that no address is there twice. If one fails it doesn't start, and its log names any address or street to correct in the release before.

**These are only tested:**
- The screens show the right tips, weeks and counts. The server is compared with a model that tries every set of tips, through moves, restarts and calls that are made at once.
- The calls about accounts show nothing of a sealed tip, and the newsroom's other calls show nothing of who wrote an open one. Taking out, hiring or disabling someone leaves other people's households alone.
- Each call refuses those whom it should, and survives lost replies and crashes.
- The page's searches, warnings and dialogs work as NOTES.md says, and so do the order of an incident's tips and the joining of follow-ups.
- The tip forms leave nothing in Chromium's files. No other browser is tried.

## What it doesn't protect against
- **Whoever runs the server can read every tip** in its files, and a withdrawn one may remain there and in backups. Its log shows which account sent a tip, and its mail can reset a password. So have someone outside the newsroom run it.
- **An editor could invent residents,** send tips as them, and so open real ones. Any editor can also demote or disable another.
- **A shared device can keep things.** The tip forms store nothing and ask the browser not to. But another browser, an extension, a spell checker, a keyboard app, the clipboard or the swap file may keep what's typed. The history shows when Send a tip was opened, and may hold what was typed under an older release. Anyone can read the tips of someone who is still signed in, or whose password is saved. So sign out, and use a private window.
- **One home counts twice if it's recorded under two addresses,** such as "12 Apt 3" and "12 Flat 3". The editor is warned of similar numbers on the same street, but can go ahead. The warning misses "Rose Cottage" beside "12", goes by the editor's screen, and doesn't cover correcting an address.
- **People who part count as two households,** even about a week when they lived together, so their tips can open each other. So does a family that moves, if the editor says that one of them stays, or takes one out with "Moved away" and then records them alone. One that moves together still shows as two in a week that has an open tip from each address.
- **A street can be removed while it has sealed tips,** since a refusal would show that they exist. No new tip can then come to back them.
- **Readers can guess.** On a short street, the words or the hour can give a writer away. Reporters are sent opening times to the millisecond, and a tip that opens at once was saved just then. If a tip opens and the count of households doesn't rise, its household had already written. Comparing weeks' counts can also show which two tips came from one. A writer who has one follow-up for weeks that are apart can tell that those between have open tips. One whose tip stays sealed, though they know that enough are open, can tell that another writer has moved.
- **Timing can show sealed tips.** With 49 in each of its weeks, saving a tip took about half a millisecond longer for each week.
- **No more than about a thousand long tips can open at once,** since one save may use only 256 MiB and 30 seconds, while other saves wait. With 26 weeks and the longest words, 1,000 took 16 seconds on one machine and about 30 on a slower one, and 1,100 didn't fit. Even on the faster one, expect about 1,400 tips of 26 weeks to be too many however short they are. The tip that would open too many is refused, which shows its writer that so many are waiting.

## Putting it online
Stet's pages are experimental.

For a hosting service, run `stet release --verify --target x86_64-linux-gnu` and then `stet deploy docker`, which adds a Dockerfile and out/backup. Ship everything in out/, and give it these settings. `stet doc DEPLOY BACKUPS` has the rest. Back up before you upgrade, since an older release may refuse the data that this one has saved.
- HOST=0.0.0.0 serves other machines, and PORT is 8080 by default. HOSTS lists the names that people call it by, separated by commas, such as notes.example.com or a router's nas.lan or nas.fritz.box. The server refuses any other, apart from an address or a local name such as localhost.
- STET_BEHIND_PROXY=https says that a proxy in front of it handles TLS. With no proxy, as on a local network, set it to `none`. Passwords and cookies then travel unencrypted.
- DATA is the folder that it saves in, which has to be on a disk that lasts. After the first start, set DATA_THERE=1, so that it won't start empty if that disk is missing. Back it up with `out/backup --from FOLDER --to NEW_FOLDER`, and never with cp.
- ADMIN_EMAIL and ADMIN_PASSWORD add an editor. Use an address that's yours, since its mail can reset the password. If no editor can sign in, a new address adds another.
- SMTP is the mail relay's HOST:PORT, and SMTP_LOGIN is user:password@HOST if it needs a login. MAIL_FROM is the sender's address, and SITE_URL is where a mail's links lead.

## Reading the code
Start at src/corroboration.stet, which decides which tips can open in a week. src/state.stet has the tables, in which a tip has a row for each of its weeks, and names the files that work on them. src/rules.stet has the rules for every change, and src/secrecy.stet and src/anonymity.stet the proofs of what people are sent. The page starts in site/src/app.stet.

`stet prove` checks the proofs, and `stet test` runs the tests. With `--scripts` it also runs those in test/, which use the built server and Chromium, and open 350 long tips at once. Run slow/most_long_tips.sh by hand to open 1,000. Run `stet accept` after changing a saved type.

The page uses Stet's own parts, with four exceptions. Withdrawing a tip and removing a street ask in an `AlertDialog`, since `dialog.confirm` closes without saying why if the tip opens or the street goes meanwhile. Streets are chosen in a plain select and not a `SearchableSelect`, since a neighborhood has few. They're listed as cards and not in extra/tree_view, since there's only one level. Weeks are picked with two selects and a box for each, since widgets/range_slider can't leave a gap, and a `MultiSelect` takes a pick for each week.
