# Same Street

A community newspaper's tip line for failing public services. A resident reports a problem, a street and a week, and says how many other households must agree. The tip stays sealed until they do, and then the tips open together. Reporters read the open ones in the residents' words, and can answer without knowing who wrote. The editor lists the streets and records the households. NOTES.md has the rules.

    ADMIN_EMAIL=you@example.com ADMIN_PASSWORD=a-long-password stet run --watch

Open http://127.0.0.1:8081, sign in as that editor and list a street. Residents then join by themselves and give their address, which you confirm under People. That's also where you invite reporters. `stet run` prints the mail that it would send, and needs Node 22.15 or later.

## What's proved and what's tested
**Proved of every mutation, and checked again at every change** (src/rules.stet):
- A tip opens only if as many different households as it asks for, other than its own, then have open tips on the same problem, street and week.
- A tip opens only in a change by a resident who has a tip on that topic, and so never in the editor's. The compiler checks that sending and changing a tip are the only ways to open one.
- No two households have the same address, and no two streets the same name. Which spellings count as the same is only tested.
- Only its writer sends, changes or withdraws a tip, and nobody in the newsroom does. Someone else's change can only open a tip that's still saved, just as it was saved. A change that withdraws a tip opens none.
- An open tip is never changed, removed or sealed again.
- Only an editor changes streets and households, and never records someone who is in the newsroom or disabled. Only the newsroom writes follow-ups.

**Proved of every mutation, with no check at run time:**
- A tip stops counting when its writer leaves their household, and at no other time unless it's withdrawn. It doesn't count again unless they save it, which they can't once it's open. A tip that doesn't count neither opens nor backs another.
- If no tip was being kept waiting, none is afterward. So a tip that has its backing opens in the same change, unless it's on hold.

**Proved of particular mutations:**
- Sending or changing a tip saves the words, the number and the contact that were given, under that topic, so that it counts from its writer's present household. It alters no other tip except to open it. Withdrawing removes the tip from the app, and changes nothing else.
- A resident who has a household can send a tip about a listed street that isn't closed and a recent week, if they have none on that topic. From an up-to-date screen they can change a sealed one, and can withdraw it even without a household. Which weeks are recent is only tested.
- Recording someone puts them in the household at the address that was given, or at a spelling that counts as the same.
- Hiring or disabling someone, or taking back their invitation, takes them out of their household. That nobody who is hired or disabled still has one is also checked, but not proved, of every editor's change.

The compiler keeps other code from calling the functions that those mutations use to save or withdraw a tip, or to hire, disable or remove someone (src/main.stet). It wouldn't stop new code in src/state.stet or its parts from editing the tips' tables directly. The rules for every mutation would still apply to that, but they can't see what was typed.

**Proved of what people are sent,** refusals included (src/secrecy.stet and src/anonymity.stet):
- No query depends on anyone else's sealed tips. For the list of people, that's proved of the function that builds it from the accounts.
- Nor does the reply to any mutation about tips, addresses, households, streets or follow-ups. Apart from those about tips, they also save the same.
- The list of incidents and each incident depend only on the open tips' words and contacts, when they opened and how many households they came from, along with the streets, the follow-ups and people's names. Beyond that, they don't depend on who wrote which tip, which came from one household, or where anyone lives. A tip that opens at once does show when it was sent.
- What a resident is sent of their own tips doesn't depend on where anyone else lives or has lived. That only an open tip comes with a count of households is checked on every call.

Each of those names its exports, so a new one needs a proof of its own. None says anything of how long a reply takes.

**Where the proofs stop.** They're about calls that return, and take the word of Stet's store and accounts. A release tests the rows that it starts on for three things: that each tip is kept once, under its writer, that none could start to count when its writer is recorded, and that no address or street is there twice. It doesn't start if they fail. For an address or a street, its log names the rows, which you can correct in the release before. Any other rule is taken on trust for rows that another release saved.

**Only tested:**
- That the screens show the right tips, stages and counts. The server is compared with a model that tries every set of tips, through sending, changing, withdrawing, moving, hiring, disabling and a restart, and with calls made at once.
- That recording, moving, hiring or disabling someone leaves other people's households alone, and so what they're shown.
- That the mutations about accounts show nothing of a sealed tip, and that the newsroom's other calls show nothing of who wrote an open one. Scenes are played twice, with a tip that's sealed, changed, withdrawn or on hold, or with the writers swapped, and outsiders then try the routes.
- That other people's changes leave a half-written tip alone, and that the editor can't clear an address that they haven't seen.
- The warning before a new household.
- That each route refuses those whom it should, and the page, accounts, lost replies and crashes.

## What it doesn't protect against
- **Whoever runs the server** can read every tip in its files, and a withdrawn one may remain in those and in backups. Its log shows which account sent a tip, and its mail can reset a password. So have someone outside the newsroom run it.
- **An editor who invents residents.** The editor is trusted not to, and nobody checks. One who did could send tips as them, and so open real ones. Any editor can also demote or disable another.
- **One home that's recorded under two addresses,** such as "12 Apt 3" and "12 Flat 3". It counts twice. The editor is warned of each new household, and shown those on its street that share a number with it, but can go ahead. Nothing is shown for "Rose Cottage" beside "12", or "2O" with a letter beside "20". The warning goes by the editor's screen, and doesn't cover correcting an address.
- **People who move.** Households have no history, so two former housemates who each write after the move count as two, even about a week when they lived together. A family that moves together shows as two households in an incident, if one of them wrote before the move and another after. That opens no tip early, but it overstates the support.
- **Timing.** Saving a tip takes longer if its topic has many sealed tips. With 49 of them that was about half a millisecond, and with one it was too little to measure.
- **Guesses.** On a short street, the words or the hour can give a writer away. Reporters are sent the time that each tip opened, to the millisecond, and for one that opens at once that's when it was saved. That may be just after the editor has recorded its writer. If a tip opens and the count of households doesn't rise, it came from one that had already written. A resident whose tip stays sealed, though they know that enough are open, can tell that one of those writers has moved.

## Reading the code
Start at src/corroboration.stet, which decides which tips can open. src/state.stet has the tables, src/rules.stet the rules for every change, and src/access.stet who may see what. The page starts in site/src/app.stet. `stet test` runs the tests, and `--scripts` also opens the built server in Chromium. Run `stet accept` after changing a saved type.

The page uses Stet's own parts, with three exceptions. Withdrawing asks in an `AlertDialog`, since `dialog.confirm` closes without saying why if the tip opens meanwhile. Streets are chosen in a plain select and not a `SearchableSelect`, since a neighborhood has few and phones have a good picker. They're listed as cards and not in extra/tree_view, since there's only one level and nothing to select.

## Putting it online
Stet's pages are experimental.

For a hosting service, run `stet release --verify --target x86_64-linux-gnu` and then `stet deploy docker`, which adds a Dockerfile and out/backup. Ship everything in out/, and give it these settings. `stet doc DEPLOY BACKUPS` has the rest. Back up before you upgrade, since a release that doesn't number residents' stays won't start on data from one that does.
- HOST=0.0.0.0 serves other machines, and PORT is 8080 by default. HOSTS lists the names that people call it by, separated by commas, such as notes.example.com or a router's nas.lan or nas.fritz.box. The server refuses any other, apart from an address or a local name such as localhost.
- STET_BEHIND_PROXY=https says that a proxy in front of it handles TLS. With no proxy, as on a local network, set it to `none`. Passwords and cookies then travel unencrypted.
- DATA is the folder that it saves in, which has to be on a disk that lasts. After the first start, set DATA_THERE=1, so that it won't start empty if that disk is missing. Back it up with `out/backup --from FOLDER --to NEW_FOLDER`, and never with cp.
- ADMIN_EMAIL and ADMIN_PASSWORD add an editor. Use an address that's yours, since its mail can reset the password. If no editor can sign in, a new address adds another.
- SMTP is the mail relay's HOST:PORT, and SMTP_LOGIN is user:password@HOST if it needs a login. MAIL_FROM is the sender's address, and SITE_URL is where a mail's links lead.
