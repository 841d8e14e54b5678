# Same Street

A community newspaper's tip line for failing public services. A resident reports a problem, a street and a week, and says how many other households must agree. The tip stays sealed until they do, and then the tips open together. Reporters read the open ones in the residents' words, and can answer without knowing who wrote. The editor lists the streets and records the households. NOTES.md has the rules, and the questions that the brief left open.

    ADMIN_EMAIL=you@example.com ADMIN_PASSWORD=a-long-password stet run --watch

Open http://127.0.0.1:8081, sign in as that editor and list a street. Residents then join by themselves and give their address, which you confirm under People. That's also where you invite reporters. `stet run` prints the mail that it would send, and needs Node 22.15 or later.

## What's proved and what's tested
`stet prove` shows that no mutation breaks these, and the server also checks them at every change:
- A tip opens only if as many different households as it asks for, other than its own, then have open tips on the same problem, street and week.
- Only its writer sends, changes or withdraws a tip, and nobody in the newsroom does. Someone else's change can only open a tip that's still saved, just as it was saved.
- An open tip is never changed or removed.
- Only an editor changes streets and households, and only the newsroom writes follow-ups.

It also shows that:
- The replies that list incidents, show one, and list streets and households are the same whatever sealed tips there are. That says nothing of how long a reply takes.
- The step that opens a topic's tips leaves out no group that could open together. That it runs whenever it should is only tested, against a model that tries every set of tips.

The proofs take the word of Stet's store. These are only tested:
- That the newsroom's other calls and a neighbor's screens show nothing of a sealed tip, and that the newsroom isn't told who wrote an open one.
- That a tip is saved with the topic, the words and the number that were typed, that withdrawing removes it, and that one address is one household.
- The counts that are shown, the page, accounts, races, lost replies and crashes.

## What it doesn't protect against
- **Whoever runs the server** can read every tip in its files, and a withdrawn one may remain in those and in backups. Its log shows which account sent a tip, and its mail can reset a password. So have someone outside the newsroom run it.
- **An editor who falsifies the households** (NOTES.md, question 3). Any editor can also demote or disable another.
- **Guesses.** On a short street, the words or the hour can give a writer away.

## Reading the code
Start at src/corroboration.stet, which decides which tips can open. src/state.stet has the tables, src/rules.stet the rules for every change, and src/access.stet who may see what. The page starts in site/src/app.stet. `stet test` runs the tests, and `--scripts` also opens the built server in Chromium. Run `stet accept` after changing a saved type.

The page uses Stet's own parts, with three exceptions. Withdrawing asks in an `AlertDialog`, since `dialog.confirm` closes without saying why if the tip opens meanwhile. Streets are chosen in a plain select and not a `SearchableSelect`, since a neighborhood has few and phones have a good picker. They're listed as cards and not in extra/tree_view, since there's only one level and nothing to select.

## Putting it online
Stet's pages are experimental.

For a hosting service, run `stet release --verify --target x86_64-linux-gnu` and then `stet deploy docker`, which adds a Dockerfile and out/backup. Ship everything in out/, and give it these settings. `stet doc DEPLOY BACKUPS` has the rest.
- HOST=0.0.0.0 serves other machines, and PORT is 8080 by default. HOSTS lists the names that people call it by, separated by commas, such as notes.example.com or a router's nas.lan or nas.fritz.box. The server refuses any other, apart from an address or a local name such as localhost.
- STET_BEHIND_PROXY=https says that a proxy in front of it handles TLS. With no proxy, as on a local network, set it to `none`. Passwords and cookies then travel unencrypted.
- DATA is the folder that it saves in, which has to be on a disk that lasts. After the first start, set DATA_THERE=1, so that it won't start empty if that disk is missing. Back it up with `out/backup --from FOLDER --to NEW_FOLDER`, and never with cp.
- ADMIN_EMAIL and ADMIN_PASSWORD add an editor. Use an address that's yours, since its mail can reset the password. If no editor can sign in, a new address adds another.
- SMTP is the mail relay's HOST:PORT, and SMTP_LOGIN is user:password@HOST if it needs a login. MAIL_FROM is the sender's address, and SITE_URL is where a mail's links lead.
