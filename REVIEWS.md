# Reviews

## January 9, 2027, of 5c76f67 (second review)
Three more bugs. This review mostly used the built server and a real Chromium with a profile on disk. The code is the same as in the first review, below, so its two bugs stand.

### Bugs
**1. A sealed tip's words stay on a shared computer, and a housemate can read them.**
- Input: Ann and Al share a browser. Ann signs in, presses "Send a tip", writes a tip that needs 7, sends it, and signs out. Al signs in on the same tab. He closes the browser, reopens it with its tabs restored, turns JavaScript off, and presses Back.
- Right answer: an empty form, and nothing of her tip on the device. NOTES.md says "What's typed in a tip isn't kept on the device", and its rule 1 keeps a sealed tip from housemates. Her card says "Only you can see this."
- What it did: under Al's name, the form showed her words, her problem and her number. It did that even after she had withdrawn the tip. With JavaScript on, her words and number also appeared if the page's scripts failed to load, or if he pressed Stop before they had.
- With no such steps, her words can still be read in the profile's Default/Sessions/ files, after she has signed out and the browser has closed. So can words that she typed in the Change dialog. Her contact wasn't there. Back showed nothing when the scripts loaded as usual, or when the browser hadn't been reopened.

**2. Searching the incidents for a date misses rows that show it.**
- Input: on January 9, 2027, two households' tips are open for the weeks of Dec 21, Dec 28 and Jan 4. The incident's row reads "Dec 21, 2026 – Jan 10, 2027". The editor searches the list for "Jan", "Jan 10" or "2027".
- Right answer: that row, since it shows those words and the problem ran into January. "Dec", "Dec 21" and "2026" do find it.
- What it did: each search found no rows. So a search for a month leaves out the problems that began earlier and lasted into it, and nothing says so.

**3. "By street and week", left open past Sunday, leaves out the new week's incidents.** This is like the first review's bug 2, on another screen.
- Input, in a scene: a reporter opens that grid on Friday, March 5, 2027, and comes back to the tab on Monday, March 8. Two tips about Oak Street then open for the week of March 8.
- Right answer: a column for March 8, and a mark for Oak Street. The screen follows changes, and the grid is of the last eight weeks.
- What it did: the totals above it went up to 2 incidents on 2 streets, but the grid had no March 8 and no Oak Street. A reload brought both.

### For the owner to decide
README.md names each of these gaps, and the first review didn't list them. I tried each, and each could hurt someone.
- **Former housemates open each other's tips about a week when they lived together.** Ann and Al, at 4 Mill Lane, each send a tip that needs 1, and both stay sealed. Al's move is recorded, and he presses Change and Save, as his card tells him to. Both open, and Ann's card says "It stands with 1 other household."
- **Correcting an address gives no warning of a similar one.** With Cy at 12, the editor corrects Al's 21 to "No. 12". They stay two households, and their tips open each other.
- **A named writer can give away a housemate.** Ann's and Bo's tips are open, with their names as contacts. Al's opens with no name, and the incident goes to 3 tips from 2 households. So reporters know that its writer lives with Ann or Bo.
- **A withdrawn tip's words stay in the server's data folder,** in plain text, and the log has the account behind each send.

### Tried, with nothing found
- **In Chromium:** a sign-out in a second tab, and Back to a page from before it; streets renamed, reordered, closed, added and removed under a tip form; typing and sending before the scripts have come (the choices are reset, with a notice); the first screen where it's still Sunday; Arabic, Persian, German and Thai settings; words at and over the limit; and 400 random steps from each of five screens.
- **Upgrades:** data saved by 4a0f346 and by 925a5b5, with open, sealed and held tips of one week and a follow-up. After the upgrade I added weeks to those, moved one, and took one off hold.
- **Accounts:** joining or inviting with an address that's taken or invited, in other capitals too; a disabled invitee's link; taking back an accepted invitation; and restarts with ADMIN_EMAIL naming a demoted editor, a resident, an invitee and a newcomer.
- **Files:** a second server on the same data, and a data file cut in half. Each refuses to start, and says why.
- **Size, on the page:** 5,005 accounts, 300 streets and 6,000 incidents. The slowest screen took 1.6 s, for a resident with 600 tips.

`stet release` passed. I couldn't try its `--verify`, `stet deploy docker` or out/backup, which need tools that weren't installed.

## January 9, 2027, of 423e089
Two bugs, both seen in scenes that use the real page and server.

### Bugs
**1. A family that moves together can open its own tips, with no neighbor.**
- Input: Ann and Al are recorded at 4 Mill Lane. Ann sends a tip about dry taps on Mill Lane this week, which needs 1. They move, and each gives 30 Oak Street as their address. The editor confirms Al's. Al sends the same tip, which needs 1. The editor confirms Ann's.
- Right answer: both stay sealed. They've always shared a home, the editor recorded nothing false, and SPEC.md says that one household counts once. README.md said of a family that moves together, with one writing before the move and one after, "That opens no tip early."
- What it did: both opened for good at Al's save. Reporters read "2 tips from 2 households", and Ann's card says "It stands with 1 other household."
- The same happens if Al had already written, and just saves his tip again, as its "On hold" card tells him to. The editor can only record one person at a time, and the dialog for Al doesn't mention Ann. If only Al gives the new address, the two stay apart until someone notices. README.md now says what happens today.

**2. A tip form that's left open past Sunday calls an old week "This week", and the tip is filed there.**
- Input: Ann opens Send a tip on Sunday, March 7, 2027, and leaves the tab in the background. On Tuesday, March 9, she comes back, presses "Send a tip" in the menu, and sends dry taps with the week as it's offered. Bo does the same from a new tab. Each needs 1.
- Right answer: by NOTES.md, the weeks on offer are this one and the 25 before it. So her form offers March 8, and doesn't call March 1 this week.
- What it did: her newest choice read "This week, Mar 1 – Mar 7, 2027", and March 8 wasn't offered. Her tip was saved for March 1 and Bo's for March 8, so both stayed sealed. The dates beside the label are true. A reload mends the form, but loses her words.

### For the owner to decide
README.md or NOTES.md names each of these gaps. I tried each, and each could hurt someone.
- **Sealed tips don't stop a street's removal,** though the ticket refuses a street that "has tips" (the open question in NOTES.md). Ann's tip on a removed Oak Street never matches Bo's on a new Oak Street. Her card adds "(no longer listed)", but still says "It needs 1 other household", and doesn't tell her to send it again. Two such tips can also open later, as an incident on a street that's gone.
- **One home under two spellings of its street counts twice.** With Di at 12 Mill Lane, recording Cy at 12 Mill Ln warns of a new household but doesn't show hers, since only the chosen street is searched. Their two tips then open each other.
- **An editor's slip can't be undone** (rule 12). Ann's and Bo's tips are open, and the editor takes Ann out of her household and puts her straight back. Cy's tip, which needs 2, now stays sealed while reporters see 2 households. Ann can neither make hers count by saving it nor send another.
- **An editor can open a real tip with invented residents.** Two invitations and two made-up addresses opened one that needed 2.
- **Reporters are sent the millisecond at which a tip was sent,** if it opens at once. The screens show only the day or how long ago, and the server's log says which account sent a tip when.
- **When two incidents join, one follow-up vanishes.** Ann's card went from "Published" and its message to a later week's "Set aside" and its message, labeled with her own week. Nobody in the newsroom is told.

### Tried, with nothing found
- **Secrecy:** what a reporter's live connection receives while a sealed tip is sent, changed and withdrawn; reply headers and account ids; Back after signing out; a session that ends with a tip's dialog up; the device's storage after a send while offline; and calls by a visitor or a resident to the newsroom's queries.
- **Repeats and two callers:** lost replies and a double press; a tip changed or withdrawn in a second tab; a week that opens under a half-edited tip; incidents that join under a half-written follow-up; and a street closed and reopened under a form. On the built server, 100 rounds each of two editors demoting each other, and of a removal racing an address.
- **Odd input:** time zones at +14 and −11 hours, the years 1 and 9999, a week that isn't a Monday, 130,000 weeks in one tip, invisible and 80-character street names, markup in a tip, and each main screen at a phone's width.
- **Size and a restart,** on the built server: 200 residents in 100 households each sent all 9 problems for 26 weeks, in 2,000 emoji (46,800 open weeks). The slowest save took 0.4 s, and the list of incidents 0.15 s. After `kill -9` it was serving in 1.5 s, with the same incidents, streets, households and people.
