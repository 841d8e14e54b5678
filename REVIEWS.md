# Reviews

## January 9, 2027, of 423e089
Two bugs, both seen in scenes that use the real page and server.

### Bugs
**1. A family that moves together can open its own tips, with no neighbor.**
- Input: Ann and Al are recorded at 4 Mill Lane. Ann sends a tip about dry taps on Mill Lane this week, which needs 1. They move, and each gives 30 Oak Street as their address. The editor confirms Al's. Al sends the same tip, which needs 1. The editor confirms Ann's.
- Right answer: both stay sealed. They've always shared a home, the editor recorded nothing false, and SPEC.md says that one household counts once. README.md said of a family that moves together, with one writing before the move and one after, "That opens no tip early."
- What it did: both opened for good at Al's save. Reporters read "2 tips from 2 households", and Ann's card says "It stands with 1 other household."
- The same happens if Al had already written, and just saves his tip again, as its "On hold" card tells him to. The editor can only record one person at a time, and the dialog for Al doesn't mention Ann. If only Al gives the new address, the two stay apart until someone notices. README.md now says what happens today.

**2. A tip form that's left open past Sunday calls an old week "This week", and the tip is filed there.**
- Input: Ann opens Send a tip on Sunday, March 7, 2027, and leaves the tab in the background. On Tuesday, March 9, she comes back, presses "Send a tip" in the menu, and sends dry taps with the week as it's offered. Bo does the same from a new tab. Each needs 1.
- Right answer: by NOTES.md, the weeks on offer are this one and the 25 before it. So her form offers March 8, and doesn't call March 1 this week.
- What it did: her newest choice read "This week, Mar 1 – Mar 7, 2027", and March 8 wasn't offered. Her tip was saved for March 1 and Bo's for March 8, so both stayed sealed. The dates beside the label are true. A reload mends the form, but loses her words.

### For the owner to decide
README.md or NOTES.md names each of these gaps. I tried each, and each could hurt someone.
- **Sealed tips don't stop a street's removal,** though the ticket refuses a street that "has tips" (the open question in NOTES.md). Ann's tip on a removed Oak Street never matches Bo's on a new Oak Street. Her card adds "(no longer listed)", but still says "It needs 1 other household", and doesn't tell her to send it again. Two such tips can also open later, as an incident on a street that's gone.
- **One home under two spellings of its street counts twice.** With Di at 12 Mill Lane, recording Cy at 12 Mill Ln warns of a new household but doesn't show hers, since only the chosen street is searched. Their two tips then open each other.
- **An editor's slip can't be undone** (rule 12). Ann's and Bo's tips are open, and the editor takes Ann out of her household and puts her straight back. Cy's tip, which needs 2, now stays sealed while reporters see 2 households. Ann can neither make hers count by saving it nor send another.
- **An editor can open a real tip with invented residents.** Two invitations and two made-up addresses opened one that needed 2.
- **Reporters are sent the millisecond at which a tip was sent,** if it opens at once. The screens show only the day or how long ago, and the server's log says which account sent a tip when.
- **When two incidents join, one follow-up vanishes.** Ann's card went from "Published" and its message to a later week's "Set aside" and its message, labeled with her own week. Nobody in the newsroom is told.

### Tried, with nothing found
- **Secrecy:** what a reporter's live connection receives while a sealed tip is sent, changed and withdrawn; reply headers and account ids; Back after signing out; a session that ends with a tip's dialog up; the device's storage after a send while offline; and calls by a visitor or a resident to the newsroom's queries.
- **Repeats and two callers:** lost replies and a double press; a tip changed or withdrawn in a second tab; a week that opens under a half-edited tip; incidents that join under a half-written follow-up; and a street closed and reopened under a form. On the built server, 100 rounds each of two editors demoting each other, and of a removal racing an address.
- **Odd input:** time zones at +14 and −11 hours, the years 1 and 9999, a week that isn't a Monday, 130,000 weeks in one tip, invisible and 80-character street names, markup in a tip, and each main screen at a phone's width.
- **Size and a restart,** on the built server: 200 residents in 100 households each sent all 9 problems for 26 weeks, in 2,000 emoji (46,800 open weeks). The slowest save took 0.4 s, and the list of incidents 0.15 s. After `kill -9` it was serving in 1.5 s, with the same incidents, streets, households and people.
