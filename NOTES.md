# Notes

## Open questions
None.

## Who may see and do what
| | Sees | Does |
|-|-|-|
| A visitor | Nothing | Joins, or signs in |
| A resident with no household yet | The streets, and any tips of their own | Tells the editor where they live |
| A resident | Their own household's address and their own tips. For a week that's sealed or on hold, just whether reporters have any open tip on that problem, street and week, whoever wrote it and wherever they now live. For an open week, when it opened, how many other households' matching tips are open, and what the newsroom has said about its incident | Sends tips, changes their own until a week opens, and adds weeks or withdraws sealed ones at any time |
| A reporter | The incidents, with their tips' words, any contact that a writer typed, the weeks in which each is open there and when it opened, and each week's count of households | Records where the story stands, with a message for the residents who wrote |
| An editor | What a reporter sees, and every account and household | What a reporter does. Lists and removes streets, records households, declines addresses, invites people, gives roles and disables accounts |

## Rules that must always hold
1. Nobody but its writer sees anything of a tip's sealed weeks, even while it's open in others: not a count, and not that they exist. Nor do they see the words of a tip that has no open week. That goes for reporters, the editor, neighbors and housemates.
2. A tip opens in a week only when at least as many other households as its writer asked for have matching tips that still count in that same week, and are open there or open along with it. Tips match if they name the same problem and street. Households that name different weeks never add up.
3. A week that has that backing opens at once, unless it's on hold. That's however many tips open with it, up to the size that README.md gives.
4. One household counts once, however many of its people write, and my own household never counts for me.
5. A week that's withdrawn or dropped never counts, and never opens, even in the save that drops it.
6. Only I can send, change or withdraw my tip, and it opens with just the words and the number that I last saved.
7. Once a tip is open in any week, its words, number and contact never change, and its open weeks stay open.
8. Only the editor lists and removes streets, and records households.
9. Nobody in the newsroom can send a tip, since that would let them fish for sealed ones.
10. Reporters aren't told who wrote a tip, where they live, or which tips came from one household.
11. A tip opens only when a resident sends or saves a tip, and never by anything that the editor does.
12. A tip's weeks stop counting when its writer leaves their household, for any reason, and putting them back doesn't undo that. The sealed ones are then on hold, and count again only after the writer saves the tip. Those that were open never again help another to open.
13. Recording, moving, hiring or disabling residents changes nothing that anyone else is shown about tips or their counts, and shows the editor nothing of who has written.
14. Nobody is ever recorded, or waiting to be, on a removed street.
15. Removing a street changes nothing about any other street, its households or its incidents.
16. People who move together are never in different households, even for a moment.
17. Nobody who uses a device after me can get my sealed tip from its forms.

## Other rules that a user would notice
- A week runs from Monday to Sunday. A tip names one or more of the weeks on offer, which are this one and the 25 before it. They needn't be in a row. It can keep a week that's no longer on offer, so it can come to have more than 26.
- Every screen follows the reader's date without a reload. An untouched tip form moves to the new week. Once anything has been entered, it keeps that and its chosen weeks, under true labels. If one of those is then too old to be on offer, its writer is told when they send. Someone who leaves a half-written tip, and comes Back to it in a later week, gets a new form with their words quoted.
- Dates that cross New Year give both years, as in "Dec 28, 2026 – Jan 3, 2027". Others give the year once.
- A resident asks for 1 to 50 other households, and can write about any listed street.
- A resident has one tip for each problem, street and week. A save that has a week of another of their tips is refused, and names each such week. A refusal saves nothing.
- Once a tip has an open week, its writer can only add weeks and drop sealed ones. A tip keeps at least one week.
- Withdrawing takes back all of a tip's sealed weeks, and leaves the open ones. Nobody can see those that were withdrawn in the app, and the writer can name them again. The page doesn't call that erasing, and says that whoever runs the server may still have a copy.
- If a week opens while its writer is changing or withdrawing the tip, they're stopped, told which, and can try again. The words, number and contact in their form then go back to what opened, and the other weeks stay as they chose them.
- A tip that was saved before tips had several weeks is a tip of one week, even if its writer has another with the same words.
- The editor can close a street to new tips and added weeks, and the weeks that its tips already have carry on.
- The editor can remove a street, open or closed, after a confirmation that names it. That's refused if someone is recorded on it, if an address there is waiting, or if it has open tips. The refusal gives the first of those that applies when they confirm, and changes nothing. If the street has been renamed meanwhile, they're stopped and told its new name.
- A removed street's empty households go with it, and tips that were sent from those keep their place in each week's count. It's in no choice of street, and its name is free. A street that's given the name is another street, with none of the old one's households or tips.
- Sealed tips don't stop a street's removal, since a refusal would show that they exist. One on a removed street can be changed or withdrawn, and can still open with others that were there, but gains no weeks. Its card, and any incident that it opens, has "(no longer listed)" after the street's name. While it has a sealed week, its card also says that the street was removed, that no new tip can come to back it, and that its writer can send another about a listed street.
- Someone who had chosen a removed street in a form has to choose another, and keeps what they typed. An editor who removes or edits a street that's already gone is told so.
- Two listed streets can't have the same name, nor two households the same address, whatever their capitals, spaces and punctuation. Those only keep two numbers apart: "12, Apt. 3" is "12 Apt 3", but "16/3" isn't "163".
- Before an address becomes a new household, the editor's dialog says so. It lists that street's households that have a number in common with it, leading zeros aside, with their residents. Picking one records the person there at once. It's only a warning.
- When the editor records someone in another household, the dialog names their present housemates, with any address that each has given. Nothing is saved until the editor has said of each whether they move too. Those who do are recorded in the same save, with the same effects, and those who stay are untouched. If the housemates or the addresses that they gave have changed meanwhile, the editor is stopped and shown that. Taking someone out, or recording them where they already are, asks about nobody.
- Recording someone, or taking them out of their household, clears any address that they've given. If they've changed it since the editor looked, the editor is stopped and shown the new one.
- Recording someone in the household that they're already in, or correcting its address, leaves their tips as they are.
- Someone who is disabled, or joins the newsroom, is taken out of their household, which puts their sealed weeks on hold.
- Saving a tip, changed or not, makes its weeks that are on hold, and any that it adds, count from its writer's present household. Its card says so, even when they're back at the same address.
- Someone in the newsroom can't see the tips that they sent as a resident, apart from open ones in their incidents.
- An incident is a run of weeks that each have open tips on one problem and street. A week with none divides two. A link to any of its weeks leads to it.
- Households have no history. Each week of an incident counts those that its tips were saved from, even if their writers have since moved. There's no total across weeks, which could show that two tips came from one. The list shows the highest week's count.
- Reporters are shown each tip's open weeks and each week's count of households, since they need both for a story. That's settled, though comparing them can imply that two tips came from one household. README.md warns of it.
- An incident has one follow-up. When incidents join, the one that was saved last stands, and on a tie, the later week's. A card labels a follow-up with the tip's own open weeks, and not with the incident's dates.
- An incident lists and counts each tip once, with just the weeks in which it's open there. They're in the order that they first opened there, and those that opened together in the order of their words. The order that they were sent in could show which came from one household.
- A search of the incidents finds a row by the dates that it shows, and by the name of any month that it runs through. Each word is looked for by itself. Sorting by Dates goes by each one's first week.
- The list's "Last tip opened" is when a tip last opened in any of the incident's weeks, so an incident that gains a week comes back to the top. Its totals add up the rows, so a tip that's open in two incidents counts twice.
- A tip's words can have 2,000 characters. Nothing that's entered under Send a tip or Change is kept on the device, by the page or the browser, so a reload loses it. A change to its writer's household leaves the form as it is, and its street too.
- No mail is sent about a tip, since whoever reads the paper's outgoing mail would learn who wrote.
