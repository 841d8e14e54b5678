# Notes

README.md explains the words that are used here.

## Open questions
None.

## Rules that must always hold
1. Nobody but its writer sees anything of a tip's sealed weeks, even while it's open in others: not a count, and not that they exist. Nor do they see the words of a tip that has no open week. That goes for reporters, the editor, neighbors, housemates, and whoever next uses the writer's device and its forms.
2. A week opens only when it has its backing, from tips that still count in that same week. Households that name different weeks never add up. One household counts once, however many of its people write, and the writer's own never counts for them.
3. A week that has its backing opens at once, unless it's on hold. That's however many tips open with it, up to the size that README.md gives.
4. A week that's withdrawn or dropped never counts and never opens, even in the save that drops it.
5. Only its writer sends, changes or withdraws a tip, and it opens with just the words and the number that they last saved. Nobody in the newsroom can send one, since that would let them fish for sealed ones.
6. Once a tip is open in any week, its words, number and contact never change, and its open weeks stay open.
7. Reporters aren't told who wrote a tip, where they live, or which tips came from one household.
8. Only an editor lists and removes streets, records households, and sees or manages other people's accounts. Only the newsroom reads and follows up incidents. A visitor sees nothing.
9. Nothing that the editor does opens a tip, or shows who has written. Recording, moving, hiring or disabling residents changes nothing that anyone else is shown about tips or their counts.
10. A tip's weeks stop counting when its writer leaves their household, whether they're moved, taken out, disabled or hired, and putting them back doesn't undo that. The open weeks never again help another to open. The sealed ones are on hold until the writer saves the tip, changed or not, and then count from the present household. Correcting an address, or recording someone where they already are, isn't leaving.
11. People who move together are never in different households, even for a moment.
12. Nobody is ever recorded, or waiting to be, on a removed street, and its removal changes nothing about any other street, its households or its incidents.

## Other rules that a user would notice

### Tips
- A resident asks for 1 to 50 other households, and can write about any listed street. A tip's words can have 2,000 characters and its contact 200.
- A tip names one or more of the weeks on offer, which are this one and the 25 before it. They needn't be in a row. It can keep a week that's no longer on offer, so it can come to have more than 26.
- A resident has one tip for each problem, street and week. A save that has a week of another of their tips is refused, and names each such week. A refusal saves nothing.
- Once a tip has an open week, its writer can only add weeks and drop sealed ones. Added weeks count from the present household.
- Nobody can see withdrawn weeks in the app, and the writer can name them again. The page doesn't call that erasing, and says that whoever runs the server may still have a copy.
- If a week opens while its writer is changing or withdrawing the tip, they're stopped, told which, and can try again. The words, number and contact in their form then go back to what opened, and the other weeks stay as they chose them.
- For a week that's sealed or on hold, a card says just whether reporters have any open tip on that problem, street and week. For an open week it says when that opened, how many other households' matching tips are open, and what the newsroom has said. A card that's on hold says to save it again, even when its writer is back at the same address.
- A resident with no household still sees their tips. Someone in the newsroom can't see those that they sent as a resident, apart from open ones in their incidents.
- A tip that was saved before tips had several weeks is a tip of one week, even if its writer has another with the same words.
- Nothing that's entered under Send a tip or Change is kept on the device, so a reload loses a half-written tip. A change to its writer's household leaves it as it is, street and all.
- No mail is sent about a tip, since whoever reads the paper's outgoing mail would learn who wrote.

### Dates
- Every screen follows the reader's date without a reload. An untouched tip form moves to the new week. Once anything has been entered, it keeps that and its chosen weeks, under true labels. If one of those is then too old to be on offer, its writer is told when they send. Someone who leaves a half-written tip, and comes Back to it in a later week, gets a new form with their words quoted.
- Dates that cross New Year give both years, as in "Dec 28, 2026 – Jan 3, 2027". Others give the year once.

### Streets
- A street's name can have 80 characters, and a house number 60. Two spellings of either are the same whatever their capitals, spaces and punctuation. Those only keep two numbers apart: "12, Apt. 3" is "12 Apt 3", but "16/3" isn't "163".
- A street that's renamed keeps its tips and households. One that's closed takes no new tips or added weeks until it's opened again, and the weeks that its tips already have carry on.
- The editor removes a street, open or closed, after a confirmation that names it. That's refused if someone is recorded on it, if an address there is waiting, or if it has open tips, and the refusal gives the first of those that applies when they confirm. If it has meanwhile been renamed or removed, they're stopped and told so, as is an editor who edits one that's gone.
- A removed street is in no choice of street, so someone who had chosen it has to choose another, and keeps what they typed. Its name is free, and a street that takes it is another street. Its empty households go with it, and tips that were sent from those keep their place in each week's count. Its sealed tips carry on as they do on a closed street, and their cards and any incident that they open have "(no longer listed)" after its name. While one has a sealed week, its card also says that the street was removed, that no new tip can come to back it, and that its writer can send another about a listed street.

### Households
- A resident sees their own household's address, and no other. The editor can decline an address that a resident gives, and recording them or taking them out clears it. If they've changed it since the editor looked, the editor is stopped and shown the new one.
- Before an address becomes a new household, the editor's dialog says so. It lists that street's households that have a number in common with it, leading zeros aside, with their residents. Picking one records the person there at once.
- When the editor records someone in another household, the dialog names their present housemates, with any address that each has given. Nothing is saved until the editor has said of each whether they move too. Those who do are recorded in the same way, and those who stay are untouched. If the housemates or the addresses that they gave have changed meanwhile, the editor is stopped and shown that. Taking someone out, or recording them where they already are, asks about nobody.

### Incidents
- A week with no open tip divides two incidents, and a link to any of an incident's weeks leads to it.
- An incident lists and counts each tip once, with just the weeks in which it's open there. They're in the order that they first opened there, and those that opened together in the order of their words. The order that they were sent in could show which came from one household.
- Each week counts the households that its tips were saved from, even if their writers have since moved. There's no total across weeks, which could show that two tips came from one. The list shows the highest week's count.
- The list's "Last tip opened" is when a tip last opened in any of the incident's weeks, so an incident that gains a week comes back to the top. Its totals add up the rows, so a tip that's open in two incidents counts twice.
- A search finds a row by the dates that it shows, and by the name of any month that it runs through. Each word is looked for by itself. Sorting by Dates goes by each one's first week.
- An incident has one follow-up, whose message can have 1,000 characters. When incidents join, the one that was saved last stands, and on a tie, the later week's. A card labels a follow-up with the tip's own open weeks, and not with the incident's dates.
