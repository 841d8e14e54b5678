# Notes

## Who may see and do what
| | Sees | Does |
|-|-|-|
| A visitor | Nothing | Joins, or signs in |
| A resident with no household yet | The streets, and any tips of their own | Tells the editor where they live |
| A resident | Their own household's address and their own tips. For a tip that's sealed or on hold, just whether reporters have any open tip on its problem, street and week, whoever wrote it and wherever they now live. For an open one, how many other households' matching tips are open, and what the newsroom has said to its writers | Sends tips, and changes or withdraws their own while they're sealed |
| A reporter | The incidents that have open tips, with those tips' words, any contact that a writer typed, when each opened and how many households they came from | Records where the story stands, with a message for the residents who wrote |
| An editor | What a reporter sees, and every account and household | What a reporter does. Lists the streets, records households, declines addresses, invites people, gives roles and disables accounts |

## Rules that must always hold
1. Nobody but its writer sees anything of a tip while it's sealed: not its words, not a count, and not that it exists. That goes for reporters, the editor, neighbors and housemates.
2. A tip opens only when at least as many other households as its writer asked for have matching tips that still count, and are open or open along with it. Tips match if they name the same problem, street and week.
3. A tip that has that backing opens at once, unless it's on hold.
4. One household counts once, however many of its people write, and my own household never counts for me.
5. A withdrawn tip never counts, and never opens.
6. Only I can send, change or withdraw my tip, and it opens with just the words and the number that I last saved.
7. An open tip is never changed, withdrawn or sealed again.
8. Only the editor lists streets and records households.
9. Nobody in the newsroom can send a tip, since that would let them fish for sealed ones.
10. Reporters aren't told who wrote a tip, where they live, or which tips came from one household.
11. A tip opens only when a resident sends or saves a tip, and never by anything that the editor does.
12. A tip stops counting when its writer leaves the household that it was sent from, for any reason, and putting them back doesn't undo that. A sealed one is then on hold, and counts again only after its writer saves it. An open one never again helps another to open.
13. Recording, moving, hiring or disabling a resident changes nothing that anyone else is shown about tips or their counts.

## Other rules that a user would notice
- A week runs from Monday to Sunday. A tip can be about this week or any of the 25 before it.
- A resident asks for 1 to 50 other households, and can write about any listed street.
- A resident has one tip for each problem, street and week. Once it's withdrawn, nobody can see it in the app, and they can send another. The page doesn't call that erasing, and says that whoever runs the server may still have a copy.
- A street is never deleted. The editor can close it to new tips, and the tips that it already has carry on.
- Two streets can't have the same name, nor two households the same address, whatever their capitals, spaces and punctuation. Those only keep two numbers apart: "12, Apt. 3" is "12 Apt 3", but "16/3" isn't "163".
- Before an address becomes a new household, the editor's dialog says so. It lists that street's households that have a number in common with it, leading zeros aside, with their residents. Picking one records the person there at once. It's only a warning.
- Recording someone, or taking them out of their household, clears any address that they've given. If they've changed it since the editor looked, the editor is stopped and shown the new one.
- Recording someone in the household that they're already in, or correcting its address, leaves their tips as they are.
- Someone who is disabled, or joins the newsroom, is taken out of their household, which puts their sealed tips on hold.
- Saving a tip that's on hold, changed or not, makes it count from its writer's present household. Its card says so, even when they're back at the same address.
- Someone in the newsroom can't see the tips that they sent as a resident, apart from open ones in their incidents.
- Households have no history. An incident counts those that its tips were sent from, even if their writers have since moved.
- An incident lists its tips in the order that they opened, and those that opened together in the order of their words. The order that they were sent in could show which came from one household.
- A tip's words can have 2,000 characters. What's typed in a tip isn't kept on the device, so a reload loses it. A change to its writer's household leaves the form as it is, and its street too.
- No mail is sent about a tip, since whoever reads the paper's outgoing mail would learn who wrote.
