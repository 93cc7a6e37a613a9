# Notes

## Open questions
None.

## Rules that always hold
Pots
- A night never has more pots on than the cook has, even if two guests claim the last one together.
- A pot never has more portions ordered than it holds.
- A pot is freed when the last party leaves it, and not before.
- A pot goes on only with a dish that's offered, just as the menu gives it, and its dish never changes while anyone is in it. Starting a pot gives a guest no say over it. Its size and description change only with the host's menu.
- A dish's name and vegetarian mark are fixed while it's in a pot tonight or later, even after noon, and no other dish can take that name. An edit that changes either, even just in its capitals, is refused and saves nothing, and so is removing the dish and adding it again that way.

Orders
- Nobody but me and the host can change my order, my request or whether I'm eating out. The host changes one party's order at a time.
- Someone else's order, or a change to the menu, the number of pots or someone else's stay, can give me only what I'm waiting for. It never moves or lessens my order, and so never frees my pot.
- I can order only for the nights of my stay, and at most one portion a night for each person in my party.
- At noon in Morocco that night's orders, its waiting list and its number of pots are final, for the host too, so nobody can add a late arrival. That goes even for a night on which nobody ordered.
- A night's menu offers only what the server would accept.
- When the description of my dinner changes, I'm mailed or the host is told to tell me, and I learn nothing of another party.

The waiting list
- Until noon, I'm never left waiting while my request could be met, and nobody behind me gets a place that could have been mine.
- The line gives me only the portions that I asked for, of a dish that I chose and have read, and only once. It doesn't seat me while I'm eating out.
- When I'm seated, I'm mailed or the host is told to tell me, unless it was as my own request was saved or confirmed.
- What I'm told of my seat is what the cook's sheet has for me as the mail is sent or the host's list is shown: all my portions of that dish that night.

The cook's sheet
- It gives exactly what was ordered, and counts each person who is staying once: in a pot, in the line, under "Eating out", or else under "Still to choose" or "Not dining". Only those in a pot are in the portions to prepare.
- It's whole, in print as on screen, with every party under its own heading and with its own note. Pots print one under another. A page break doesn't part a pot, a party from its marks and note, or a heading from its first party, unless they're taller than a page. If a heading and its first party are, it's the note that runs on.

Who may see and do what
- **A guest** sees their own stays, and for each night the dishes that are on and how full each pot is. They order for their party, and leave a note for the cook. They see their own request and place in line. They never see another party's name, room, note or request, or that it's eating out.
- **The cook** sees each night's portions and waiting list, who is eating out, and each party's name, room and note. The cook changes none of it.
- **The host** sees everything, and is the only one who changes the menu, the number of pots, the stays and people's accounts.
- **A visitor** can only sign in, or choose a password by a mailed link. Nobody can make their own account.

## Other rules

### Stays and accounts
- A stay is 1 to 60 nights, for up to 40 people. There's no dinner on the day of departure.
- An invitation's link lasts a week. A returning guest keeps their account.
- One address may have two stays on the same night, as for two rooms. So a stay that's added twice is counted twice, with no warning.
- Correcting an address leaves the invitation that went to the wrong one, until the host withdraws it in People. It opens an account that has no stay or name.
- An invitation can't be withdrawn while a stay has that address. Sending a new link ends the old one.
- Any host can demote or disable another, but not themselves.
- A guest goes by the name on their newest stay, and has none if they have no stay. The cook and the hosts go by the name that they were invited with in People.
- The cook's screens have no link to a stay of their own, so the host orders for a cook who dines.
- A party has one note for its whole stay, and can change it after noon. The cook sees it only beside their order or their request, and so not if they have neither.
- While a stay has a note that isn't blank, an edit that changes both its name and its address is refused, saves nothing and invites nobody. Adding or clearing an address counts as changing it, and so does a change of capitals. Changing just one keeps the note.
- Shortening or canceling a stay drops its orders for the open nights that it loses, and it's still cooked for on a night that has closed. A party can't be made smaller than an open order.
- A canceled party's name and note are kept only if they have an order on a night that has closed.

### Ordering
- Choosing a dish that's already on joins its pot if the whole order fits. Otherwise it takes a free pot. Orders are never split or moved between pots for anyone.
- The number of portions beside Start or Join is the most that the party could have, until they pick one. It then changes only if there's no longer room for it.
- A party can share its portions among several pots, even all of them, and can switch an order to another offered dish. If a switch is refused, they keep what they had.
- If a guest and the desk both start the same dish for one party, that's two orders, up to a portion for each person. A guest sees what the host has changed, but isn't sent a message.
- Starting, joining or taking more of a pot, but not taking less or leaving, is refused from a screen that still showed its old description. The guest sees the new one, and can try again.

### The menu and the pots
- A new riad has 2 pots a night. The host can set 0 to 12, for every night or for one, but not fewer than are claimed. A night with its own number keeps it until it's set to the usual one.
- A dish's new description or pot size reaches its pots on open nights. The size can't go below what's ordered in such a pot.
- A closed night's pot keeps the description that it had at noon. If it's tonight's, and the menu has the dish with another, the sheet and the guests' pages also warn "The menu now says:" with that one.
- A dish that's removed or no longer offered can't be started, but its pots stay on and can be joined.
- Adding a removed dish's name again brings that dish back, if it's in a pot tonight or later, or a party is waiting for it under that name. For one that's in a pot, that counts as editing it, and starting with the classics brings it back as it was.

### Telling a party
- When a saved edit changes a description, each stay that has the dish on one of its nights, tonight or later, gets one email, even after noon. It has the dish, those nights, and the old and new descriptions, and no party's name, room or note. It says so if the description has changed again.
- A party that's seated gets one email for each seat, with the night, the portions, the dish and its description, even if it was their own order that seated them, by shrinking their request. One that's seated twice is told twice, each time of the whole.
- Either email is tried for three days, at whatever address the stay has by then, and trouble with it never stops the change. If the stay has no address, the site can't send email or the mail is refused or given up, the hosts are shown the party to tell in person, until one presses Done.
- A description's parties are on Menu, which also shows those that are being mailed. That list is replaced when the description changes again. Seats are on every screen, and one isn't shown while it's being mailed.
- A seated party that by then has none of the dish, or no longer has that night, gets no mail and isn't listed. One that was listed is listed again if it orders that dish again. If a stay gets back a closed night, a mail that was dropped meanwhile goes on the list.

### The waiting list
- A party can have one request for each open night of their stay: a number of portions, and one to three different dishes in order of preference. Each must be offered or on that night, and its pot must hold that many.
- A new request goes to the back of the line, and so does one that's changed to more portions than it now has. Other changes keep its place.
- A request can't be for more than the party's people who have no portion. It shrinks to fit when they order or get fewer, and doesn't grow back. It goes at zero, or when the stay loses that night.
- Whatever makes room for a request, it's met in that same change. The change itself, such as a switch, is finished first.
- The line is served from the front. Each party gets the first of its dishes that has room for the whole request: in the earliest started pot of it that fits, or else in a free pot if the dish is offered. That's an ordinary order, and the request goes. A party that doesn't fit keeps its place, and those behind it are still tried.
- A dish is passed over for a party while its name, description or vegetarian mark differs from what they read. Their page shows the new one to confirm, and the sheet says who has to. Saving a change to the request also counts as reading its dishes.
- A request is refused from a screen that showed other dishes than there now are. Changing or withdrawing one is refused if it has meanwhile been met or changed.
- A dish that's no longer offered, is removed, or whose pot has become too small stays in the request, and is passed over while it has no room. The page says if it's neither offered nor on.
- Once the line has closed, the sheet lists those who waited under "Waited, no place", with no more people than are still staying and have no portion, and their own page says that no place came free.

### Eating out
- A party can say that it's eating out, or take that back, at any hour, for tonight or a later night of the stay. It's for the whole party and that night alone, and their page and its list of nights then say "Eating out". A second press is accepted and changes nothing.
- On an open night it takes them out of every pot and off the waiting list in one change, and what that frees goes to the line. The page asks first if they're in either. It's refused from a screen that showed another number of portions for them, or was wrong about whether they're waiting.
- After noon, if they have an order or a request, the page says that it stands, and asks first. Their lines in the pots and under "Waited, no place" are marked "Eating out", on that night's sheet from then on.
- "We'll be in after all" gives back no order and no place in line.
- An order or a request for that night takes it back, unless that's refused.
- It goes when the stay loses that night, even one that has closed, and doesn't come back with the night.

### The cook's sheet
- Tonight's sheet, and no earlier one, marks each of a party's lines "No longer staying" if it no longer has tonight, or "Now a party of N" if it has fewer people than portions in all of tonight's pots. The mark goes if the host gives back the night or the people.
- It lists the line in order. Each open night in its week shows how many people are waiting, if any are.
- If one more pot would seat anyone, and an open night has fewer than 12, its sheet says "One more pot would seat N", counting people.
- A kitchen screen that's showing tonight as the day ends in Morocco moves on to the new night within a minute, however it got there. One that was asleep or offline does so when it next hears from the server. An earlier night that's opened stays put, and says "This night is over", on screen and in print.

### The clock
- If the server's clock is set back, a closed night opens again, and its line is served at the next change to that night, the menu or a stay. A party that said after noon that it's eating out keeps its order, and loses its request then. An order of a stay that was canceled meanwhile can't be removed.
