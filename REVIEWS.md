# Reviews

## 8 January 2027, at 00c30dd

The spec's two rules held: I couldn't overbook the pots, or change another party's dinner. I found seven bugs. The first three need a dish to be edited after noon and then removed.

### What I tried
- **On the built server:** 30 six-way races for two pots, each with just two winners. Eight guests at once making 4,000 random orders, requests and presses of "Eating out", with the sheet checked after each. A visitor and another guest on a party's routes and the staff's. A kill, a restart and a repeated call. 60 parties of 40 asking for 60 nights from 106 dishes, where no call that I timed took over 50 ms. The sheet printed to PDF by Chromium.
- **In scenes:** eating out before and after noon, with its question left open over noon and over midnight, and with lost, late and repeated calls. A mail relay that's down or stalls, and a server that's off for four days. Dishes that are renamed, removed and added again. Odd addresses, Arabic and markup in names, the years 0 and 9999, and browsers far from Morocco.
- No real mail relay was tried.

### Bugs, worst first
Unless a case says otherwise, it starts at 09:00 on 1 March with the classic menu and 2 pots. Ann has 6 lamb tonight and Bo has 6 chicken. Cy is a party of 2, and Dee of 3.

**1. Tonight's diners aren't told of a new allergen, if the dish was renamed before it was removed and added again.**
- Input: at 13:00 the host renames "Lamb with prunes" to "Lamb tagine", and removes it. They add "Lamb tagine" again, described as "Now with walnuts".
- Right: Ann is mailed, and tonight's pot warns "The menu now says: Now with walnuts". NOTES.md says that adding a dish again while it's in a pot tonight brings it back, and counts as editing it. Without the renaming, both happen.
- Seen: no mail, nobody listed on Menu, and no warning on the sheet.

**2. After the same steps, the line passes over the party at its front.**
- Input: at 13:00 the host renames the lamb to "Lamb tagine". For 2 March, Ann starts 4 sea bream and Bo 6 chicken, and Cy waits for 2 of "Lamb tagine". The host removes that dish and adds it again, just as it was. Dee waits for 3 of it. Ann says that she's eating out on 2 March.
- Right: Cy gets 2, and then Dee 3. NOTES.md says that a dish that's added again, under the name that they read, is the one that they're waiting for, and that nobody behind me gets a place that could have been mine.
- Seen: only Dee is seated. Cy is still first in line, and is told "This isn't on offer at the moment", above a pot of Lamb tagine with room for 3.

**3. "Start with the classics" marks a dish as vegetarian again after the host has said that it isn't.**
- Input: the only order is Ann's 2 Berber vegetables tonight. At 13:00 the host edits that dish to be not vegetarian, "Now in chicken stock.", and 4 to a pot. They remove every dish, and press "Start with the classics".
- Right: it comes back "as it was" (NOTES.md), so not vegetarian, and 4 to a pot.
- Seen: it's offered as "Vegetarian", "Now in chicken stock.", and 6 to a pot. Ann can order it that way for 2 March.

**4. A party is mailed that it has a dinner which it has already given up.**
- Input: Cy waits for 2 of lamb. The mail relay goes down. Ann goes down to 4, which seats Cy. Ten minutes later Cy says that they're eating out, and then the relay comes back.
- Right: no mail, or one that doesn't say that they have an order. The host's list of seats already leaves such a party out. A guest who believes the mail comes in to no dinner.
- Seen: "You now have 2 portions of Lamb with prunes. … This is an ordinary order". Cy has none.

**5. The host is told to tell a party of portions that it doesn't have.**
- Input: Fay, a party of 3 with no address, waits for 3 of lamb. Ann goes down to 3, which seats Fay. The host says that Fay is eating out, and later joins the lamb for her with 1 portion.
- Right: the seat that she gave up stays off the host's list.
- Seen: it goes, and then comes back as 3 portions of lamb. The sheet has 1. It also still says 3 if the host just lowers her order to 1.

**6. A long printout leaves out parties, and can lose the heading "Eating out".**
- Input: a night has one pot, with three parties of 2 in it. 26 more parties haven't chosen, and 2 are eating out. Print the sheet from Chromium on Letter paper.
- Right: all 26 under "Still to choose", and 2 under "Eating out". The sheet counts each person who is staying.
- Seen: 25 parties, and "1–25 of 26". The heading "Eating out" falls at the break after page 2, and is on neither page, so those 2 seem to be the rest of "Still to choose". The heading was there in each of 24 small sheets on A4.

**7. Arabic names put the numbers beside the wrong words.**
- Input: there are 3 pots. The party "عائلة العلوي", in room "12", orders 3 of "طاجين لحم", 1 of "كفتة" and 2 of "كسكس", in that order.
- Right: each number of portions is drawn beside its dish or its party.
- Seen: their banner draws "You're having 3 ×" directly before the kefta, of which they have 1. The cook's line is drawn as "3 × 12 ·" and then the name. What's saved is right.

### For the owner to decide
I tried each of these. They follow NOTES.md, or it doesn't rule them out, but each could hurt someone.
- **Should a dish that stops being vegetarian after noon warn tonight's diners?** The edit is accepted and nobody is told. Their page still says "Vegetarian".
- **Should removing a dish keep tonight's warning?** After noon the host adds walnuts to the lamb, and then removes it. "The menu now says" goes, and the sheet has only the old description.
- **Should the host hear of a mail that hasn't gone by dinner?** With the relay down since 09:00, at 20:00 Menu still says that a party is being mailed about the walnuts, and no seat is listed to tell. If the server is restarted with no mail settings, a description's mail that's waiting isn't tried or handed to the host.
- **Should a party hear of a description that it missed?** If the mail went to a mistyped address, correcting that sends only an invitation, and Menu still lists them as mailed. Nor is a party mailed if it was off tonight during the edit, and then gets the night back.
- **Should a waiting party be told that it has to confirm a dish?** It gets no mail, and is passed over until it opens its page.
- **Should eating out after noon take the portions off?** This is the open question in NOTES.md. Ann's 6 are still cooked, and she's marked in the pot but isn't in the "Eating out" table. A party of 3 that waited for 1 is in that table as 2.
- **Should Switch show a dish's description first?** It lists only names. With both pots on, a guest orders the dish before seeing its allergens.
- **Should "Change request" keep a dish that's paused?** Dee waits for kefta, or else sea bream, and the host stops offering kefta. If she changes only her portions, kefta drops out of her request.
- **Should a note go when a stay passes to another party in two edits?** Changing the name and then the address lets the new guest read the first one's note, as README.md warns.
- **Should a guest's row of nights open at tonight?** On a phone, on the fifth night of a stay, tonight's tab is off the screen.
