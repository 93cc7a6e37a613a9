# Reviews

Two of the bugs below are still open: 7, and the part of 3 in which a classic comes back with its old pot size. The owner has settled all the questions as they stand, except that a dish's vegetarian mark is now fixed after noon too.

## 8 January 2027, at 00c30dd

The spec's two rules held: I couldn't overbook the pots, or change another party's dinner. I found seven bugs. The first three need a dish to be edited after noon and then removed.

### What I tried
- **On the built server:** 30 six-way races for two pots, each with just two winners. Eight guests at once making 4,000 random orders, requests and presses of "Eating out", with the sheet checked after each. A visitor and another guest on a party's routes and the staff's. A kill, a restart and a repeated call. 60 parties of 40 asking for 60 nights from 106 dishes, where no call that I timed took over 50 ms. The sheet printed to PDF by Chromium.
- **In scenes:** eating out before and after noon, with its question left open over noon and over midnight, and with lost, late and repeated calls. A mail relay that's down or stalls, and a server that's off for four days. Dishes that are renamed, removed and added again. Odd addresses, Arabic and markup in names, the years 0 and 9999, and browsers far from Morocco.
- No real mail relay was tried.

### Bugs, worst first
Unless a case says otherwise, it starts at 09:00 on 1 March with the classic menu and 2 pots. Ann has 6 lamb tonight and Bo has 6 chicken. Cy is a party of 2, and Dee of 3.

**1. Tonight's diners aren't told of a new allergen, if the dish was renamed before it was removed and added again.**
- Input: at 13:00 the host renames "Lamb with prunes" to "Lamb tagine", and removes it. They add "Lamb tagine" again, described as "Now with walnuts".
- Right: Ann is mailed, and tonight's pot warns "The menu now says: Now with walnuts". NOTES.md says that adding a dish again while it's in a pot tonight brings it back, and counts as editing it. Without the renaming, both happen.
- Seen: no mail, nobody listed on Menu, and no warning on the sheet.

**2. After the same steps, the line passes over the party at its front.**
- Input: at 13:00 the host renames the lamb to "Lamb tagine". For 2 March, Ann starts 4 sea bream and Bo 6 chicken, and Cy waits for 2 of "Lamb tagine". The host removes that dish and adds it again, just as it was. Dee waits for 3 of it. Ann says that she's eating out on 2 March.
- Right: Cy gets 2, and then Dee 3. NOTES.md says that a dish that's added again, under the name that they read, is the one that they're waiting for, and that nobody behind me gets a place that could have been mine.
- Seen: only Dee is seated. Cy is still first in line, and is told "This isn't on offer at the moment", above a pot of Lamb tagine with room for 3.

**3. "Start with the classics" marks a dish as vegetarian again after the host has said that it isn't.**
- Input: the only order is Ann's 2 Berber vegetables tonight. At 13:00 the host edits that dish to be not vegetarian, "Now in chicken stock.", and 4 to a pot. They remove every dish, and press "Start with the classics".
- Right: it comes back "as it was" (NOTES.md), so not vegetarian, and 4 to a pot.
- Seen: it's offered as "Vegetarian", "Now in chicken stock.", and 6 to a pot. Ann can order it that way for 2 March.

**4. A party is mailed that it has a dinner which it has already given up.**
- Input: Cy waits for 2 of lamb. The mail relay goes down. Ann goes down to 4, which seats Cy. Ten minutes later Cy says that they're eating out, and then the relay comes back.
- Right: no mail, or one that doesn't say that they have an order. The host's list of seats already leaves such a party out. A guest who believes the mail comes in to no dinner.
- Seen: "You now have 2 portions of Lamb with prunes. … This is an ordinary order". Cy has none.

**5. The host is told to tell a party of portions that it doesn't have.**
- Input: Fay, a party of 3 with no address, waits for 3 of lamb. Ann goes down to 3, which seats Fay. The host says that Fay is eating out, and later joins the lamb for her with 1 portion.
- Right: the seat that she gave up stays off the host's list.
- Seen: it goes, and then comes back as 3 portions of lamb. The sheet has 1. It also still says 3 if the host just lowers her order to 1.

**6. A long printout leaves out parties, and can lose the heading "Eating out".**
- Input: a night has one pot, with three parties of 2 in it. 26 more parties haven't chosen, and 2 are eating out. Print the sheet from Chromium on Letter paper.
- Right: all 26 under "Still to choose", and 2 under "Eating out". The sheet counts each person who is staying.
- Seen: 25 parties, and "1–25 of 26". The heading "Eating out" falls at the break after page 2, and is on neither page, so those 2 seem to be the rest of "Still to choose". The heading was there in each of 24 small sheets on A4.

**7. Arabic names put the numbers beside the wrong words.**
- Input: there are 3 pots. The party "عائلة العلوي", in room "12", orders 3 of "طاجين لحم", 1 of "كفتة" and 2 of "كسكس", in that order.
- Right: each number of portions is drawn beside its dish or its party.
- Seen: their banner draws "You're having 3 ×" directly before the kefta, of which they have 1. The cook's line is drawn as "3 × 12 ·" and then the name. What's saved is right.

### For the owner to decide
I tried each of these. They follow NOTES.md, or it doesn't rule them out, but each could hurt someone.
- **Should a dish that stops being vegetarian after noon warn tonight's diners?** The edit is accepted and nobody is told. Their page still says "Vegetarian".
- **Should removing a dish keep tonight's warning?** After noon the host adds walnuts to the lamb, and then removes it. "The menu now says" goes, and the sheet has only the old description.
- **Should the host hear of a mail that hasn't gone by dinner?** With the relay down since 09:00, at 20:00 Menu still says that a party is being mailed about the walnuts, and no seat is listed to tell. If the server is restarted with no mail settings, a description's mail that's waiting isn't tried or handed to the host.
- **Should a party hear of a description that it missed?** If the mail went to a mistyped address, correcting that sends only an invitation, and Menu still lists them as mailed. Nor is a party mailed if it was off tonight during the edit, and then gets the night back.
- **Should a waiting party be told that it has to confirm a dish?** It gets no mail, and is passed over until it opens its page.
- **Should eating out after noon take the portions off?** This is the open question in NOTES.md. Ann's 6 are still cooked, and she's marked in the pot but isn't in the "Eating out" table. A party of 3 that waited for 1 is in that table as 2.
- **Should Switch show a dish's description first?** It lists only names. With both pots on, a guest orders the dish before seeing its allergens.
- **Should "Change request" keep a dish that's paused?** Dee waits for kefta, or else sea bream, and the host stops offering kefta. If she changes only her portions, kefta drops out of her request.
- **Should a note go when a stay passes to another party in two edits?** Changing the name and then the address lets the new guest read the first one's note, as README.md warns.
- **Should a guest's row of nights open at tonight?** On a phone, on the fifth night of a stay, tonight's tab is off the screen.

## 8 January 2027, second review, at 0a3f08d

I looked where the first review didn't. I found three more bugs, and none of them changes an order or loses saved data. The code is the same as it was then, so the seven above are still open.

### What I tried
- **Accounts, in scenes:** invitations that expire, are sent twice or are refused. A stay with the address of an invited host. Two hosts demoting each other at once. Screens that are open as their user is demoted, disabled or loses the stay. A guest and the desk editing one note.
- **Mail, from the built server to a small SMTP relay of my own:** busy, full and unknown mailboxes among good ones, an address that isn't ASCII, and a description with a lone dot, a header and Arabic. No bad address held up another's mail. No relay with TLS or a login was tried.
- **In Chromium:** double clicks on Start, Done and both buttons for eating out, and double taps on Done. Five screens at 320 pixels, four other languages, bad addresses in the URL, Back after signing out, and printing, also in dark mode and with the server down.
- **Saved data:** upgrades from 72b086c and 7cda6cb kept the orders, notes and sessions, and those builds then refused the newer data. The server also refused a journal that was cut short, and a missing folder with DATA_THERE=1. With 2,190 stays and a line on each of 730 nights, the slowest call that I timed took 103 ms, and 729 seated parties got one mail each.
- **Putting it online:** `stet release --verify` passed, but couldn't verify. That and `stet deploy docker` need tools that this toolchain lacks, so I tried neither the Dockerfile nor out/backup.

### Bugs, worst first
The cases start as those above do, unless they say otherwise.

**8. The printout can put an allergy note on another page than its party.**
- Input: a night has three parties of 2 in the lamb, and three in the chicken. Each has a room, and a note of one line, such as "Note6: allergic to nuts". The host prints that night's sheet from Chromium on A4.
- Right: each note is beside its party's order, as NOTES.md says.
- Seen: page 1 ends with "2 × Party6 · Room 6", which seems to have no note. Page 2 has only that note, with no name or dish. In a longer pot, a page begins with one party's note, directly above the next party's name.

**9. A seat's mail gives the wrong number of portions to a party that already had some.**
- Input: Ann goes down to 4 lamb. Dee joins it with 2, and waits for 1 more of lamb. Ann goes down to 3, which seats Dee.
- Right: the mail says that Dee has 3 portions, or 1 more. That's what the sheet has.
- Seen: "You now have 1 portion of Lamb with prunes." A party of 3 could well think that two of them have lost their dinner.

**10. After a look at next week, the kitchen's screen no longer moves on to the next day.**
- Input: Cy has 2 kefta for 2 March. The host opens Kitchen in two tabs, and in one presses "Next week" and then "Previous week". Both now read the same, with "Tonight" selected. They're left on until 13:00 on 2 March.
- Right: both show 2 March, and "Prepare 2 portions in 1 pot."
- Seen: only the untouched tab does. The other says "Prepare 12 portions in 2 pots", which is last night's dinner. It does have the date 1 March, but nothing says that the night is over, and its row of nights ends there.

### For the owner to decide
I tried each of these too. NOTES.md allows them or doesn't rule them out.
- **Should adding a stay renew an expired invitation to be a host?** Omar is invited as a host, and never accepts. Twenty days later the host adds a stay with his address. He's mailed a new link, and signs in as a host, who can read every stay and disable the first host. The stay's form gives no hint of that.
- **Should disabling a host end the invitations that they sent?** One invites a second address as a host, and is then disabled. That link still makes a host.
- **Should a printout say that it's out of date?** At 13:00 the kitchen's screen goes offline, and Ann then saves "No sesame". The screen warns that it couldn't be brought up to date. The printout has neither that warning nor the note, and says "Final". Once dismissed, the warning wasn't back three hours later.
- **Should a guest with two rooms be shown which is which?** With the same name, size and dates, both links say "Your stay from March 1, 2027", and the two pages read the same. So a note can go on the wrong room's dinner.
- **Should a second stay end the first one's invitation?** Two rooms are booked a minute apart under a new address. The guest gets two mails with the same words, and the first link says that it "has been used or has expired". NOTES.md says that it lasts a week.
- **Should the host be shown that an invitation was refused or has expired?** People says just "Invited" in both cases. A guest who was booked 19 days ahead and hasn't chosen a password gets nothing from "Forgot your password?", and can't order until the host sends a new link.
- **Should a dish that's renamed to a removed one's name be the one that's waited for?** Cy waits for kefta. The host adds "New kefta", removes the old one, and renames the new one "Kefta with eggs". Dee then waits for it, and is seated when a pot is freed. Cy isn't, and the sheet still has Cy waiting for "Kefta with eggs", with nothing to confirm.
- **Should an edit be able to put a whole stay in the past?** Giving both of Ann's dates the year 2026 is saved. Her order goes, and she leaves the list of stays. A new stay with such dates is refused.
- **Should ordering or leaving say what it does to a request?** Cy waits for 2 of kefta and joins the lamb meanwhile, and loses the place in line unasked. Dee has 2 lamb and waits for 1 more, leaves that pot, and is at once back in it with 1.
