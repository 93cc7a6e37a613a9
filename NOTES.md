# Notes

## Open questions
- **Does every pot hold the same number of portions?** The brief could mean that. Here the host gives the number for each dish, since a pot of couscous feeds more than a pot of lamb.
- **May the host add a late arrival after noon?** Here nobody may, so the cook's figures are final.
- **May one party claim every pot?** Here it may, if its people want different dishes, since the first to choose decide.
- **May the host change a guest's order?** Here they may, one order at a time, for guests who order at the desk. The guest sees the change, but isn't sent a message.

## Rules that always hold
Pots
- A night never has more pots on than the cook has, even if two guests claim the last one together.
- A pot never has more portions ordered than it holds.
- A pot is freed when the last party leaves it, and not before.
- A pot's dish never changes while anyone is in it. Starting a pot gives a guest no say over it.

Orders
- Nobody but me and the host can change my order.
- I can order only for the nights of my stay, and at most one portion a night for each person in my party.
- At noon in Morocco that night's orders are final, for the host too.

Who may see and do what
- **A guest** sees their own stays, and for each night the dishes that are on and how full each pot is. They order for their party, and leave a note for the cook. They never see another party's name, room or note.
- **The cook** sees each night's portions, and each party's name, room and note. The cook changes none of it.
- **The host** sees everything, and is the only one who changes the menu, the number of pots, the stays and people's accounts.
- **A visitor** sees only the sign-in form. Nobody can make their own account.

## Other rules
