# Notes

## Open questions for the owner
- **Should "Smith's cup" be allowed with "AJ Smith" on the roster?** It's refused, with or without the dots, since the app can't tell that name from "KS Priya", where "Priya's rerun" would give a child away.

## Rules that must always hold
Who may see and do what:
- **A visitor** needs no account. They see house totals, the program, and which houses took the top places. They change nothing.
- **A teacher** also sees the children, their results and who hasn't had a turn. They add children and events, draw heats, delete a draw if none of its heats has been confirmed on this field day, mark a child as away, and change an event's line-up or order until it's confirmed.
- **The head judge** also confirms, corrects and reopens events, sets up the houses, edits and removes children, invites staff, and starts a new field day.

The rules:
1. Visitors never see a child's name.
2. Only the head judge can confirm an event, and only confirmed events earn points.
3. Only the head judge can change a confirmed event. That includes deleting it, changing its line-up, and renaming one of its children or moving them to another house.
4. Only a child's best three results count.
5. A child's fourth result counts only by displacing a lower one.
6. Each child earns the participation bonus just once, by finishing something.
7. Taking another turn never lowers what a child has earned for their house.
8. Nobody finishes the same event twice.
9. Every finisher is on the roster, as is everyone who is lined up, and every child is in a house that exists.
10. A class can't have the same name twice, since that child could earn two bonuses.
11. When a new field day starts, every child on the roster needs a turn.
12. Nothing that a teacher does removes or rewrites the history of an event that has been confirmed on this field day.
13. Nobody finishes two heats of one draw, and nobody is lined up in two.
14. A new draw has each chosen child who isn't away exactly once, overfills no heat, and is even in sizes and houses to within one.
15. Line-ups change nobody's points or turns, and visitors never see them.
16. Deleting a draw removes all of its heats or none of them. It changes no other event or line-up, and nobody on the roster.
17. A saved order is one that somebody entered, whole. It never replaces one that was saved after they began, unless they chose that.
18. Whatever a teacher submits is either saved, or they're told that it wasn't.
19. How initials are punctuated never lets a child's name onto the public board.

## Other rules that you'd notice
- Children who tie share a place and each get its points. The next place is skipped, as in 1st, 2nd, 2nd, 4th. Houses that tie share a place too.
- A child has had a turn as soon as they're in a finishing order, even one that isn't confirmed yet.
- Nobody can create their own account. The head judge invites each teacher.
- A head judge can make a deputy, who then has all the same powers.
- An account that ADMIN_EMAIL added is called "Head judge", in an event's history too, even once it has been made a teacher.
- Of two equal results, the one that was confirmed first counts. A correction doesn't change that order, but reopening does. The total is the same either way.
- A correction to a confirmed event needs a reason, and takes effect at once. Reopening an event takes its points off the board until it's confirmed again. Staff see both in its history.
- A teacher can delete a single event only if it has no finishing order, and hasn't been confirmed on this field day. Otherwise they aren't offered Delete, and if they try, they're told that only the head judge can. They can clear an order that isn't confirmed, including a reopened one.
- Taps build on the order that was there when the screen opened. If someone has saved a different one since, submitting asks which to keep, and it takes another press to save the answer. Corrections work in the same way. If the event is deleted meanwhile, an unsent order stays on the screen to be copied.
- An order can be changed while it's waiting to be saved. What was submitted is then saved, and the screen stays, keeps the changes, and says that they need another press.
- Events and the event both warn of an order or a correction that's on this device and isn't saved, even one that was never submitted, and lead back to it. Only the person who tapped it is told, until they save or discard it. If its event has been deleted, Events still warns.
- Two names of children, classes or houses are the same if they differ only in capitals, spacing, invisible characters, the kind of apostrophe or dash, or a Greek or Cyrillic letter that looks like a Latin one. So "3 a" joins "3A". Turkish ı and İ both count as i. Accents and punctuation count, so "Zoe" isn't "Zoë", and "Ann A." isn't "Anna". A lone letter of an alphabet at the end of a child's name, after a space, is an initial, so "Daniel A" isn't "Daniela".
- The name of an event or a house, or a location, is refused if it has a child's name in it. That means the whole name, or the first name beside any other part of it, in either order. A run of initials counts as one name, with or without its dots and spaces. One word, or one such run, may come between a first name and what follows it. Accents, punctuation and a list's numbering are ignored. A child whose name is already in such a text is refused too, until the text is changed.
- An event's name is also refused if it has a child's first name with "'s", even in "St George's cup". That never keeps a child off the roster. If their name begins with initials, the name after those is taken for a first name too.
- The same name in another class is taken for another child.
- A search for a child, a class or an event takes a tab or a run of spaces for one space.
- A child who changes house takes their points with them. One who is in a finishing order can't be removed.
- Marking a child as away changes no points, and they can still be entered in an order. They then count as having had a turn, but stay on the away list until they're marked here. Until they've scored, the board leaves them out of their house's head count.
- No two houses share a name or a color, so there are at most eight.
- Starting a new field day deletes every result, history and away mark, and the roster too if that's chosen. It keeps the draws, and every line-up if it keeps the roster. "Clear the results" is offered whenever there's a finishing order, a history or an away mark to clear.
- Before starting over, the head judge is told how many children are marked away, if any are, counting those who have had a turn. If that number has changed since, starting over is refused, as it is for a new result or child.
- The board lists an event that has an order but isn't confirmed under "With the head judge", and one that has no order under "Still to come".

Heats and line-ups:
- A draw takes one or more classes and 3 to 12 lanes, and makes the fewest heats that fit. Within rule 14 it's random. Staff see the numbers of children and heats first, and the draw takes the roster as it is when it's saved.
- Each heat is an ordinary event. They're named "Sack race, heat 1" and so on, and a lone heat keeps the plain name. Fewer than two children, or a name that any heat couldn't have, refuses the whole draw.
- A renamed heat stays in its draw, and deleting one leaves the others alone. Two draws with the same name have nothing to do with each other.
- "Delete the whole draw" is in each heat's menu while its draw has two or more heats. Staff are first told how many heats will go, and how many have a finishing order. The heats go with their line-ups, orders and histories, as if they'd never been drawn, and the page returns to Events.
- A teacher needn't clear a draw's orders first. But if any of its heats has been confirmed on this field day, they aren't offered "Delete the whole draw", and if they try, they're told which heat it is and that only the head judge can.
- Deleting a draw is refused if any of its heats has changed or gone since the question was asked. A change from before the question doesn't count, and nor does one to a line-up alone.
- Any event can have a line-up, of any children and any size. It's listed by name, and changing it isn't a step in the history.
- Adding a child to a heat moves them out of their other line-up in that draw. It's refused if they've finished another of its heats, or if a teacher would be changing a confirmed one.
- A child who is marked away stays lined up, and is shown as away. One who is removed from the roster leaves every line-up.
- Entering an order starts with just the line-up's tiles, if there are any, whichever class was last chosen. A search from there covers the whole roster. An order never changes a line-up.
- An order or a correction is refused if one of its children is in the order of another heat of that draw, confirmed or not. The refusal names the child and the heat.
- Turns shows each waiting child's next event, which is the first in the program that has them lined up and has no order. Those with "No event to come" are first in their class, and can be lined up there in an event that has no order. That list leaves out the heats that would be refused. So if a child missed a confirmed heat, only the head judge is offered the rest of its draw.
