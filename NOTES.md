# Notes

## Rules that must always hold
Who may see and do what:
1. **A visitor** needs no account, and changes nothing. They see house totals, the program, and which houses took the top places. They never see a line-up or a child's name, however its initials are punctuated.
2. **A teacher** also sees the children, their results and who hasn't had a turn. They add children and events, draw heats, mark a child as away, and change an event's details, line-up or order until it's confirmed.
3. **Only the head judge** confirms an event, or changes a confirmed one. That includes correcting, reopening or deleting it, and changing its line-up. Only they set up the houses, edit or remove a child, invite staff, and start a new field day.
4. Nothing that a teacher does removes or rewrites the history of an event that has been confirmed on this field day. So they can't delete it, alone or with its draw, even once it has been reopened.

Points:

5. Only confirmed events earn points. Line-ups change nobody's points or turns.
6. Only a child's best three results count, and a fourth counts only by displacing a lower one.
7. Each child earns the participation bonus just once, by finishing something.
8. Taking another turn never lowers what a child has earned for their house.

The roster:

9. Every finisher is on the roster, as is everyone who is lined up, and every child is in a house that exists.
10. A class can't have the same name twice, since that child could earn two bonuses.
11. When a new field day starts, every child on the roster needs a turn.

Orders and heats:

12. Nobody finishes the same event twice, or two heats of one draw, and nobody is lined up in two of its heats.
13. A saved order is one that somebody entered, whole. It never replaces one that was saved after they began, unless they chose that.
14. Whatever a teacher submits is either saved, or they're told that it wasn't.
15. A new draw has each chosen child who isn't away exactly once, overfills no heat, and is even in sizes and houses to within one.
16. Deleting a draw removes all of its heats or none of them. It changes no other event or line-up, and nobody on the roster.

## Other rules that you'd notice
README.md gives the points, the limits, and all the other rules about names.

### Staff
- Nobody can create their own account. The head judge invites each teacher, and can make a deputy, who then has all the same powers.
- An account that ADMIN_EMAIL added is called "Head judge", in an event's history too, even once it has been made a teacher.

### Scores and the board
- Children who tie share a place and each get its points. The next place is skipped, as in 1st, 2nd, 2nd, 4th. Houses that tie share a place too.
- Of two equal results, the one that was confirmed first counts. A correction doesn't change that order, but reopening does. The total is the same either way.
- The board lists an event that has an order but isn't confirmed under "With the head judge", and one that has no order under "Still to come".

### Houses and children
- No two houses share a name or a color, so there are at most eight.
- A child who changes house takes their points with them. One who is removed leaves every line-up, but one who is in a finishing order can't be removed.
- A child has had a turn as soon as they're in a finishing order, even one that isn't confirmed yet.
- Marking a child as away changes no points. They stay lined up, shown as away, and can still be entered in an order. They then count as having had a turn, but stay on the away list until they're marked here. Until they've scored, the board leaves them out of their house's head count.

### Entering an order
- The screen starts with just the line-up's tiles, if there are any, whichever class was last chosen. A search from there covers the whole roster. An order never changes a line-up.
- Taps build on the order that was there when the screen opened. If someone has saved a different one since, submitting an order or a correction asks which to keep, and it takes another press to save the answer.
- An order can be changed while it's waiting to be saved. What was submitted is then saved, and the screen stays, keeps the changes, and says that they need another press.
- Events and the event both warn of an order or a correction that's on this device and isn't saved, even one that was never submitted, and lead back to it. Only the person who tapped it is told, until they save or discard it. If its event is deleted, the order stays on the screen to be copied, and Events still warns of it.
- An order or a correction is refused if one of its children is in the order of another heat of that draw, confirmed or not. The refusal names the child and the heat.
- A teacher can clear an order that isn't confirmed, including a reopened one.
- A correction to a confirmed event needs a reason, and takes effect at once. Reopening an event takes its points off the board until it's confirmed again. Staff see both in its history.

### Draws and line-ups
- A draw takes one or more classes and 3 to 12 lanes, and deals the children at random into the fewest heats that fit. Staff see the numbers of children and heats first, and the draw takes the roster as it is when it's saved.
- Heats are named "Sack race, heat 1" and so on, and a lone heat keeps the plain name. Fewer than two children, or a name that any heat couldn't have, refuses the whole draw.
- A renamed heat stays in its draw, and two draws with the same name have nothing to do with each other.
- Any event can have a line-up, of any children and any size. It's listed by name, and changing it isn't a step in the history.
- Adding a child to a heat moves them out of their other line-up in that draw. It's refused if they've finished another of its heats, or if a teacher would be changing a confirmed one.
- Turns shows each waiting child's next event, which is the first in the program that has them lined up and has no order. Those with "No event to come" are first in their class, and can be lined up there in an event that has no order. That list leaves out the heats that would be refused. So if a child missed a confirmed heat, only the head judge is offered the rest of its draw.

### Deleting, and starting over
- A teacher can delete a single event or heat only while it has no finishing order, but can delete a whole draw with its orders. They aren't offered a deletion that this or rule 4 forbids. If they try it, they're told that only the head judge can, and for a draw, which heat was confirmed.
- "Delete the whole draw" is in each heat's menu while its draw has two or more heats. Staff are first told how many heats will go, and how many have a finishing order. The heats go with their line-ups, orders and histories, and the page returns to Events.
- Deleting a draw is refused if any of its heats has changed or gone since the question was asked. A change from before the question doesn't count, and nor does one to a line-up alone.
- Starting a new field day deletes every result, history and away mark, and the roster too if that's chosen. It keeps the draws, and every line-up if it keeps the roster. "Clear the results" is offered whenever there's a finishing order, a history or an away mark to clear.
- Before starting over, the head judge is told how many children are marked away, if any are, counting those who have had a turn. If that number has changed since, starting over is refused, as it is for a new result or child.
