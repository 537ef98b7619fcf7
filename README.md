# Everyone Counts Field Day

A school field day scoreboard on which a house wins by spreading its talent. Only each child's best three results count, and a house earns a bonus for every different child who finishes something.

- **Families** follow the live house totals with no account, on a phone or at /big-screen.
- **Teachers** draw the heats or delete a whole draw, tap in each finishing order from its line-up, and see who hasn't had a turn yet and what they're in next.
- **The head judge** confirms each result, and is the only one who can change it afterward.

NOTES.md has the rules that must always hold, and the finer ones that this page leaves out.

## Starting it

    ADMIN_EMAIL=you@example.com ADMIN_PASSWORD=… stet run --watch

Open http://127.0.0.1:8081 and sign in with those details, as the head judge. Add the houses under Set up, paste in the children, add the events or draw their heats, and invite the teachers. `stet run` prints each invitation's mail. It needs Node 22.15 or later, and the tests also need Chromium and Python.

src/ is the server, site/ is the page, and share/ has what both use. Start reading at src/rulebook.stet for the scoring, and at src/state.stet for the data and its rules.

## Scoring and its limits
- Places earn 10, 7, 5, 3 and 2 points, any later finish earns 1, and the bonus is 5. They're set in share/points.stet, and the claims and tests repeat them.
- Totals aren't scaled by house size, so a larger house can earn more bonuses. Set up shows each house's size, so that they can be evened out.
- A start without a finish isn't a turn. The child is left out of the order, earns nothing, and still needs a turn.
- There are no relays, since each place belongs to one child.
- An event's history says who did what and when, but keeps no old orders or renamings. Once an order is corrected, amended or cleared, the earlier one is gone.
- Each heat is scored by itself, and there are no finals. A draw can't be redrawn, and a heat can't be added to it, so staff delete the draw and make another. Once one of its heats has been confirmed, only the head judge can.

## Limits on entering orders
- **An unsent order is only on the device where it was tapped,** so nobody else is warned of it, and it goes if the browser's data is cleared. It outlasts a new field day, so discard any that are left from a rehearsal.
- **Tiles move if the line-up changes during a race,** so a tap may enter the wrong child. Check the list before submitting.

## Names
### Keeping children's names off the board
Families see the names of events and houses, and each event's location. So the app refuses any of those that has a child's name in it. That means the whole name, or the first name beside any other part of it, in either order. One word, or one run of initials, may come between a first name and what follows it. Accents, punctuation and a list's numbering are ignored. A child whose name is already in such a text is refused too, until the text is changed.

An event's name is also refused if it has a child's first name with "'s". If their name begins with initials, the name after those is taken for a first name too.

These checks have limits:
- **Leave children's names out of events, locations and houses,** as the event form advises. A full name is refused, but part of one usually isn't, and staff aren't asked "Is this a child?" With Zoë Hall on the roster, "Rerun for Zoë", "Zoë H.", "Z. Hall" and "ZoeHallRerun" all reach the public board, as do nicknames and misspellings. So does "Zoë's" in a location or a house's name, or in an event that was added before she was.
- **A run of initials counts as one name,** with or without its dots and spaces. So with "A.J. Smith" or "AJ Smith" on the roster, an event is refused if its name has "AJ Smith" or "AJ's". So is "Smith's cup", in case Smith is the name that they go by. "A. Smith" is only part of the name, and is accepted. So is "AJ Smith" for Amy Jane Smith, since initials aren't worked out from a name.
- **Put dots in initials if the roster is all in capitals.** Undotted ones are only told from a first name if they're two or three capitals among small letters. The whole name is refused either way, but "Zoë Hall" is accepted for "JR ZOË HALL", though not for "JR Zoë Hall" or "J.R. ZOË HALL".
- **An ordinary word can be taken for a short name,** and nobody can overrule that. "Mi Le" and "Daily Mile" keep each other out, as do "A.T. Hall" and "At the hall".
- **A new child can block edits to an event that has their first name with "'s".** George Bell can join a day that has "St George's cup", but then even its start time can't be changed until it's renamed.

### Telling names apart
Two names of children, classes or houses are the same if they differ only in capitals, spacing, invisible characters, the kind of apostrophe or dash, or a Greek or Cyrillic letter that looks like a Latin one. So "3 a" joins "3A". Turkish ı and İ both count as i. Accents and punctuation count, so "Zoe" isn't "Zoë", and "Ann A." isn't "Anna". The same name in another class is taken for another child. A search for a child, a class or an event takes a tab or a run of spaces for one space.

This has limits too:
- **Write the roster one way,** such as first name and then surname. Staff aren't asked about near matches, so "Zoë Hall" and "Hall, Zoë" are two children, who each earn a bonus. So are "Ada K" and "Ada K.", "Νίκος" and "ΝΙΚΟΣ", and one name in both "3A" and "Class 3A".
- **A last initial makes another child,** so "Daniel A" and "Daniela" each earn a bonus, even if one is a typing mistake. It has to be the name's last character, after a space, and a Latin, Greek, Cyrillic, Armenian, Georgian, Hebrew or Arabic letter. Other spacing is ignored, so "Daniel A Lee" and "Daniela Lee" can't share a class until one has a dot or another initial.
- **A class can't be respelled directly.** Editing a child's "year5" to "Year 5" changes nothing while they have a classmate. Move them all to a class with another name, and then to the right one.
- **There's no warning about names that an earlier release saved.** A public name or a repeated child that it let in stays until staff edit it.

## What's proved, and what's only tested

    stet prove --thorough && stet test --thorough --scripts

The proofs are about the server, and have three gaps in common:
- **They start from what's saved.** It's only tested that the server saves the order or the child that staff entered, and that Confirm applies to the order that the head judge was shown.
- **They tell children apart by id.** It's only tested that staff see the right name, class and house beside each child.
- **They don't rule out a crash,** and they trust Stet's store to keep what it's given.

| Proved | Only tested |
|-|-|
| Only a head judge can confirm an event, or change or delete a confirmed one or its line-up. Only a head judge can rename or remove a child, or change their house or class. Only staff change events, line-ups or the roster. | That only a head judge gives roles, that people can do what they're meant to, what a refusal tells them, and what an event's history records. |
| Once an event's history has a confirmation in it, nobody but a head judge deletes the event, or removes or alters a step of that history. | That confirming adds that step, that reopening keeps it, and that a new field day wipes it. |
| Each finisher gets the place that the order gives them, and two share one only if they tied. | The page's edits to an order, such as dragging a child out of a tie. |
| A child earns their best three results from the confirmed events, and one bonus if they have any. A fourth counts only by displacing a lower one, and another event never lowers what they've earned. | Which of two equal results is marked as counting, and everything on a child's own page, including its totals. |
| The board that families are sent has each house once, best first. Its total, bonus, place and head counts are what the saved events and roster give. | Which events are listed as results, as with the head judge or as still to come, and in what order. |
| An order's medals go to the houses of the children in its top three places, and to no others. | That each result on the board gets its own event's medals. |
| Teachers are sent every child once, with their turns and points. Those marked as waiting are exactly the ones who are in no finishing order and aren't away. | Sorting that list, grouping it by class, each child's next event, and which events they're offered. |
| When a new field day starts, every child on the roster needs a turn, since nobody is away or in a finishing order. A roster that's kept has the same children, classes, houses and line-ups, and every heat stays in its draw. | When starting over is offered, what the head judge is asked, and refusing it if things have changed since. |
| An event's sheet has each finisher in order, with their place and points. What the head judge is told of a result, such as "+5 bonus" or "Replaces a 7", is exactly what that child would gain if the event were confirmed next. | Whether a result is said to count once the event is confirmed. |
| A draw has two steps. Picking takes each child in the chosen classes who isn't away, once, and nobody else. Dealing puts each child in one heat, uses the fewest heats that fit, overfills none, and is even in sizes and houses to within one. | That the children who were picked are the ones dealt, and that the heats which were dealt are the ones saved. That draws are random, the heats' names and order, and the numbers that are shown beforehand. |
| No change puts a child in the orders of two heats of one draw, or in the line-ups of two. | That a draw's heats are saved as one draw, that a renamed one stays in it, and refusing to move a child who has finished. |
| Adding a child to a line-up, or taking one out, changes nothing but line-ups. A draw alters no earlier event, and adds no finishing order. So neither changes a child's points or turns. | That adding and removing a child change the line-up that was asked for. |
| Deleting a draw removes all of its heats and their line-ups, or changes nothing. It changes no other event or line-up, and nobody on the roster. Nothing is deleted if the request is out of date, because a heat has gone or has different details, a different order or a longer history. | Who is offered it, that it goes ahead when it should, that it needs two or more heats, and that the request matches the draw that staff chose and were asked about. |
| No change gives a class two children whose names the app takes to be the same. | Deciding whether two names look the same, and what's a last initial. |
| An event's name, a location or a house's name is refused if the app finds a child's name in it. A child is refused if it finds their name in one that's already saved. | Finding a name in a text, which can miss even a full name, finding initials however they're punctuated, and refusing "Zoë's rerun". |
| The public board takes nothing from the roster's names or the line-ups, though it does show what staff type for events and houses. Anyone can get it. Only one function can read a name from the roster, and it needs a signed-in member of staff. | That no other route tells a visitor about a child or a line-up. |
| No change leaves a finisher or a lined-up child off the roster, a line-up without its event, or a child without a house. | |

The proofs about points compare the code with src/rulebook.stet, which states the rules by themselves. The tests compare it with a separate model on drawn days, and run a school of 1,200 through the built server, where a draw of 400 heats is made, run and deleted.

**Checked as it runs:** each order is checked for a repeated child as it arrives, and that check is proved right. Each save is also checked against the rules about who may change what, finishing two heats, and leaving anyone off the roster or without a house.

**Where the rules about names stop:** "Visitors never see a child's name" isn't proved for text that staff type. The proofs use the app's own way of finding and comparing names, so they allow whatever that misses, as under "Names". They don't cover a name that an earlier release saved, or a child who isn't on the roster.

Nothing about the page is proved. So it's only tested that two people's orders are never mixed, that the second is asked which to keep, and that a teacher is told of an order that wasn't saved. Those tests draw sequences of taps, reloads and other people's saves, and try each way of changing an order while it waits, or leaving it. The page's other tests read back the figures and lists, and try stale screens, two people at once, a lost reply, a lost signal and a session that ends. They also measure that eight tiles fit on a phone of 360 by 640, with names of 30 characters.

## Stet's parts
The page uses the starter's look, data_table, sortable, dialog, menus, toasts, combobox and its MultiSelect, relative_time, avatar and icons. It leaves out combobox at the finish line, where it's quicker to tap tiles that stay still than to pick from a list that closes. It leaves out tabs, so that events that need the head judge are never hidden, and tooltips, since most people will be on phones. Orders are kept by drafts.Autosave, but the warning about one is the page's own, since drafts.UnsavedDrafts doesn't name the event, and leaves out an order that was changed after its save failed.

## Putting it online
Stet's pages are experimental. Data from before there were draws opens as it is, but the earlier release can't open it afterward, so back it up before you upgrade.

For a hosting service, run `stet release --verify --target x86_64-linux-gnu` and then `stet deploy docker`, which adds a Dockerfile and out/backup. Ship everything in out/, and give it these settings. `stet doc DEPLOY BACKUPS` has the rest.
- HOST=0.0.0.0 serves other machines, and PORT is 8080 by default. HOSTS lists the names that people call it by, separated by commas, such as notes.example.com or a router's nas.lan or nas.fritz.box. The server refuses any other, apart from an address or a local name such as localhost.
- STET_BEHIND_PROXY=https says that a proxy in front of it handles TLS. With no proxy, as on a local network, set it to `none`. Passwords and cookies then travel unencrypted.
- DATA is the folder that it saves in, which has to be on a disk that lasts. After the first start, set DATA_THERE=1, so that it won't start empty if that disk is missing. Back it up with `out/backup --from FOLDER --to NEW_FOLDER`, and never with cp.
- ADMIN_EMAIL and ADMIN_PASSWORD add a head judge. Use an address that's yours, since its mail can reset the password. If no head judge can sign in, a new address adds another. Head judges can demote or disable each other.
- SMTP is the mail relay's HOST:PORT, and SMTP_LOGIN is user:password@HOST if it needs a login. MAIL_FROM is the sender's address, and SITE_URL is where a mail's links lead.
