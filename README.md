# Everyone Counts Field Day

This is a web app that keeps score at a school field day. Children belong to houses, and earn points for them in races and throwing events. Only each child's best three results count, and a house earns a bonus for every different child who finishes something. So a house wins by spreading its talent.

- **Families** follow the live house totals with no account, on a phone or at /big-screen.
- **Teachers** draw the heats, tap in each finishing order, and see who hasn't had a turn yet and what they're in next.
- **The head judge** confirms each result, and is the only one who can change it afterward.

## Scoring your first race
You need Stet, and Node 22.15 or later. Start the app from this folder:

    ADMIN_EMAIL=judge@example.com ADMIN_PASSWORD=sack-race-rehearsal stet run --watch

1. Open http://127.0.0.1:8081, choose **Staff sign-in**, and sign in with that email and password. You're now the head judge.
2. Under **Set up**, choose **Add a house**, name it Red, and save it. Add another called Blue, and pick blue as its color.
3. Under **Children**, choose **Add children**. Type 3A as their class, choose Red as their house, put Ada King and Ben Shaw on separate lines, and choose **Add to the roster**. In the same way, add Esme Cole and Finn Wood to 3A, in Blue.
4. Under **Events**, choose **Add an event**, name it Dash, and save it.
5. Open Dash, and choose **Enter the order**. Tap Ada, Esme and Ben, in that order, and choose **Submit result**.
6. Choose **Confirm result**, and open the **Scoreboard**.

The board shows **Red with 25** and **Blue with 12**. Red has 10 for Ada's win, 5 for Ben's third place, and a bonus of 5 for each of them. Blue has 7 for Esme's second place, and her bonus. **Turns** shows that Finn still needs a turn.

For a real day, use **Draw heats** under Events to split whole classes into heats, and **Invite teachers** under Set up. `stet run` prints each invitation's mail instead of sending it. The password above is only for trying the app, so see "Putting it online" before anyone else uses it.

## What's proved, and what's only tested
A proof covers every input, and a test covers only the ones that it tries. This runs both, and the tests need Chromium and Python:

    stet prove --thorough && stet test --thorough --scripts

### The brief's own rules
- **Only a child's best three results count, and they earn the bonus just once.** It's proved that a child earns their best three results from the confirmed events, and one bonus if they have any. Which of two equal results is marked as counting is only tested, and so is everything on a child's own page.
- **A fourth result counts only by displacing a lower one.** That's proved, and so is that another event never lowers what a child has earned.
- **Only the head judge can change a confirmed event.** It's proved that nobody else can confirm an event, or change or delete a confirmed one or its line-up. Nor can anyone else rename or remove a child, or change their house or class. It's only tested that only a head judge gives roles, that people can do what they're meant to, and what a refusal tells them.
- **Visitors never see children's names.** It's proved that the public board takes nothing from the roster's names or the line-ups, and that only one function can read a name from the roster, which needs a signed-in member of staff. It's only tested that no other route tells a visitor about a child or a line-up. The rule isn't proved for the text that staff type for events and houses, which the board does show.
- **Families see the house totals.** It's proved that anyone can get the board, and that it has each house once, best first. Each total, bonus, place and head count is what the saved events and roster give. Which events are listed as results, as with the head judge or as still to come is only tested, and so is their order.
- **Teachers see who hasn't had a turn.** It's proved that they're sent every child once, with their turns and points. Those marked as waiting are exactly the ones who are in no finishing order and aren't away. Sorting that list, grouping it by class, and finding each child's next event and the events to offer them are only tested.

### What the proofs leave out
The proofs are all about the server, and have three gaps in common:
- **They start from what's saved.** It's only tested that the server saves the order or the child that staff entered, and that Confirm applies to the order that the head judge was shown.
- **They tell children apart by id.** It's only tested that staff see the right name, class and house beside each child.
- **They don't rule out a crash,** and they trust Stet's store to keep what it's given.

Nothing about the page is proved. So it's only tested that two people's orders are never mixed, that the second is asked which to keep, and that a teacher is told of an order that wasn't saved. Those tests draw sequences of taps, reloads and other people's saves, and try each way of changing an order while it waits, or leaving it. The page's other tests read back the figures and lists, and try stale screens, two people at once, a lost reply, a lost signal and a session that ends. They also measure that eight tiles fit on a phone of 360 by 640, with names of 30 characters.

### Results
- Each finisher is proved to get the place that the order gives them, and two share one only if they tied. The page's edits to an order, such as dragging a child out of a tie, are only tested.
- An order's medals are proved to go to the houses of the children in its top three places, and to no others. It's only tested that each result on the board gets its own event's medals.
- An event's sheet is proved to have each finisher in order, with their place and points. What the head judge is told of a result, such as "+5 bonus" or "Replaces a 7", is exactly what that child would gain if the event were confirmed next. Whether a result is said to count once the event is confirmed is only tested.
- Once an event's history has a confirmation in it, it's proved that nobody but a head judge deletes the event, or removes or alters a step of that history. What the history records is only tested, including that confirming adds that step, that reopening keeps it, and that a new field day wipes it.

### Heats and line-ups
- A draw has two steps, and each is proved. Picking takes each child in the chosen classes who isn't away, once, and nobody else. Dealing puts each child in one heat, uses the fewest heats that fit, overfills none, and is even in sizes and houses to within one. It's only tested that the children who were picked are the ones dealt, and that the heats which were dealt are the ones saved. The randomness, the heats' names and order, and the numbers that are shown beforehand are only tested too.
- It's proved that no change puts a child in the orders of two heats of one draw, or in the line-ups of two. It's only tested that a draw's heats are saved as one draw, that a renamed one stays in it, and that a child who has finished can't be moved.
- It's proved that adding a child to a line-up, or taking one out, changes nothing but line-ups, and that a draw alters no earlier event and adds no finishing order. So neither changes a child's points or turns. It's only tested that the line-up which changes is the one that was asked for.
- Deleting a draw is proved to remove all of its heats and their line-ups, or else to change nothing. It changes no other event or line-up, and nobody on the roster. Nothing is deleted if the request is out of date, because a heat has gone or has different details, a different order or a longer history. It's only tested who is offered it, that it goes ahead when it should, that it needs two or more heats, and that the request matches the draw that staff chose and were asked about.

### The roster and its names
- It's proved that only staff change events, line-ups or the roster. No change leaves a finisher or a lined-up child off the roster, a line-up without its event, or a child without a house.
- It's proved that every child on the roster needs a turn when a new field day starts, since nobody is away or in a finishing order. A roster that's kept has the same children, classes, houses and line-ups, and every heat stays in its draw. It's only tested when starting over is offered, what the head judge is asked, and that it's refused if things have changed since.
- It's proved that no change gives a class two children whose names the app takes to be the same. Deciding whether two names look the same, and what's a last initial, is only tested.
- It's proved that an event's name, a location or a house's name is refused if the app finds a child's name in it, and that a child is refused if it finds their name in one that's already saved. Finding a name in a text, finding initials however they're punctuated, and refusing "Zoë's rerun" are only tested, and the search can miss even a full name.

The last two proofs use the app's own way of finding and comparing names, so they allow whatever that misses, as under "Names" below. They don't cover a name that an earlier release saved, or a child who isn't on the roster.

### Other checks
The proofs about points compare the code with src/rulebook.stet, which states the rules by themselves. The tests compare it with a separate model on drawn days, and run a school of 1,200 through the built server, where a draw of 400 heats is made, run and deleted.

As the server runs, it checks each order for a repeated child, and that check is proved right. It also checks each save against the rules about who may change what, finishing two heats, and leaving anyone off the roster or without a house.

## Scoring and its limits
- Places earn 10, 7, 5, 3 and 2 points, any later finish earns 1, and the bonus is 5. They're set in share/points.stet, and the claims and tests repeat them.
- Totals aren't scaled by house size, so a larger house can earn more bonuses. Set up shows each house's size, so that they can be evened out.
- A start without a finish isn't a turn. The child is left out of the order, earns nothing, and still needs a turn.
- There are no relays, since each place belongs to one child.
- An event's history says who did what and when, but keeps no old orders or renamings. Once an order is corrected, amended or cleared, the earlier one is gone.
- Each heat is scored by itself, and there are no finals. A draw can't be redrawn, and a heat can't be added to it, so staff delete the draw and make another. Once one of its heats has been confirmed, only the head judge can.

## Limits on entering orders
- **An unsent order is only on the device where it was tapped,** so nobody else is warned of it, and it goes if the browser's data is cleared. It outlasts a new field day, so discard any that are left from a rehearsal.
- **Tiles move if the line-up changes during a race,** so a tap may enter the wrong child. Check the list before submitting.

## Names
### Keeping children's names off the board
Families see the names of events and houses, and each event's location. So the app refuses any of those that has a child's name in it. That means the whole name, or the first name beside any other part of it, in either order. One word, or one run of initials, may come between a first name and what follows it. Accents, punctuation and a list's numbering are ignored. A child whose name is already in such a text is refused too, until the text is changed.

An event's name is also refused if it has a child's first name with "'s". If their name begins with initials, the name after those is taken for a first name too.

These checks have limits:
- **Leave children's names out of events, locations and houses,** as the event form advises. A full name is refused, but part of one usually isn't, and staff aren't asked "Is this a child?" With Zoë Hall on the roster, "Rerun for Zoë", "Zoë H.", "Z. Hall" and "ZoeHallRerun" all reach the public board, as do nicknames and misspellings. So does "Zoë's" in a location or a house's name, or in an event that was added before she was.
- **A run of initials counts as one name,** with or without its dots and spaces. So with "A.J. Smith" or "AJ Smith" on the roster, an event is refused if its name has "AJ Smith" or "AJ's". So is "Smith's cup", in case Smith is the name that they go by. "A. Smith" is only part of the name, and is accepted. So is "AJ Smith" for Amy Jane Smith, since initials aren't worked out from a name.
- **Put dots in initials if the roster is all in capitals.** Undotted ones are only told from a first name if they're two or three capitals among small letters. The whole name is refused either way, but "Zoë Hall" is accepted for "JR ZOË HALL", though not for "JR Zoë Hall" or "J.R. ZOË HALL".
- **An ordinary word can be taken for a short name,** and nobody can overrule that. "Mi Le" and "Daily Mile" keep each other out, as do "A.T. Hall" and "At the hall".
- **A new child can block edits to an event that has their first name with "'s".** George Bell can join a day that has "St George's cup", but then even its start time can't be changed until it's renamed.

### Telling names apart
Two names of children, classes or houses are the same if they differ only in capitals, spacing, invisible characters, the kind of apostrophe or dash, or a Greek or Cyrillic letter that looks like a Latin one. So "3 a" joins "3A". Turkish ı and İ both count as i. Accents and punctuation count, so "Zoe" isn't "Zoë", and "Ann A." isn't "Anna". The same name in another class is taken for another child. A search for a child, a class or an event takes a tab or a run of spaces for one space.

This has limits too:
- **Write the roster one way,** such as first name and then surname. Staff aren't asked about near matches, so "Zoë Hall" and "Hall, Zoë" are two children, who each earn a bonus. So are "Ada K" and "Ada K.", "Νίκος" and "ΝΙΚΟΣ", and one name in both "3A" and "Class 3A".
- **A last initial makes another child,** so "Daniel A" and "Daniela" each earn a bonus, even if one is a typing mistake. It has to be the name's last character, after a space, and a Latin, Greek, Cyrillic, Armenian, Georgian, Hebrew or Arabic letter. Other spacing is ignored, so "Daniel A Lee" and "Daniela Lee" can't share a class until one has a dot or another initial.
- **A class can't be respelled directly.** Editing a child's "year5" to "Year 5" changes nothing while they have a classmate. Move them all to a class with another name, and then to the right one.
- **There's no warning about names that an earlier release saved.** A public name or a repeated child that it let in stays until staff edit it.

## Finding your way in the code
The server is in src/, the page is in site/, and share/ has what both use. Start reading at src/rulebook.stet for the scoring, and at src/state.stet for the saved data and the list of its rules. NOTES.md has the rules that must always hold, and the finer ones that this page leaves out. AGENTS.md says where new code and tests go.

The page uses the starter's look, data_table, sortable, dialog, menus, toasts, combobox and its MultiSelect, relative_time, avatar and icons. It leaves out combobox at the finish line, where it's quicker to tap tiles that stay still than to pick from a list that closes. It leaves out tabs, so that events that need the head judge are never hidden, and tooltips, since most people will be on phones. Orders are kept by drafts.Autosave, but the warning about one is the page's own, since drafts.UnsavedDrafts doesn't name the event, and leaves out an order that was changed after its save failed.

## Putting it online
Stet's pages are experimental. Data from before there were draws opens as it is, but the earlier release can't open it afterward, so back it up before you upgrade.

For a hosting service, run `stet release --verify --target x86_64-linux-gnu` and then `stet deploy docker`, which adds a Dockerfile and out/backup. Ship everything in out/, and give it these settings. `stet doc DEPLOY BACKUPS` has the rest.
- HOST=0.0.0.0 serves other machines, and PORT is 8080 by default. HOSTS lists the names that people call it by, separated by commas, such as notes.example.com or a router's nas.lan or nas.fritz.box. The server refuses any other, apart from an address or a local name such as localhost.
- STET_BEHIND_PROXY=https says that a proxy in front of it handles TLS. With no proxy, as on a local network, set it to `none`. Passwords and cookies then travel unencrypted.
- DATA is the folder that it saves in, which has to be on a disk that lasts. After the first start, set DATA_THERE=1, so that it won't start empty if that disk is missing. Back it up with `out/backup --from FOLDER --to NEW_FOLDER`, and never with cp.
- ADMIN_EMAIL and ADMIN_PASSWORD add a head judge. Use an address that's yours, since its mail can reset the password. If no head judge can sign in, a new address adds another. Head judges can demote or disable each other.
- SMTP is the mail relay's HOST:PORT, and SMTP_LOGIN is user:password@HOST if it needs a login. MAIL_FROM is the sender's address, and SITE_URL is where a mail's links lead.
