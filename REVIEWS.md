# Reviews

The five bugs below have been fixed. The owner said no to all nine questions, and README.md gives each as a limit.

## 2027-01-08, at 40532cf

I read the server and the page, and tried them in scenes and through the built server in Chromium:
- Two people entering or correcting one event, with reloads, double presses, a lost signal and lost replies.
- Repeated draws, odd class names and lanes, and leaving the screen while "Delete the whole draw" was loading or asking.
- Signing out with names on the screen, demoting someone in mid-correction, and restarting after the first head judge was demoted or disabled.
- About 70 pairs of a child's name and a public text.
- 1,400 children and 1,151 events, with 900 confirmed by eight callers at once, and then a killed server. The totals survived, the big screen caught up, and the slowest call that I timed, a draw of 400 heats, took 1 s.

### Bugs

**1. A second teacher's taps are mixed into the first teacher's order, and nobody is asked.**
- **Input:** Ada and Ben are in Red, and Esme and Finn in Blue. Two teachers open "Enter the order" for their heat, which has no order. The first taps Ada, Esme, and submits. Two seconds later the second, who hasn't tapped yet, taps Ada, Esme, Ben, and submits.
- **Right answer:** the second teacher is asked which order to keep. NOTES.md says, "If two people enter the same event, the second is asked which order to keep. The two are never merged." Keeping theirs gives Red 25 and Blue 12.
- **What it did:** it saved Ben alone, in 1st place, with no question. Once that's confirmed, Red has 15 and Blue 0. If the second teacher taps Ben, Finn instead, it saves Ada, Esme, Ben, Finn. Neither teacher entered either order, and the history doesn't keep the first one.
- The first order does appear on the second teacher's tiles and list, but with no alert, and they may be watching the finish line. They're only asked if they tapped someone before it arrived.
- Corrections do the same. Two head judges open Correct to add Ben. After the first saves, the second's tap on Ben takes him out again, and that's saved with no question.

**2. A child's full name reaches the public board if the roster has dots in their initials and the text doesn't.**
- **Input:** add the child "A.J. Smith", and then the event "AJ Smith rerun".
- **Right answer:** the event is refused, as "A.J. Smith rerun" is. Visitors never see children's names (SPEC.md), and NOTES.md says that the whole name is refused and that punctuation is ignored.
- **What it did:** it saved the event, and a visitor saw "AJ Smith rerun" under "Still to come". It also accepted the location "With AJ Smith", the house "Team AJ Smith", the event "A.J.'s rerun", and the child when the event came first.

### For the owner to decide
README.md already names the first three. I saw each of these happen.
- **Part of a name can be published.** With Zoë Hall on the roster, "Rerun for Zoë", "Zoë H." and "ZoeHallRerun" are all accepted as events, with no warning. Should staff be asked first?
- **A child who is listed in two ways earns two bonuses.** With "Ada King" and "King, Ada" in 3A, a win under each gives Red 30 and not 25. A numbered list does it too, since "1. Ada King" is another child. Should near matches be queried?
- **A teacher can erase an order that was once confirmed.** After the head judge reopens an event, a teacher can clear it, and nothing records what it was. Should the history keep old orders?
- **An unsent order outlasts a new field day.** A teacher taps Ben, Gus in a rehearsal, and leaves without Cancel. After "Clear the results", that event opens on their device with both still in it, and the note "You typed this earlier, and it hasn't been saved." Tapping the real winner and submitting saves her as 3rd. Should a new field day discard these?
- **An ordinary word can be taken for a short name.** While "Daily Mile" is on the program, the child "Mi Le" is refused, and the advice to add a surname or drop a middle name is no help. Once she's on the roster, "Mile run" is refused. Should the head judge be able to overrule this?

## 2027-01-08, second review, at 741987f

The code hasn't changed since the review above, so its two bugs are still open. I looked elsewhere, in scenes and through the built server in Chromium:
- What happens while a save is waiting for a signal: more taps, Back, a closed tab and more line-up changes. Also taps before the page's script has loaded.
- Eight pairs of clashing orders, with ties, each live, after a reload and offline. The second person was always asked, as long as they had tapped first.
- Upgrading data from the first release (bda9924) and from the last one before draws (b14e995). The totals survived, and drawing and starting over worked.
- Invitations that were repeated, withdrawn or disabled, and disabling a teacher who had Turns open.
- Data files cut short, two servers on one folder, forged ids and markup in an event's name.
- A fun run of 1,190 on the order screen, where the slowest tap took 0.25 s.

I didn't try out/backup, since this toolchain lacks the extra tool that `stet deploy docker` needs.

### Bugs

**1. A finisher who is tapped while Submit is waiting is left out of the result, with no warning.**
- **Input:** Ada and Ben are in Red, and Esme in Blue. With no signal, or with replies that take 3 seconds, a teacher taps Ada, Esme, and presses "Submit result". While that waits they tap Ben, who is then listed as 3rd, and press "Submit result" again. The signal comes back.
- **Right answer:** the order on the screen is saved, which gives Red 25 and Blue 12 once it's confirmed. Or else Ben's tap is refused, or the teacher is told that he wasn't saved.
- **What it did:** it saved Ada, Esme, and returned to the event as it does after any save, with no message. Once that's confirmed, Red has 15 and Blue 12, and the teacher can't put it right. "Save correction" does the same.
- The event's screen does list just the two. Ben is still in a draft on the device, but that only shows if the teacher opens Amend.

**2. A submitted order that never arrived isn't reported if its tab was closed.**
- **Input:** with no signal, a teacher taps Ada, Esme, presses "Submit result", and closes the tab 2.5 seconds later. Once the signal is back, they open Events, and then that event.
- **Right answer:** they're told that the order wasn't saved, since a race can't be run again. After the same steps with "Mark away", the browser asks before closing, and the next page says "Your last change wasn't saved before you left."
- **What it did:** the tab closed with no question, and neither screen had a message. The event was under "Still to run", with "No finishers have been entered yet."
- The order can be recovered, but only if that teacher happens to open "Enter the order" on that device, which then says "This wasn't saved." If they stay for 7 seconds, they're asked to keep the page open, but after closing it they're still told nothing.

**3. Searching for a child by the name that's shown can find nobody.**
- **Input:** paste a class list from a spreadsheet's two columns, so that there's a tab between "Mia" and "Park". Her tile says "Mia Park". On the order screen, type "Mia Park" or "Mia P" in "Find a child". A name that was pasted with two spaces does the same.
- **Right answer:** she's found, as she is by the search on Children. NOTES.md says that names are the same if they differ only in spacing.
- **What it did:** it said "Nobody matches. Try another class, or add them to the roster." A line-up's "Add a child" doesn't find her either. "Mia" alone works.

### For the owner to decide
README.md already names the first. I saw each of these happen.
- **Names that the first release let in stay after an upgrade.** With Ada King on the roster, visitors still saw "Ada King rerun". "Işık Kaya" and "IŞIK KAYA" stayed in one class, and each earned a bonus. Should the head judge be shown these?
- **Tiles move when someone changes the line-up during a race.** With Ada, Ben, Esme and Finn lined up, a colleague adds Cleo. A second later, a tap where Esme's tile was enters Cleo. A tap after 0.3 seconds is stopped, with a notice. Should the tiles stay still once the first child has been tapped?
- **A class's capitals and spacing can't be put right directly.** With two children in "year5", editing either one's class to "Year 5" closes the form with no message, and leaves "year5". Should the head judge be able to rename a class?
- **A child who joins can block edits to an event.** "St George's cup" is on the program, and then George Bell is added. Changing just its start time is now refused, even for the head judge, until it's renamed. Should an unchanged name be let through?
