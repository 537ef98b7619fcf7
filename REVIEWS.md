# Reviews

## 2027-01-08, at 40532cf

I read the server and the page, and tried them in scenes and through the built server in Chromium:
- Two people entering or correcting one event, with reloads, double presses, a lost signal and lost replies.
- Repeated draws, odd class names and lanes, and leaving the screen while "Delete the whole draw" was loading or asking.
- Signing out with names on the screen, demoting someone in mid-correction, and restarting after the first head judge was demoted or disabled.
- About 70 pairs of a child's name and a public text.
- 1,400 children and 1,151 events, with 900 confirmed by eight callers at once, and then a killed server. The totals survived, the big screen caught up, and the slowest call that I timed, a draw of 400 heats, took 1 s.

### Bugs

**1. A second teacher's taps are mixed into the first teacher's order, and nobody is asked.**
- **Input:** Ada and Ben are in Red, and Esme and Finn in Blue. Two teachers open "Enter the order" for their heat, which has no order. The first taps Ada, Esme, and submits. Two seconds later the second, who hasn't tapped yet, taps Ada, Esme, Ben, and submits.
- **Right answer:** the second teacher is asked which order to keep. NOTES.md says, "If two people enter the same event, the second is asked which order to keep. The two are never merged." Keeping theirs gives Red 25 and Blue 12.
- **What it did:** it saved Ben alone, in 1st place, with no question. Once that's confirmed, Red has 15 and Blue 0. If the second teacher taps Ben, Finn instead, it saves Ada, Esme, Ben, Finn. Neither teacher entered either order, and the history doesn't keep the first one.
- The first order does appear on the second teacher's tiles and list, but with no alert, and they may be watching the finish line. They're only asked if they tapped someone before it arrived.
- Corrections do the same. Two head judges open Correct to add Ben. After the first saves, the second's tap on Ben takes him out again, and that's saved with no question.

**2. A child's full name reaches the public board if the roster has dots in their initials and the text doesn't.**
- **Input:** add the child "A.J. Smith", and then the event "AJ Smith rerun".
- **Right answer:** the event is refused, as "A.J. Smith rerun" is. Visitors never see children's names (SPEC.md), and NOTES.md says that the whole name is refused and that punctuation is ignored.
- **What it did:** it saved the event, and a visitor saw "AJ Smith rerun" under "Still to come". It also accepted the location "With AJ Smith", the house "Team AJ Smith", the event "A.J.'s rerun", and the child when the event came first.

### For the owner to decide
README.md already names the first three. I saw each of these happen.
- **Part of a name can be published.** With Zoë Hall on the roster, "Rerun for Zoë", "Zoë H." and "ZoeHallRerun" are all accepted as events, with no warning. Should staff be asked first?
- **A child who is listed in two ways earns two bonuses.** With "Ada King" and "King, Ada" in 3A, a win under each gives Red 30 and not 25. A numbered list does it too, since "1. Ada King" is another child. Should near matches be queried?
- **A teacher can erase an order that was once confirmed.** After the head judge reopens an event, a teacher can clear it, and nothing records what it was. Should the history keep old orders?
- **An unsent order outlasts a new field day.** A teacher taps Ben, Gus in a rehearsal, and leaves without Cancel. After "Clear the results", that event opens on their device with both still in it, and the note "You typed this earlier, and it hasn't been saved." Tapping the real winner and submitting saves her as 3rd. Should a new field day discard these?
- **An ordinary word can be taken for a short name.** While "Daily Mile" is on the program, the child "Mi Le" is refused, and the advice to add a surname or drop a middle name is no help. Once she's on the roster, "Mile run" is refused. Should the head judge be able to overrule this?
