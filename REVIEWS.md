# Reviews

## 9 January 2027, at f8152f7 (second look)

**One bug was found,** and it needs an unlikely name. Six things below are for the owner to decide. The earlier review's seven are still open.

The cases were run on 9 January 2027. Unless one says otherwise, the first wave is Q2 2027, with a budget of 3 years and 8 waves of 5. Granite costs $12,000 a month and renews yearly from 15 January 2028. It holds Ledger ($1,000 a month, in Q2 2027) and Payroll ($2,000, in Q2 2028), and the total is $336,000.

### Bug: once a name is invisible, saving other forms untouched changes the plan

- **Input.** Add an application with hosting of 0, no server and no wave. For its name, paste just a left-to-right mark (U+200E), as a cell that looks blank may hold. Save it. Then open Granite, touch nothing, and press Save.
- **The right answer.** The name is refused, as a no-break or zero-width space is. Failing that, Granite still holds two applications and the total stays $336,000. Rule 4 says that a change alters just what it's about, and README.md says that an untouched Save leaves the plan as it is.
- **What it did.** The name was accepted. Granite's form showed only Ledger and Payroll, but Save put the new application on it too, with no warning. Granite became "Never emptied", and the total **$516,000**. Removing it in Granite's form and saving again left it there.
- **Other forms do the same.** Saving Ledger untouched makes it inseparable from that application, and the form warns only of the move. If a server has such a name instead, saving Payroll untouched puts Payroll on it. U+00AD, U+3164, U+FE0F and U+202A followed by U+202C also get through as an application's name, with the same result.

### For the owner to decide

The most serious is first.

1. **A server's form can show a "Next renewal" that has passed.** Leave only Ledger on Granite, with 15 June 2026 entered, as it would be a year after it was typed. The Servers tab gives the next renewal as 15 June 2027, but the form has 15 June 2026, over "It's paid for until this day". Change only the term to 36, for a longer one that's on offer. The page takes that term as signed in 2026, so the switch-off goes from June 2027 to June 2029, and the total from $60,000 to $348,000. Should the form show the coming renewal, or warn that its date has passed?
2. **Enter in a picker can add something that wasn't named.** Move Payroll to Q1 2028, and add "Payroll archive" ($100, no server, no wave). In Granite's form, type "Payroll", which it already holds, and press Enter. That adds Payroll archive, and a second Enter saves it, so $198,000 becomes $522,000. A click in an empty picker and then Enter adds the first name on its list. The new chip does show, but Enter saves in the other fields. Should Enter pick only a name that's typed in full or reached by the arrow keys?
3. **A later "First wave" undoes moves that have been made.** Start in Q4 2026, with Ledger in that quarter and alone on Granite, renewing on 15 October 2026. Granite is off, and costs $0. Choose Q2 2027 as the first wave, to start the new year's budget. Granite is running again until October 2027, for $72,000. The pins ticket wants every wave to shift, but then a budget can't be rolled forward, and nothing warns that a begun quarter is being moved. Should it?
4. **Stragglers can say there are none when 2 applications of 12 keep a server on.** Put ten inseparable applications on Granite in Q2 2027, and two more that aren't scheduled, all at $100, in place of Ledger and Payroll. The ten count as one card of three, as README.md says, and the page reads "no server is kept on for its last few applications". Moving the two saves $318,600, which Suggested moves does show. Should it count applications?
5. **Letting go outside the board still moves a card,** even a pinned one. Drag Ledger up onto "Running in two places", or down onto the timeline, and it lands in the column that's in line with the pointer. Escape does put it back. Should letting go there do so too?
6. **Two smaller things.**
   - A misspelled key in a hand-edited file is dropped without a word. With `"Servers"` for `"servers"`, the plan opens with none, and totals $84,000.
   - The tables' search misses some words that they show. On the example, "Q3 2027" and "Not scheduled" find no application, and "Never" finds no server.

### What was tried

All of it was on the release build in Chromium, and found nothing but the above. No other browser or screen reader was used, and touch was emulated.

- **The figures that aren't proved.** 150 generated plans were compared with a separate model: "ahead from", "Running in two places", the chart's months, the columns' captions, the Budget tab (and its CSV for 15), 120 stragglers' costs, a lifted card's prices, and 170 suggestions' savings and reasons, apart from "Joins". All agreed.
- **Tables and paper.** Sorting by every column, searching, deleting a page's last row, names with markup or a formula, and printing the Board, Servers, Applications and Budget tabs to A4.
- **Forms.** Enter, Escape and pasted lists in a picker, a double click where Delete appears, amounts and prices in three languages, and an untouched Save in ten locales.
- **Dragging.** By mouse and by touch, past the board's edge, during Apply all, and while Undo or another tab removes the column under the card.
- **Saved work.** A killed browser, blocked storage, Undo with full storage, a frozen tab, going Back to an open form after another tab's change, and files with a byte-order mark, in UTF-16 or with the plan twice.
- **Size.** Seven other shapes of estate, such as 200 applications on one server or one card, one that talks to 199 others, and 1,000 links. A Save took at most 2 seconds, and Apply all at most 20.

## 9 January 2027, at 198e74e (pins)

**No bug was found.** Seven things below are for the owner to decide.

### What was tried

All of it was on the built page in Chromium. No real screen reader was used.

- The ticket's cases 1 to 5, and the drag in case 6. Pins on inseparable applications, a refused Save, Ctrl+Z behind an open form, and the pins in the accessibility tree.
- 120 generated plans, with pins, marks, fallback, notice, month-end renewals and begun quarters, against a separate model. Every total and switch-off agreed. Apply all had something to do in 80, and never moved a pin, touched a begun quarter, overfilled a wave or moved a card before it was ready.
- Undo and Redo, getting a replaced plan back, a reload, a double click on Apply, two tabs, a card that's deleted in one while it's carried in the other, and full storage, which the page reports.
- Files that are cut short, empty, repeat an id, or break rule 3 or 5. All were refused. Numbers typed in English, German and French, odd names in the Notices download, and plans of 200 applications.

### For the owner to decide

These could mislead or surprise a user, though none is plainly against the rules. The most serious is first. Unless an item says otherwise, the plan and the date are those of the pins ticket: it's 1 March 2027, the first wave is Q2 2027, and Granite costs $12,000 a month and renews yearly from 15 January 2028. It holds Ledger and Payroll, whose new hosting is $1,000 and $2,000.

1. **What a pin costs may be shown nowhere.** Leave only Ledger on Granite, and pin it in Q2 2028. The total is $276,000, and Q1 2028 would be $141,000 less. A server's only application is never a straggler, and the pin takes away the suggestion that used to cover for that, so both lists are empty. Only lifting the card shows the price. The ticket says "I want to know what the promise costs". Should such a pin be listed?
2. **The warning about notice is easy to miss, and then goes away.** Leave only Ledger on Granite, in Q2 2027, with 90 days of notice. On 1 December 2027, "Taken as given" is on the Notices tab, but not on the board or the Servers tab. From 16 January 2028 it's on none of them. If notice was missed, the total of $144,000 is half of what it should be. Likewise, an empty server that renewed on 15 June 2027 is shown in December as off, with no "Taken as ended", because that date is after the first wave. Should the warnings stay until someone confirms them?
3. **A pinned card can be moved by two clicks, with no drag.** Pin Payroll in Q2 2028, with Ledger in Q2 2027. Click Payroll's handle once, which lifts it, and then click Ledger's name as if to edit it. No form opens, and Payroll is now pinned in Q2 2027. This is the board's way of moving a card by taps, which README.md doesn't mention. Undo is the way back. Should it count as dragging, for a pin?
4. **A large saving can go unsuggested.** With five waves of one, put four applications that are on no server ($100 each) in the first four, and Ledger, alone on Granite, in the fifth. Nothing is suggested, though swapping the last two saves $141,300. Nor is a move ever called off. With Payroll pinned in "Not scheduled" and Ledger in Q2 2027, the suggestion is to put Ledger off to Q1 2029, saving $21,000, while unscheduling it saves $36,000.
5. **A pin that's ticked during Apply all can land in another quarter.** On a plan of 200 applications, press Apply all, open one that's in Q3 2029, and tick Pinned. When the search ended, the open form's wave changed to Q1 2029 with no warning in the form, and Save pinned it there. Should the form say that its wave has changed?
6. **Pins and inseparable applications.** The ticket is silent on these. The first two are in README.md, and each departs from a sentence of the ticket to keep another rule.
   - If both applications on a card are pinned, neither one's own form can change its wave.
   - "Unschedule all but the pinned" leaves a pinned application's unpinned partner too.
   - A pin still counts in the Save that gets rid of it. With A pinned in "Not scheduled" and C in Q4 2027, untick A's pin and mark it inseparable from C. That unschedules C, with a warning, where an unpinned A would join C. The same happens if B, on a card with A and D, swaps its partner A for C.
7. **Two limits are tighter than README.md suggests.** With 200 applications, 60 servers and 300 links, Apply all took 15 seconds. Adding one server that they all use, such as shared storage, made that 91, and each change took 1.5. And Undo keeps only the last 200 changes, though it's said to last until the page is closed.
