# Reviews

## 9 January 2027, at 198e74e (pins)

**No bug was found.** Seven things below are for the owner to decide.

### What was tried

All of it was on the built page in Chromium. No real screen reader was used.

- The ticket's cases 1 to 5, and the drag in case 6. Pins on inseparable applications, a refused Save, Ctrl+Z behind an open form, and the pins in the accessibility tree.
- 120 generated plans, with pins, marks, fallback, notice, month-end renewals and begun quarters, against a separate model. Every total and switch-off agreed. Apply all had something to do in 80, and never moved a pin, touched a begun quarter, overfilled a wave or moved a card before it was ready.
- Undo and Redo, getting a replaced plan back, a reload, a double click on Apply, two tabs, a card that's deleted in one while it's carried in the other, and full storage, which the page reports.
- Files that are cut short, empty, repeat an id, or break rule 3 or 5. All were refused. Numbers typed in English, German and French, odd names in the Notices download, and plans of 200 applications.

### For the owner to decide

These could mislead or surprise a user, though none is plainly against the rules. The most serious is first. Unless an item says otherwise, the plan and the date are those of the pins ticket: it's 1 March 2027, the first wave is Q2 2027, and Granite costs $12,000 a month and renews yearly from 15 January 2028. It holds Ledger and Payroll, whose new hosting is $1,000 and $2,000.

1. **What a pin costs may be shown nowhere.** Leave only Ledger on Granite, and pin it in Q2 2028. The total is $276,000, and Q1 2028 would be $141,000 less. A server's only application is never a straggler, and the pin takes away the suggestion that used to cover for that, so both lists are empty. Only lifting the card shows the price. The ticket says "I want to know what the promise costs". Should such a pin be listed?
2. **The warning about notice is easy to miss, and then goes away.** Leave only Ledger on Granite, in Q2 2027, with 90 days of notice. On 1 December 2027, "Taken as given" is on the Notices tab, but not on the board or the Servers tab. From 16 January 2028 it's on none of them. If notice was missed, the total of $144,000 is half of what it should be. Likewise, an empty server that renewed on 15 June 2027 is shown in December as off, with no "Taken as ended", because that date is after the first wave. Should the warnings stay until someone confirms them?
3. **A pinned card can be moved by two clicks, with no drag.** Pin Payroll in Q2 2028, with Ledger in Q2 2027. Click Payroll's handle once, which lifts it, and then click Ledger's name as if to edit it. No form opens, and Payroll is now pinned in Q2 2027. This is the board's way of moving a card by taps, which README.md doesn't mention. Undo is the way back. Should it count as dragging, for a pin?
4. **A large saving can go unsuggested.** With five waves of one, put four applications that are on no server ($100 each) in the first four, and Ledger, alone on Granite, in the fifth. Nothing is suggested, though swapping the last two saves $141,300. Nor is a move ever called off. With Payroll pinned in "Not scheduled" and Ledger in Q2 2027, the suggestion is to put Ledger off to Q1 2029, saving $21,000, while unscheduling it saves $36,000.
5. **A pin that's ticked during Apply all can land in another quarter.** On a plan of 200 applications, press Apply all, open one that's in Q3 2029, and tick Pinned. When the search ended, the open form's wave changed to Q1 2029 with no warning in the form, and Save pinned it there. Should the form say that its wave has changed?
6. **Pins and inseparable applications.** The ticket is silent on these. The first two are in README.md, and each departs from a sentence of the ticket to keep another rule.
   - If both applications on a card are pinned, neither one's own form can change its wave.
   - "Unschedule all but the pinned" leaves a pinned application's unpinned partner too.
   - A pin still counts in the Save that gets rid of it. With A pinned in "Not scheduled" and C in Q4 2027, untick A's pin and mark it inseparable from C. That unschedules C, with a warning, where an unpinned A would join C. The same happens if B, on a card with A and D, swaps its partner A for C.
7. **Two limits are tighter than README.md suggests.** With 200 applications, 60 servers and 300 links, Apply all took 15 seconds. Adding one server that they all use, such as shared storage, made that 91, and each change took 1.5. And Undo keeps only the last 200 changes, though it's said to last until the page is closed.
