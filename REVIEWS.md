# Reviews

## 2027-01-09, of e673022

I found one bug, and no wrong figure. The program wasn't changed.

**What I tried,** on the built page in Chromium:

- 70 generated boards with overlaps, ties, marks, unassessed dams and extreme chances and costs. The ranking with its ranges, what each repair has bought, and the plan all matched a separate model, which tried every set for the plan.
- 400 dams of six repairs on Priorities, Plan and Repairs, with drags far down a long column, and one dam with 300 repairs.
- Files that were cut short, doubled, nested, in other encodings, or had a key twice. Odd names in the funded and built CSV, odd ways to write a chance, and bad addresses.
- Double clicks, a held Enter, Ctrl+Z in a form, opening a file and undoing that, two tabs, full storage, and coming Back to a form that another tab had outdated.

### Bug: on a large board, clicking Fund again funds a different repair

- **Input:** 400 dams, each with three chains of three steps, three shaky estimates and six studied repairs. On Priorities, click Fund on the first row. The screen doesn't change, so click it again a second later, without moving the pointer.
- **Right answer:** only that repair is funded. It's the only one that was ever shown under the pointer, and a quick double click already funds just one.
- **What it did:** it drew nothing for about 4 s, and funded both the first row's repair ($50k) and the second's ($560k, on another dam). Both were saved, and one Undo takes back only the second. It did the same with 2 s between the clicks.

### For the owner to decide

1. **A repair that removed nothing can be reported as the best buy.** This is README.md's open question, and it happens on the example. Fund and build Widen the spillway, which has then removed 2.59. Fund Install a log boom, and its card says "Will remove 0". Mark it built. Harlow Reservoir's risk stays at 0.588, but the boom now "Has removed 1.44" and heads the CSV, and the spillway falls to 1.15. The totals are right, but the legislature would be told that the useless $600k did the most.
2. **"Will remove" often isn't what building the repair removes,** by the same rule. On the example, fund Armor the crest and then the log boom, which Priorities offers at 0.360. Their cards say 1.08 and 1.44. Build the crest, and it has removed 2.16.
3. **Deleting a dam doesn't say that money has gone into it,** as deleting a repair does. Stillwater Lake's question is only "Its estimates and its repairs will go with it." A yes drops its funded berm, and Left to spend rises from $4.5M to $5.4M.
4. **The ranking's CSV has no marks.** Rule out Plug the sluice, and it's still first in that file, with no sign of it. The ticket asked for marks only on the screen.
5. **A file's chances are in trillionths, which neither the page nor README.md says.** `0.4` is refused only as "damaged", but `1.0` is accepted as one in a trillion. Given that for "Debris blocks the spillway", Harlow Reservoir goes from first, at 3.18, to fifth, at 0.300.
6. **Opening a file doesn't ask, and Undo may not last.** Its dialog says that Undo brings the old board back "until you leave the page". A change in another tab ends that too, as README.md says, and the old board is then gone.
7. **A click just after typing a budget can be lost.** On the example, type 2M and go straight to Fund on Replace the gate hoists. The budget changes, but nothing is funded and nothing says so. With 6.2M, which leaves the funding line where it is, the click lands.

## 2027-01-09, a second review, of 3ff2f20

I looked where the first review didn't, and found two bugs and no wrong figure. The program wasn't changed.

**What I tried,** on the built page in Chromium:

- Two tabs on 400 dams, with one still busy. Also touch at a phone's and a tablet's size, long names at 320 pixels, printing, blocked storage, and the host going down.
- On 15 generated boards, 300 of Shaky estimates' sentences on where the budget would go, and 75 dams' "Who removes which risk". All matched a separate model. Eight plans for a dam of 19 repairs, against trying every set.
- Sorting, searching, filtering and paging the tables, and double clicks on marks. The budget's field and slider from $0 to $100B, and reordering and replacing a chain's steps.
- Back under a question or a form, and Ctrl+Z under a question or during a keyboard drag.
- 400 dams of six repairs with all nine estimates shaky. Priorities took 14 s to open, and the ranking's CSV 12 s.

### Bug 1: on a large board, a click in one tab erases what another saved seconds before

- **Input:** 400 dams, each with three chains of three steps, three shaky estimates and six studied repairs. Open Priorities in tab A, and a dam's page in tab B. In B, fund one repair, and about a second later another. Both are stored. Switch to A, and 1 to 1.5 s after the second, click Fund on the first row, which is on another dam.
- **Right answer:** all three are funded. README.md says that two tabs share one board, and that only saves "within a few milliseconds" can lose one.
- **What it did:** B's second repair went back to studied, in storage and so in both tabs, with no warning. B's Undo was disabled, and A's didn't bring it back. A cost saved in B's form was lost in the same way. So was a single change in B, made between two clicks in A.
- **How often:** 10 times out of 10, counting two with nine shaky estimates a dam and 4 s between B's save and A's click. Nothing was lost with a wait of 15 s, or in two tries with three repairs a dam.

### Bug 2: on a touch screen, scrolling past the slider changes the budget and saves it

- **Input:** the example, on Priorities, at 390 by 800 or 820 by 1180 with Chromium's touch emulation. Scroll the page with a straight upward swipe that happens to start on the budget slider's track, well to the right of its thumb.
- **Right answer:** the page scrolls, and the budget stays at $6M. The finger never touched the thumb or moved along the track.
- **What it did:** the page scrolled, and the budget was saved as $14.85M. No message said so, as one does for every other kind of change. Left to spend went from $4.5M to $13.4M, and the plan from $4.47M to $12.1M. A swipe from the left of the track made the budget $1.35M. Undo is the only record of the old figure, and a reload ends that.

### For the owner to decide

1. **A printout of Repairs leaves out what was built.** On upright Letter paper, the example has no Built column, and Funded is cut off partway through its figures. Sideways, Built's costs are cut off. Printing isn't promised, but this is the screen that answers the legislature.
2. **A cost with its M left off is saved as a few dollars.** Type 2.4 for Widen the spillway. It's rounded to $2, and heads both the ranking and the plan. The only hint in the form is "It would rank #1 of 11, at 1,300,000 per $1M". A budget of 1.5 becomes $2 too.
3. **"Holds its place" can be wrong about a dam with two shaky estimates,** which is a gap that README.md names. Take two $1M repairs that each halve a chain of 10% and 10%. One dam scores 500 and is firm, and the other scores 100 with both chances shaky. Both rows say "Holds its place". With both chances at 30%, the top of their ranges, the second is first, at 4.50 to 2.50.
4. **A repair with no cuts is reported as having bought nothing.** Delete Osprey Creek's chain, which does warn of the lost cuts, and enter a new one. Lay toe drains then "Has removed 0 points a year". Its card doesn't say that it cuts no chance, as a row on Priorities would.
5. **One dam with 19 open repairs is enough to miss the best plan,** as README.md's limits allow. Three of eight such plans missed it, the worst with a forecast of 0.253 where 0.220 could be had. All eight did say that they may not be the best.
6. **A typed budget is dropped by Back without a question,** unlike the typing in a form. Type 9M and go Back before pressing Enter, and the budget is still $6M.
