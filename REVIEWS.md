# Reviews

## 2027-01-09, of e673022

I found one bug, and no wrong figure. The program wasn't changed.

**What I tried,** on the built page in Chromium:

- 70 generated boards with overlaps, ties, marks, unassessed dams and extreme chances and costs. The ranking with its ranges, what each repair has bought, and the plan all matched a separate model, which tried every set for the plan.
- 400 dams of six repairs on Priorities, Plan and Repairs, with drags far down a long column, and one dam with 300 repairs.
- Files that were cut short, doubled, nested, in other encodings, or had a key twice. Odd names in the funded and built CSV, odd ways to write a chance, and bad addresses.
- Double clicks, a held Enter, Ctrl+Z in a form, opening a file and undoing that, two tabs, full storage, and coming Back to a form that another tab had outdated.

### Bug: on a large board, clicking Fund again funds a different repair

- **Input:** 400 dams, each with three chains of three steps, three shaky estimates and six studied repairs. On Priorities, click Fund on the first row. The screen doesn't change, so click it again a second later, without moving the pointer.
- **Right answer:** only that repair is funded. It's the only one that was ever shown under the pointer, and a quick double click already funds just one.
- **What it did:** it drew nothing for about 4 s, and funded both the first row's repair ($50k) and the second's ($560k, on another dam). Both were saved, and one Undo takes back only the second. It did the same with 2 s between the clicks.

### For the owner to decide

1. **A repair that removed nothing can be reported as the best buy.** This is README.md's open question, and it happens on the example. Fund and build Widen the spillway, which has then removed 2.59. Fund Install a log boom, and its card says "Will remove 0". Mark it built. Harlow Reservoir's risk stays at 0.588, but the boom now "Has removed 1.44" and heads the CSV, and the spillway falls to 1.15. The totals are right, but the legislature would be told that the useless $600k did the most.
2. **"Will remove" often isn't what building the repair removes,** by the same rule. On the example, fund Armor the crest and then the log boom, which Priorities offers at 0.360. Their cards say 1.08 and 1.44. Build the crest, and it has removed 2.16.
3. **Deleting a dam doesn't say that money has gone into it,** as deleting a repair does. Stillwater Lake's question is only "Its estimates and its repairs will go with it." A yes drops its funded berm, and Left to spend rises from $4.5M to $5.4M.
4. **The ranking's CSV has no marks.** Rule out Plug the sluice, and it's still first in that file, with no sign of it. The ticket asked for marks only on the screen.
5. **A file's chances are in trillionths, which neither the page nor README.md says.** `0.4` is refused only as "damaged", but `1.0` is accepted as one in a trillion. Given that for "Debris blocks the spillway", Harlow Reservoir goes from first, at 3.18, to fifth, at 0.300.
6. **Opening a file doesn't ask, and Undo may not last.** Its dialog says that Undo brings the old board back "until you leave the page". A change in another tab ends that too, as README.md says, and the old board is then gone.
7. **A click just after typing a budget can be lost.** On the example, type 2M and go straight to Fund on Replace the gate hoists. The budget changes, but nothing is funded and nothing says so. With 6.2M, which leaves the funding line where it is, the click lands.
