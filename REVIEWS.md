# Reviews

## 2027-01-09, of commit 0815439
One bug was found. No wrong price, packing, total or top-up was.

### What was tried
All of it was on the built program, against servers on the loopback address.

- 600 random campaigns of five `--collect` runs each, checked against a separate model of README.md. They varied the boxes, filler, tariffs, zones, countries' limits, editions, daily limit and minimum, and top-ups were paid between runs. Each run was repeated, and the repeat sent no question or change.
- Odd ids, cursors, amounts and option values, and no pledges at all.
- Dropped connections, an answer that took 32 s, a redirect, a new edition in mid-run, and a top-up that was paid just as it was cancelled.
- Two folders collecting at once with different fillers, killed at random 30 times. No pledge ever had two open top-ups, and no fewer questions were counted than were sent.
- A saved file cut short, a folder reached through a link while in use, and a report that couldn't be saved or printed.
- 100,000 backers with `--find-edges` (4 s), and one order of 210,000 items (0.2 s).

### Bugs
**1. After a short outage, `--find-edges` spends the day's questions on edges while parcels still have no price.**

- **Input:** The demo's campaign and carrier, and a new folder. The carrier responds to the first three `POST /quotes` with 503, an outage of about four seconds, and then works. Run with `--daily-limit 150 --find-edges`, and then do so again on the same day.
- **Right answer:** No question goes on an edge while a parcel is unpriced. README.md and `--help` both say that edges are looked for "once every parcel is priced". The second run should then price all 4,057 parcels. It does without `--find-edges`, after 133 questions in all.
- **What it did:** The first run put the US aside, priced the other countries, and spent the remaining 53 questions on weights that no parcel has. It exited with 3 and said "Run again to go on". The second run could ask nothing. So 1,995 parcels have no price until the next day, and 1,954 pledges are `waiting`.
- It also happens with the default limit of 300, if the carrier has a band for each pound up to 27 lb. Then 173 questions go on edges. Without `--find-edges`, the two runs price everything in 180.

### For the owner to decide
Each of these is as README.md or NOTES.md says, but could hurt. Each was seen.

1. **Ten pledges that always fail can stop all later collecting.** They needn't be neighbors, since a pledge that needs no request doesn't restart the count. With 40 pledges, and a 422 for each of P0, P3, … P27, the first `--collect` served the other 30. Every later one gave up at P27, with exit 3. So a new backer was never asked, and P39 kept a top-up of 3.50 that it no longer owed.
2. **Filler repacks some orders, though the ticket says that each keeps its boxes.** This is the open question in NOTES.md. With `--filler 100`, 11 of the demo's orders change, and nine then cost more. P1290 costs 113.60, where its old boxes would cost 100.00 if the overweight `case` went at the 12,000 g price. If the warehouse packs as before, those backers are asked for too much.
3. **A `--collect` that forgets `--filler` lowers the top-ups, with no warning.** After `--collect --filler 100` on the demo, a plain `--collect` cancelled 265 and opened 205.
4. **One weight that always fails leaves its whole country unpriced, in every run.** With a 400 for just the heaviest US parcel, three runs each asked only that weight for the US, and 1,954 pledges stayed `waiting`.
5. **One quote with no `zone` spoils a whole zone.** When a single answer for AU left it out, AU counted as being in two zones. So 514 Pacific pledges were left out, and `--collect` cancelled their top-ups. They stay out until `--start-over` or a new edition.
6. **A waiting pledge keeps its top-up even when it's sure to be too much.** A pledge that had paid 16.00, and cost 16.00 at most, kept an open top-up of 8.00 after `--collect --daily-limit 0`.
7. **A payment can be missed with exit 0.** An extra whose field is spelled `shippingPaid` counts as having paid nothing. A passing 404 for the first page of top-ups drops the paid ones, so balances.csv showed 3.50 due from a backer who had paid it. In that case the summary's last line does say that the server offers no top-ups, and nothing is sent.
8. **Saved prices are never checked again.** When the carrier cut 11.50 to 9.00 without a new edition, `--collect` still asked a backer who had paid 8.00 for 3.50.
9. **An order isn't split for a country's own limit.** With a 10,000 g limit for the US, a Retailer is left out, though its six games could go in lighter parcels.
