# Reviews

## 2027-01-09, a second review, of commit e7c13e7
No new bug was found. The first review's bug, below, is still there, with the same figures.

### What was tried
It looked where the first review hadn't, again on the built program.

- **HTTP:** kept-alive connections that close or drop a request, chunked bodies and ones with no length, a byte-order mark, long `Retry-After`s, error bodies that resemble a 404, URLs with a path or a query, and malformed tokens. No question was sent without being counted.
- **JSON:** over 50 odd values, such as `8.000000000000002`, `8e0`, a repeated key and half an emoji. Each was read rightly, or refused with a message.
- **`--find-edges`:** 500 random campaigns with countries' own limits, and with and without zones. It found every edge in the zones that parcels go to, repeated no question and changed no parcel's price. In each, the summary's rows by reward, country and status agreed with balances.csv and parcels.csv.
- **Top-ups:** 3,643 pledge ids made of dots, slashes, percent escapes and control characters. Each pledge's top-up was opened, replaced, left alone and cancelled as it should be.
- **Harder carriers:** about 120 countries, with steps of 500 g, 100 g and 1 g, or with no zones. Every range held the real price, and all were exact in two or three days. Twelve countries that always fail didn't hold up the demo's others.
- **The folder:** `--dir` with `..`, links and missing parents, and a pipe, a folder or a link in place of a saved file.
- **Size:** a year of saved quotes (110,000, in 3.5 s), 300 boxes (0.3 s), and one order of 200 SKUs and 40,000 items (0.2 s).

### For the owner to decide
These are in addition to the first review's nine. None goes against README.md or NOTES.md, but each could hurt. Each was seen.

1. **A passing `not_served` is believed for the whole edition.** The carrier refused the US for one run, which took two questions, and then served it again. The next run asked nothing, and still left out 1,954 pledges. Only `--start-over` or a new edition brings them back.
2. **`--start-over` forgets the quotes even if the day has no question left.** After the demo's 130 questions, `--start-over --daily-limit 130` replaced a complete report with one that priced 0 of 4,057 parcels, and exited with 0. No copy is kept.
3. **One slip on the pledge server can make `--collect` change top-ups in bulk.** Nothing limits how many a run changes, or asks first. On the demo, an empty list of extras cancelled 1,377 and opened 897, with exit 0. Renaming the catalog's `Base game` to `Base Game` cancelled 985, with exit 1.
4. **One backer can't be let off, or billed for anything else.** A top-up of 3.50 that was cancelled by hand was opened again by the next `--collect`. A paid one of 5.00 that was made by hand, as for tax, counted as shipping. So that backer became `overpaid`, and the 3.50 was cancelled.
5. **A limit per second is taken for a failure, or for the day's quota.** `Retry-After: 1` is ignored on both servers' POSTs. With 100 requests a second allowed, the demo's 1,787 top-ups took 18 runs of `--collect`, and 17 exited with 3. With five questions a second allowed, a run stopped after five answers, with exit 0.
6. **A spreadsheet program may garble names and ids.** The files have no byte-order mark, so `stet doc csv.Writer.for_people` warns that Excel will show a reward such as `Édition` wrongly. An id such as `0012345678901234567` is written as a bare number, which Excel would shorten. Only the files' bytes were seen, since there's no Excel here.
7. **A page over 16 MiB stops the run, and no document gives that limit.** It exited with 3 on 30,000 pledges in one page, each with 600 bytes of other fields. The message speaks of "the call's max_body", which a user can't set.

## 2027-01-09, of commit 0815439
One bug was found. No wrong price, packing, total or top-up was.

### What was tried
All of it was on the built program, against servers on the loopback address.

- 600 random campaigns of five `--collect` runs each, checked against a separate model of README.md. They varied the boxes, filler, tariffs, zones, countries' limits, editions, daily limit and minimum, and top-ups were paid between runs. Each run was repeated, and the repeat sent no question or change.
- Odd ids, cursors, amounts and option values, and no pledges at all.
- Dropped connections, an answer that took 32 s, a redirect, a new edition in mid-run, and a top-up that was paid just as it was cancelled.
- Two folders collecting at once with different fillers, killed at random 30 times. No pledge ever had two open top-ups, and no fewer questions were counted than were sent.
- A saved file cut short, a folder reached through a link while in use, and a report that couldn't be saved or printed.
- 100,000 backers with `--find-edges` (4 s), and one order of 210,000 items (0.2 s).

### Bugs
**1. After a short outage, `--find-edges` spends the day's questions on edges while parcels still have no price.**

- **Input:** The demo's campaign and carrier, and a new folder. The carrier responds to the first three `POST /quotes` with 503, an outage of about four seconds, and then works. Run with `--daily-limit 150 --find-edges`, and then do so again on the same day.
- **Right answer:** No question goes on an edge while a parcel is unpriced. README.md and `--help` both say that edges are looked for "once every parcel is priced". The second run should then price all 4,057 parcels. It does without `--find-edges`, after 133 questions in all.
- **What it did:** The first run put the US aside, priced the other countries, and spent the remaining 53 questions on weights that no parcel has. It exited with 3 and said "Run again to go on". The second run could ask nothing. So 1,995 parcels have no price until the next day, and 1,954 pledges are `waiting`.
- It also happens with the default limit of 300, if the carrier has a band for each pound up to 27 lb. Then 173 questions go on edges. Without `--find-edges`, the two runs price everything in 180.

### For the owner to decide
Each of these is as README.md or NOTES.md says, but could hurt. Each was seen.

1. **Ten pledges that always fail can stop all later collecting.** They needn't be neighbors, since a pledge that needs no request doesn't restart the count. With 40 pledges, and a 422 for each of P0, P3, … P27, the first `--collect` served the other 30. Every later one gave up at P27, with exit 3. So a new backer was never asked, and P39 kept a top-up of 3.50 that it no longer owed.
2. **Filler repacks some orders, though the ticket says that each keeps its boxes.** This is the open question in NOTES.md. With `--filler 100`, 11 of the demo's orders change, and nine then cost more. P1290 costs 113.60, where its old boxes would cost 100.00 if the overweight `case` went at the 12,000 g price. If the warehouse packs as before, those backers are asked for too much.
3. **A `--collect` that forgets `--filler` lowers the top-ups, with no warning.** After `--collect --filler 100` on the demo, a plain `--collect` cancelled 265 and opened 205.
4. **One weight that always fails leaves its whole country unpriced, in every run.** With a 400 for just the heaviest US parcel, three runs each asked only that weight for the US, and 1,954 pledges stayed `waiting`.
5. **One quote with no `zone` spoils a whole zone.** When a single answer for AU left it out, AU counted as being in two zones. So 514 Pacific pledges were left out, and `--collect` cancelled their top-ups. They stay out until `--start-over` or a new edition.
6. **A waiting pledge keeps its top-up even when it's sure to be too much.** A pledge that had paid 16.00, and cost 16.00 at most, kept an open top-up of 8.00 after `--collect --daily-limit 0`.
7. **A payment can be missed with exit 0.** An extra whose field is spelled `shippingPaid` counts as having paid nothing. A passing 404 for the first page of top-ups drops the paid ones, so balances.csv showed 3.50 due from a backer who had paid it. In that case the summary's last line does say that the server offers no top-ups, and nothing is sent.
8. **Saved prices are never checked again.** When the carrier cut 11.50 to 9.00 without a new edition, `--collect` still asked a backer who had paid 8.00 for 3.50.
9. **An order isn't split for a country's own limit.** With a 10,000 g limit for the US, a Retailer is left out, though its six games could go in lighter parcels.
