# Notes

## Rules that must always hold
1. A weight that wasn't quoted gets an exact price only when the quotes on both sides of it agree. Otherwise it gets a range, and the real price is in that range.
2. Quotes from different rate editions are never combined.
3. Every item that a backer ordered goes into exactly one box.
4. Every parcel that's reported can really be packed, within its box's weight limit and the carrier's. Its real weight is its box, its items and one lot of filler. Filler takes no room, so an order has the boxes and contents that it has without any, unless that would break one of those limits.
5. The carrier is never asked more questions in a day than `--daily-limit` allows, even after a crash or with two runs at once.
6. No question is spent on a price that's already known, or on an edge until every reported parcel has an exact price. A parcel that might be refused has no known price.
7. Every pledge counts once in the shortfall, or else is listed in left-out.csv with a true reason why it can't be priced. Every payment for shipping, paid top-ups included, is in one of the two, once.
8. A total's cost is the sum of its parcels' costs, and its range is no wider than theirs make it.
9. No parcel is priced at or above a weight that the carrier refused for its country in that edition, and a refusal leaves out no pledge whose parcels are all lighter.
10. No top-up is opened that takes a pledge's payments and open top-ups above its exact cost, even after a crash or a lost answer, or with runs from two folders at once. After a `--collect` with no failure or 409, no backer is still asked for money that would take their payments above the most that their pledge could cost. Both go by the records and prices as the run read them, and by that run's filler.
11. Only `--collect` changes anything on the pledge server, and only once the report is saved.
12. After a `--collect` with no failure or 409, another with the same filler changes nothing if the pledge server's records, the known prices and the minimum are as it left them.
13. Pledges that the server rejects don't stop the others from being collected, and a weight that fails doesn't stop the others from being priced. But the limits of three failures in a row for a country, and ten in a row for the carrier, win over that. They can leave parcels unpriced, as when a country's heaviest and lightest both always fail.

## Other rules
- README.md's way of packing isn't always the cheapest. It leaves no slack, so give a box a smaller inside to allow for padding. It doesn't ask what holds an item up.
- If several of a pledge's items can't be sent, its reason names one: the heaviest that fits no box, or else the heaviest that's over the carrier's limit.
- A weight in the summary or in a reason has no thousands separator.
- Two pledges never share a box.
- No figure is guessed from inside a range. In a total, one backer's surplus offsets another's shortfall.
- If a quote names no zone, its country is a zone by itself.
- A null for an extra's `shipping_paid` stops the run.
- A page with no `next` isn't taken for the last. The run exits with 3, asks no question and writes no report.
- An id, SKU or reward name that appears twice stops the run, since either record might be the right one. Two boxes may share a name, and a box's outside isn't checked against its inside.
- A backer's country is two letters, in either case. A pledge with nothing to ship needs none.
- If one of a pledge's parcels can't be priced, the whole pledge is left out of the shortfall, along with what it paid.
- Once a refusal leaves a pledge out, its other parcels aren't asked about. So a reason's weight is the lightest that was asked about and refused, and the country's real limit may be lower.
- If a country was also given a price above a weight that it refused, the refusal stands. That price still counts for its zone, and as a weight priced for that country.
- bands.csv lists all of a zone's countries for each band, even one that refuses those weights.
- If the carrier's day doesn't begin at midnight UTC, one of its days can get up to twice `--daily-limit`.
- A question counts toward the day's limit just before it's sent, whether or not it's answered. None is sent in a day's last minute, since it might arrive on the next. The run waits a minute instead.
- A folder belongs to one carrier and one currency. Quotes from its earlier editions are kept, and used again only if the carrier goes back to that edition.
- The run waits two seconds after a question fails, and then tries it again. Once a country has two failures that no later try has made good, its doubtful weights wait until no other parcel is left to ask about, and then go lightest first. Those are the weights that failed, and any above a failure that's over the heaviest weight priced for it. Where its failures begin is found by halving.
- From the fourth failure in a row that counts toward the ten, until the next answer, each question's country is drawn at random, except for a country's third in a row. So failing countries can't hold up the others in every run.
- The limits of three questions hold across a change of edition, except that a country that has answered in the run then starts its count of failures in a row again.
- However the asking ends, short of a refused token, the run names each country that has a parcel whose question failed or was given up on and that still has a range, or whose last question was about an edge and failed. It then exits with 3. A failure that a later try makes good isn't reported, and nor is one at a weight that other quotes make exact.
- If a quote is from another edition, the run starts on the edition that the carrier now announces. The third such change in one run stops it with no report.
- If the carrier can't say which edition is current, there's no report, since the saved quotes might be stale.
- `--find-edges` looks only between a zone's lightest and heaviest quotes, and only in zones that a parcel goes to. It doesn't ask a country that has a refusal about more than the heaviest weight priced for it.
- A server's answer is refused if it has a quantity over 10,000, a side over 10 m, a weight under 1 g or over 1,000 tonnes, or an amount that's negative or over a billion. Those limits keep the arithmetic from overflowing.
- A run stops if the carrier quotes in another currency than the campaign collected. Nothing is converted.
- A top-up's id is `shipping-PLEDGE-N`, with the lowest N from 1 that no listed top-up has. Rule 10 rests on every run choosing it that way, so it mustn't depend on the amount, the folder or the time. A pledge id that couldn't go in a URL's path is written in hex.
- `--collect` takes the pledges in the server's order, and then those that don't exist. It sends each request once, even after a 429. A 401 or a 403 is a refused token.
- Collecting's count to ten also starts again at a pledge that's finished, gets a 409 or has a request that can't be made. A pledge that needs no request doesn't restart it, and nor does a cancellation whose pledge then finds the server unavailable.
- The counts that `--collect` prints are of the requests that the server confirmed. One whose answer was lost isn't counted, though it may have been carried out.
- If price questions failed, `--collect` still goes ahead with the prices that are known, and then exits with 3.
- A pledge that owes over a billion is a failure and gets no top-up, since no later run could read the list. So is one with an open top-up whose id can't go in a path, such as `..`.
- A 404 for a later page of top-ups stops the run, as it does for any list.
- A `--collect` with `--filler` becomes the folder's last before it calls either server, so it counts even if it then fails or has nothing to send. If last-collect.json is damaged, a `--collect` with no `--filler` exits with 4, and one with it replaces the file.
