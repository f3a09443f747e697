# shiptable
shiptable is for the creator of a crowdfunding campaign who has collected shipping from thousands of backers, and wants to know whether it's enough. It packs each backer's order into standard boxes, finds out what the carrier charges for every parcel, and reports the shortfall, which is that cost less the shipping that was collected. It can then ask each backer for what they still owe.

## How it works
A **pledge** is one backer's order. It has a reward, a country and the shipping that was paid, and the backer may have added **extras** to it. The program reads these from your pledge server, and packs each pledge into **parcels**.

A **question** asks the carrier for the price of one weight to one country, and the answer is a **quote**. The carrier answers only a few hundred questions a day, so the program can't ask about every parcel. It doesn't have to. The carrier groups countries into **zones** that share their prices, and within a zone a price never falls as the weight rises. A run of weights that has one price is a **band**, and the gram where it ends is its **edge**. So a weight between two quotes that agree has that **exact** price, and any other weight that wasn't quoted has a **range**. So does a parcel that the carrier might refuse. The program asks where the most money is in doubt, until every price is exact.

An **edition** is one version of the carrier's rates. Quotes are saved in a folder, and each run goes on from the last, but quotes from different editions are never combined.

A **top-up** is a request on the pledge server for a backer to pay more.

## Try it
The demo serves a made-up campaign of 4,000 backers, and a carrier. It needs Stet and Python 3. From the top of this project, build the program and let it ask 40 questions:

    stet release -o out/shiptable
    python3 demo/demo.py out/shiptable --dir demo-shipping --daily-limit 40

That isn't enough to price every parcel, so the shortfall is a range. The summary includes these lines:

    Parcels with an exact price: 2,980 of 4,057.
    Reward          Pledges  Parcels  Collected                     Cost               Shortfall
    Base game         1,788    1,788  33,476.00   39,064.35 to 40,273.70    5,588.35 to 6,797.70
    Total             4,000    4,057  88,499.00  98,972.30 to 101,592.35  10,473.30 to 13,093.35

Run it again with the usual limit of 300 a day. It goes on from the saved quotes, and stops when it has 130:

    python3 demo/demo.py out/shiptable --dir demo-shipping

    Parcels with an exact price: 4,057 of 4,057.
    Total             4,000    4,057  88,499.00  99,599.40  11,100.40
    With --collect, it would open 1,787 top-ups for 15,207.70, and cancel 0.

Now ask the backers for what they owe. The demo's server forgets the top-ups when the run ends.

    python3 demo/demo.py out/shiptable --dir demo-shipping --collect

    Opened 1,787 top-ups for 15,207.70, and cancelled 0.

The spreadsheets are in demo-shipping. Remove that folder to try the example again.

## From a first run to collecting
1. Build the program as above. Set `PLEDGES_URL` and `CARRIER_URL` to the addresses of your two servers, and `PLEDGES_TOKEN` and `CARRIER_TOKEN` to their tokens. "What the servers have to offer", below, has their APIs.
2. Weigh the paper filler and the packing slip that go into one parcel. If that's 100 g, give `--filler 100` to every run.
3. Run `out/shiptable --filler 100`. Add `--daily-limit N` if your carrier doesn't allow 300 questions a day. The run prints a summary and saves its spreadsheets in the folder `shipping`. It changes nothing on the pledge server.
4. If the summary says that today's questions are used up, run the same command on the next day, which begins at midnight UTC. Repeat that until every parcel has an exact price.
5. Read left-out.csv, which lists the pledges that can't be priced and says why. Mend what you can on the pledge server, and run again.
6. Read balances.csv, which says what each backer owes, and the summary's last line, which forecasts what collecting would do. A shortfall under 1.00 is forgiven, unless you give another `--minimum`.
7. If that's what you want, run the same command with `--collect`. It opens a top-up for each backer who owes.
8. Whenever orders, payments or prices change, do steps 3 to 7 again. Each `--collect` only changes the top-ups that are no longer right.

## Known limits
- Saved quotes and refusals are believed for the whole edition. One quote that contradicts the others, or one with no `zone`, can leave out a whole zone. `--start-over` cures that, but it forgets the quotes even when the day has no question left, so use it on a day that has enough.
- `--collect` changes as many top-ups as the server's records call for, so read the forecast on a plain run's last line first. It asks a backer again after their top-up is cancelled by hand. It counts every paid top-up as shipping, so charge for anything else in another way.
- An extra whose `shipping_paid` is missing or misspelled counts as having paid nothing. Check the summary's `Collected` total against your own books.
- `Retry-After` is ignored on POSTs, so a server with a limit per second can end the asking or the collecting early. Run again to go on.
- A page over 16 MiB stops the run. Have the pledge server send smaller pages.
- The spreadsheets have no byte-order mark, and ids of digits are written bare, so a spreadsheet program may garble accents and long ids. Import the files as UTF-8, with the `pledge` column as text.

## Options, files and exit codes
| Option | What it does |
|-|-|
| `--dir DIR` | Where the quotes, the count of questions and the reports are kept. The default is `shipping`. |
| `--daily-limit N` | The most questions to ask in a day, over all runs with this folder. The default is 300, and 0 reports from the saved quotes. |
| `--find-edges` | Once every reported parcel has an exact price, spend spare questions on finding the gram where each band ends. |
| `--start-over` | Forget the saved quotes, as you should if the carrier changes its prices without a new edition. |
| `--minimum AMOUNT` | The smallest shortfall that a backer is asked for. The default is 1.00. |
| `--filler GRAMS` | What the paper filler and packing slip in each parcel weigh, as a whole number from 0 to 10,000. The default is 0. Give it to every run, since none takes it from an earlier one. Saved quotes stay good when it changes. |
| `--collect` | Once the report is saved, ask each backer for what's due. Without this, nothing is changed on the pledge server. |

A run prints the shortfall by reward, by country and by status, where a negative one is a surplus. It saves the spreadsheets below in the folder. A blank `_high` means that there's no upper bound yet.

| File | Has a row for each |
|-|-|
| parcels.csv | parcel, with its box, contents, weights and cost. Its `grams` includes the filler. |
| shortfall.csv | reward in each country |
| balances.csv | pledge in the shortfall, with its status, what's `due` and the sum of its `open` top-ups as they were read |
| bands.csv | run of weights in a zone that's known to have one price |
| left-out.csv | pledge that can't be priced, or extra or paid top-up whose pledge doesn't exist, with the reason |

It exits with 0 after a report, even one with ranges, and with 1 if the report leaves something out. 2 means a wrong option or setting, 3 that a server failed, and 4 trouble with the folder or with printing. If only price questions or collecting failed, it still reports what it knows before it exits with 3.

## Who owes what
A paid top-up counts as shipping collected, and an open or cancelled one collects nothing. Each pledge in the shortfall has one status:

| Status | When |
|-|-|
| `waiting` | One of its parcels has a range. Otherwise its own shortfall decides. |
| `overpaid` | Below zero. |
| `even` | At zero. |
| `forgiven` | Above zero, but under `--minimum`. |
| `owes` | Otherwise. Its whole shortfall is due, and nothing is due from any other pledge. |

For each pledge whose open top-ups don't add up to what's due, `--collect` cancels them all, whoever made them. Once they're all cancelled, it opens one for what's due, if anything is. It then prints how many it opened, their sum, and how many it cancelled. Any other run prints what it would do.

- A waiting pledge is left alone, unless its payments and open top-ups add up to more than its cost's upper bound. Then they're all cancelled, and none is opened.
- A pledge that's left out, or doesn't exist, has its open top-ups cancelled. Nothing is refunded.
- A 409 leaves the rest of that pledge to the next run, and isn't a failure.
- After any other failure it goes on to the next pledge. The run then exits with 3, and names the first pledge that failed.
- Ten pledges in a row that get no answer, or a 429, 502, 503 or 504, end the collecting. Any other failure starts that count again, but a refused token ends it at once.
- If the server offers no top-ups, it sends nothing and exits with 3.

It's safe to run again after a crash or a lost answer, or from two folders at once. Every run picks the same id for a pledge's next top-up, and the server only accepts it once.

The promise never to ask for too much is about the records and prices as the run read them, and about other runs of this command. The pledge server can't refuse a top-up for a pledge that has changed. So if someone opens one by hand, or the order, its payments or the prices change, between a run's reading and its request's arrival, that top-up may ask for too much until the next `--collect` replaces it. If it's paid first, the pledge is `overpaid`. A pledge's cost is always with that run's `--filler`, so a `--collect` with another filler replaces the top-ups whose amounts that changes.

If the folder's last `--collect` had a filler above 0, a `--collect` with no `--filler` exits with 2 before it asks, sends or changes anything. Any `--filler`, even 0, goes ahead, and is saved in last-collect.json. `--start-over` doesn't forget it, and runs without `--collect` neither read nor change it.

## How an order is packed
Items go heaviest first, and in order of SKU if they weigh the same. Each goes into the first parcel for which some box would hold it as well, or else starts a new one. A parcel uses the box with the smallest outside volume that holds its items, and the one that's listed first wins a tie.

A box holds some items if their weight with its own and the filler's is within `max_grams`, the parcel's billable weight is within the current edition's `max_billable_grams`, and they can be laid out in rows and layers:

1. Stand the box so that one of its inside sides runs from left to right, one from front to back and one upward. There are six ways, and any one that works will do.
2. Take the items in the order above, which is also their order in parcels.csv. Each lies flat, with its longest side from left to right and its shortest upward. The first goes in the front left corner of the floor.
3. Put each further item in the first of these places where it doesn't stick out of the box. If there's none, this way doesn't work.
   - In the same row, just right of the last item, and in line with the row's front.
   - At the left of a new row, just behind the item of the last row that reaches farthest back.
   - In the front left corner of a new layer, level with the top of the last layer's tallest item.

Earlier rows and layers are never gone back to, so the rule can miss a clever arrangement.

A parcel's real weight is its box, its items and one lot of filler. Filler takes no room, so an order keeps the boxes and contents that it has without any, unless the filler would take one of them over `max_grams` or the carrier's limit. The rule then gives it a larger box or other parcels, or leaves it out if an item can't go even alone.

## When the carrier refuses a parcel
A `not_served` covers that country, in that edition, at that billable weight and heavier. A pledge with such a parcel is left out whole, and isn't packed again. Its reason gives the lightest weight that was refused for its country.

A parcel that's heavier than every weight priced for its own country might be refused, even if that country has no refusal yet. It has no upper bound, even if its zone's price is known, until a question settles it. Each country is first asked about its heaviest parcel. If that's refused, the lightest comes next, and then a binary search among the rest.

## When questions fail
A failure isn't a refusal. A pledge that it leaves with a range is `waiting`, and the run exits with 3 and names the country. If one of a country's weights always fails, or all above some figure do, its other parcels still get their prices in that run, if the day has questions enough. No question is sent more than three times in a run.

A run gives up on a country when three of its questions in a row have failed. The third is about its lightest unpriced parcel that hasn't failed twice, if it has one. So a country that fails at every weight takes three questions at most. The next run tries it again.

Ten failures in a row end the asking for every country, as a 429 or a refused token does at once. Once a country has failed at one weight and then answered at another, its failures don't count toward the ten.

The limits of three and ten come first, so they can leave parcels unpriced that the carrier would have priced. For example, if a country's heaviest and lightest parcels both always fail, every run spends that country's three questions on those two, and never asks about the weights between.

## What the servers have to offer
Both APIs are this project's own, so a real pledge manager or carrier needs src/pledge_server.stet or src/carrier.stet adapted to it. Each server gets its token as `Authorization: Bearer`. Money is a number with at most two decimal places.

| Pledge server | Responds with |
|-|-|
| `GET /catalog` | `{currency, items: [{sku, grams, sides_mm}], rewards: [{name, items: [{sku, quantity}]}], boxes: [{name, empty_grams, max_grams, inside_mm, outside_mm}]}`. Each `_mm` is three numbers, and `max_grams` includes the box. |
| `GET /pledges` | `{items: [{id, reward, country, shipping_paid}], next}` |
| `GET /extras` | `{items: [{id, pledge, sku, quantity, shipping_paid}], next}` |
| `GET /top-ups` | `{items: [{id, pledge, amount, status}], next}`, where a status is `open`, `paid` or `cancelled`. None is ever removed. If the first page is a 404, there are none. |
| `POST /top-ups` with `{id, pledge, amount}` | 201, or 409 if that id is taken, and then nothing changes |
| `POST /top-ups/ID/cancel` | 200, even if it was already cancelled, or 409 if it has been paid |

Ids are strings. Every page must have `next`. It's null on the last, and otherwise the next page is at `?cursor=NEXT`.

| Carrier | Responds with |
|-|-|
| `GET /rates` | `{carrier, edition, currency, cubic_mm_per_gram, max_billable_grams}`. This isn't counted as a question. |
| `POST /quotes` with `{country, billable_grams}` | `{edition, zone, price}`, or 422 with `{edition, reason: "not_served"}`, or 429 when the quota is used up |

A parcel's billable weight is its real weight or, if that's more, its outside volume divided by `cubic_mm_per_gram` and rounded up. The usual 5,000 cm³ to a kilogram is 5000.

## What's proved
Stet's compiler proves these statements about the code, so they hold for every input. The proofs start at the records that were read from the servers, and end at the figures that go into the summary and the spreadsheets. They don't say that a run finishes. They assume that within an edition, the carrier's prices never change, and never fall as weight rises. They also assume that the pledge server never removes a top-up.

**Prices**
- A price is exact just when its zone has a quote at that weight, or the quotes on both sides agree. Otherwise its range covers the prices that the zone's quotes leave possible, and no others.
- The one exception is a parcel that's heavier than every weight priced for its own country. It might be refused, so it keeps its lower bound and has no upper one.
- The parcels' prices come from all the saved quotes of the edition that the carrier announced last, and from no other edition's. If a quote arrives from another edition, there's no report until the carrier has been asked again which is current.
- Each quote is saved just as it was read, and is only forgotten with `--start-over`.
- Two countries share prices only if the carrier names the same zone for both.
- A parcel gets neither a price nor a range in just two cases: its weight or a lighter one was refused for its country, or its zone's quotes contradict each other.
- A refusal leaves out no order whose parcels are all lighter. The weight in its reason is the lightest that was refused.
- Each band was quoted at its price at both ends.

**Packing**
- Each pledge becomes one order, for the country that its backer gave. A packed order has every item of its reward and its extras in exactly one box, and nothing else.
- Each reported parcel weighs its box, its items and one lot of the run's filler. The limits and the billable weight go by that weight.
- Every parcel can really be packed: its items can all lie inside its box, square to the walls and without overlapping. No box is over its weight limit, and no parcel's billable weight is over the carrier's limit in the edition that prices it.
- An item is only said to fit no box if, for each box, it's too heavy or too large however it's turned. It's only said to be over the carrier's limit if that's so in every box that holds it alone. If the reason mentions the filler, those weights include it.
- By the program's rule of rows and layers, each box is the smallest standard one that holds its items within both limits, and no item could have been added to one of the order's earlier boxes.

**Money**
- Each pledge is either in the shortfall or left out, once. It's only left out for a problem that it really has.
- Each parcel in the shortfall gets the price or the range for its own country and billable weight.
- A pledge has collected just what was paid for it, its extras and its top-ups. The shortfall and the list of what's left out together hold every payment once.
- Each pledge in the shortfall counts once by reward, once by country, once by both and once by status. A row or a total is just the sum of its pledges' parcels, payments and costs. So the real cost is within its range, which is no wider than its parcels make it. Its shortfall is that cost less those payments.
- The summary, parcels.csv, shortfall.csv, balances.csv and left-out.csv are made from the same pledges and costs. Each of those four files has as many rows as it has things to list.
- For any minimum, a pledge's status and what's due from it are as "Who owes what" says.

**Collecting**
- No request to open or cancel a top-up is sent without `--collect`, before those four files are saved, or to a server that offers no top-ups.
- Nor is one sent until the run's `--filler` has been saved or, if it has none, the folder was found to have no saved filler above 0.
- Every request comes from one plan, which is made from the reported costs, the top-ups that the run read and your `--minimum`. The plan changes a pledge at most once. It overlooks no pledge that needs a change, and touches none whose cost is exact and whose open top-ups already add up to what's due. It only touches a waiting one to cancel top-ups that would take it over its upper bound.
- The plan leaves no backer asked for money that would take their payments above the most that their pledge could cost.
- A new top-up is for just what's due, which brings the payments that the run read up to the pledge's exact cost. It's only sent once the server has confirmed cancelling each of that pledge's top-ups that the run read as open.
- Its id has the pledge's lowest number that the run saw no top-up use. So if that id is still free when the request arrives, the run had seen every top-up that this command has opened for that pledge.

**Questions**
- A question is only sent after it has been counted within `--daily-limit`, and that count saved. Each count allows one request, with retries and redirects off. Saving or forgetting quotes leaves the counts alone.
- No question is asked whose price the edition's saved quotes already make exact for its country.
- While any order that can be shipped has a parcel with a range, every question is about a parcel of such an order. So none goes on an edge, even if the run has given up on that parcel.
- The asking only counts as finished when no order that can be shipped has a parcel with a range. It only ends at the day's limit if that limit held a question back.

## What's only tested
These are checked on examples and on generated inputs, but not proved.
- Reading the servers' answers and their pages, writing the requests, and reading the saved file back.
- Which figure goes into which cell of the summary and the spreadsheets, the order of the rows, the wording of the reasons, the files' names and the exit codes.
- That the statuses and amounts due in the reports go by your `--minimum`, and that bands.csv has the current edition's bands and none from a contradicted zone.
- That the program's rule of rows and layers is the one given above, that the heaviest items go first, and which box wins a tie.
- That an order keeps its boxes and contents with any filler that they can all take, and that a reason only mentions the filler if the order could be packed without it.
- That no `--filler` means 0 g, that a `--collect` which is refused for lack of one calls no server and changes no report, and that nothing else changes the saved filler.
- Telling the day on which a question will arrive, and keeping its count through crashes and two runs at once.
- How few questions it takes, to find the prices or a country's limit, whether `--find-edges` finds every edge, and what happens when questions fail: that the other weights are still priced, how often a question is sent, and which countries are named.
- That the rules for collecting together stop a backer from being asked twice, through crashes, lost answers and two runs at once.
- That `--collect` carries out its whole plan, so that another changes nothing, what it does after a failure or a 409, and the counts that it prints.

The tests in src/end_to_end run the whole command against fake servers that fail, with a file for each subject. test/campaign.py runs the built program on over 4,000 backers, and checks its parcels, totals and left-out payments against the orders and the demo carrier's hidden prices. test/top_ups.py collects from those backers, from two folders at once. test/failing_carrier.py prices them while some questions fail. test/large_orders.py limits how long very large orders take.

To check it all, run `stet prove --thorough`, and then `stet test --thorough --scripts`.

## What's checked as it runs
A server's numbers are checked against their limits as they're read, and the folder's lock keeps a second run out. A sum that overflowed would stop the run.

NOTES.md has the rules that must always hold, and the smaller ones that aren't given here.
