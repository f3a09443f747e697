# shiptable
Works out what a crowdfunding campaign's shipping will really cost, from a carrier that answers only a few hundred price questions a day. It packs each pledge and its extras into standard boxes, asks about the weights where the most money is in doubt, and sets every parcel's cost against the shipping that was collected.

A price never falls as billable weight rises within a zone. So a weight between two quotes that agree has that exact price, and any other weight that wasn't quoted has a range. Quotes are saved, and each run goes on from the last.

## Try it
The demo serves a made-up campaign of 4,000 backers, and a carrier. After 40 questions the shortfall is a range, and after 176 every parcel has an exact price.

    stet release -o out/shiptable
    python3 demo/demo.py out/shiptable --dir demo-shipping --daily-limit 40
    python3 demo/demo.py out/shiptable --dir demo-shipping

The first run's summary includes:

    Reward          Pledges  Parcels  Collected                     Cost              Shortfall
    Base game         1,788    1,788  33,476.00   37,242.20 to 39,057.45   3,766.20 to 5,581.45
    …
    Total             4,000    4,055  88,499.00  96,155.70 to 100,349.25  7,656.70 to 11,850.25

## Run it
Set `PLEDGES_URL`, `PLEDGES_TOKEN`, `CARRIER_URL` and `CARRIER_TOKEN`, and run `out/shiptable`.

| Option | |
|-|-|
| `--dir DIR` | Where the quotes, the count of questions and the reports are kept. The default is `shipping`. |
| `--daily-limit N` | The most questions to ask in a day, over all runs with this folder. The default is 300, and 0 reports from the saved quotes. |
| `--find-edges` | Once every parcel is priced, spend spare questions on finding the gram where each band ends. |
| `--start-over` | Forget the saved quotes, as you should if the carrier changes its prices without a new edition. |

It prints the shortfall by reward and by country, where a negative one is a surplus, and saves these in the folder. A blank `_high` means that there's no upper bound yet.

| File | Has a row for each |
|-|-|
| parcels.csv | parcel, with its box, contents, weights and cost |
| shortfall.csv | reward in each country |
| bands.csv | run of weights in a zone that's known to have one price |
| left-out.csv | pledge or extra that can't be priced, with the reason |

It exits with 0 after a report, even one with ranges, and with 1 if the report leaves something out. 2 means a wrong option or setting, 3 that a server failed, and 4 trouble with the folder. If only price questions failed, it still reports what it knows before it exits with 3.

## What the servers have to offer
Each gets its token as `Authorization: Bearer`. Money is a number with at most two decimal places.

| Pledge server | Responds with |
|-|-|
| `GET /catalog` | `{currency, items: [{sku, grams, sides_mm}], rewards: [{name, items: [{sku, quantity}]}], boxes: [{name, empty_grams, max_grams, inside_mm, outside_mm}]}`. Each `_mm` is three numbers, and `max_grams` includes the box. |
| `GET /pledges` | `{items: [{id, reward, country, shipping_paid}], next}` |
| `GET /extras` | `{items: [{id, pledge, sku, quantity, shipping_paid}], next}` |

Ids are strings. Unless `next` is null, the next page is at `?cursor=NEXT`.

| Carrier | Responds with |
|-|-|
| `GET /rates` | `{carrier, edition, currency, cubic_mm_per_gram, max_billable_grams}`. This isn't counted as a question. |
| `POST /quotes` with `{country, billable_grams}` | `{edition, zone, price}`, or 422 with `{edition, reason: "not_served"}`, or 429 when the quota is used up |

A parcel's billable weight is its real weight or, if that's more, its outside volume divided by `cubic_mm_per_gram` and rounded up. The usual 5,000 cm³ to a kilogram is 5000.

## What's proved
These hold for every input. The prices assume that the carrier keeps to its own rule. That a zone whose quotes are seen to break it gets no prices is only tested.

- An exact price has a quote of that price, zone and edition on each side of its weight, or at it. A range covers every price that the zone's quotes leave possible.
- Every price and zone in a table comes from a quote of that table's edition. Following the carrier to a new edition is only tested.
- Packing puts each item that it's given into exactly one of the standard boxes, and no box is over its weight limit. Matching a pledge with its reward and extras, fitting items by size and choosing the smallest box are only tested.
- Each pledge becomes one order, which is either billed or listed with a problem. Each of a billed order's parcels gets the table's cost for its country and billable weight.
- If each cost is within its range, their real total is within the total's. The groups by reward and country add up to all the billed pledges and all that those paid. Collecting a group's costs is only tested.
- The one function that asks the carrier does so only after it has counted the question within the limit, and saved that count. Telling the day, and keeping the count through crashes and two runs at once, are only tested.
- The question that's chosen never has a price that's already known, and the planner always has one while a parcel that it's given has a range. How few questions it takes, and what happens when they fail, are only tested.

Reading the servers' answers, and writing the summary and spreadsheets, are only tested. The tests run the whole command against fake servers that fail, and test/campaign.py checks the built program's spreadsheets against the demo carrier's hidden prices.

NOTES.md has the open questions and the smaller rules.
