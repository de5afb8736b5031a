# Review of 2027-01-09, at 5fa8caa
Two bugs, both about cost. No wrong answer and no panic was found.

## What was tried
All of it went through an optimized program that adds the package as a user would.
- About 720,000 random questions of up to nine steps, asked in full, many with a rounding. Presence, routes, suggestions, sets, counts and rounded bounds all agreed with a separate model, written for this review. Of partial matches and no-source answers, it only checked that there was no candidate.
- Odd CSV, JSON records and JSON steps, such as byte order marks, stray quotes, repeated fields and two tests in one condition. Each was read rightly or refused.
- Rounding negative, tiny and huge numbers, with exponents up to 2^56.
- Times for 400,000 records with all different bounds, 40 filters, 30,000 overwrites, long lists, and joins among steps that remove duplicates.

## Bugs
### 1. A question about a filter runs out of memory if joins and duplicate removals follow it
This is an export of each customer's latest order, visit, email and payment.

**Input.** `customers` has `id,spend` and two records, `0,250` and `1,80`. `orders` has `customer,orders_no`, with 100 records for each customer, numbered from 0. `visits`, `emails` and `payments` are the same, with `visits_no` and so on. That's 802 records in all. The first step is:

    {"filter": {"column": "spend", "test": {"at_least": 100}}}

Then come these two, for each of the four tables:

    {"join": {"table": "orders", "on": [["id", "customer"]]}}
    {"deduplicate": {"key": ["id"], "keep": "last"}}

Call `explain` with `{"id": 1}`.

**Right answer.** Lost at step 0, with the suggestion spend at least 80, at once. README.md says that finding a suggestion can cost as much as the changed pipeline, or a run without the filter. That run takes 0.2 ms, and no step of it receives more than 200 rows.

**What it did.** It gave no answer, and was stopped at about 10 GB, after 4 seconds. With 50 records for each customer it answered, using 6.3 GB. With three tables and 200 each, it took 6 seconds and 6.5 GB. With the filter written as a `filter_any`, which gets no suggestion, the question above takes 0.3 ms.

**One removal and one join are enough to make it slow.** For each i below 64,000, `customers` has id, spend and age i, region i mod 4, and plan 1 for the last ten and otherwise 0. `offers` has offer i and region i mod 4. The steps keep spend at least 63,990, keep the last row for each region, join offers on region, and keep age at least 63,990. `explain` with `{"plan": 0}` should give 63,990 losses and no suggestion in under a second, since a run without the first filter takes 0.07 seconds. It took 170 seconds. With 16,000 records in each table, it took 8.

### 2. `describe` takes gigabytes for a full answer if a later filter has a long list
**Input.** For each i below 100,000, `customers` has the email `user{i}@example.com`, spend 50, and the town "Hull" if i mod 5 is 0, or else "York". Step 0 keeps spend at least 100. Step 1 keeps email `one_of` the 20,000 addresses whose i mod 5 is 1. Call `explain_in_full` with `{"town": "Hull"}`, and `describe` the answer.

**Right answer.** A few megabytes of text, in about a second. There are 20,000 routes, each with two obstacles and three columns, and the list is 0.5 MB. README.md gives 500 MB for asking about 60,000 routes, and names no such cost of putting them into words.

**What it did.** It was stopped at about 10 GB, after 23 seconds. With half of the records and half of the list, the question took 0.14 seconds, and `describe` took 8 seconds to return 2.4 GB of text, in which every route repeats the whole list.

## For the owner to decide
Each of these was seen, and follows README.md or NOTES.md, but could hurt a user.
- **The words leave out how many described rows a change admits.** With two customers in Hull below the bound, `{"town": "Hull"}` says "a rerun produces the row, and admits 0 other rows", though the export gains two. With a broad description that could be thousands. Only the data and the JSON have `expected_rows`.
- **A rule that corrects a value makes every record a candidate.** With "overwrite name with Zed when name = Zedd", and nobody of either name, `{"name": "Zed"}` is `:lost` and lists every customer as not meeting the condition. Nothing says that there's no such customer.
- **Taking one suggestion can rule out the next.** An exception for a null spend turns the filter into a `filter_any`. A customer who spends 83.17 then gets no suggestion and no set, and rounding spend is refused.
- **A bound that can't be rounded is offered unrounded, with no word of why.** Bo spends 83.17 and Cy 81, they share a home, and the last row for each home is kept. Spend by 10 offers at least 83.17. This is the open question in NOTES.md.
- **A number doesn't match the same digits read as text.** If a CSV's `id` isn't listed in `numbers`, `{"id": 7}` says that no source record could have produced the row, while the row is in the output with "7".
- **Sets that all fail can take minutes, and nothing cuts a question short.** README.md's 4 seconds for 10,000 records became 114 seconds for 40,000.
- **One customer can have a million routes.** Asking in full about bug 1's first pipeline, with three tables of 100 records for each customer, gives a route for every combination. With `describe`, that took 5.7 GB and made 820 MB of text, for one loss among 602 records.
