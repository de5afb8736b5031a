# Review of 2027-01-09, at 5fa8caa
Two bugs, both about cost. No wrong answer and no panic was found.

## What was tried
All of it went through an optimized program that adds the package as a user would.
- About 720,000 random questions of up to nine steps, asked in full, many with a rounding. Presence, routes, suggestions, sets, counts and rounded bounds all agreed with a separate model, written for this review. Of partial matches and no-source answers, it only checked that there was no candidate.
- Odd CSV, JSON records and JSON steps, such as byte order marks, stray quotes, repeated fields and two tests in one condition. Each was read rightly or refused.
- Rounding negative, tiny and huge numbers, with exponents up to 2^56.
- Times for 400,000 records with all different bounds, 40 filters, 30,000 overwrites, long lists, and joins among steps that remove duplicates.

## Bugs
### 1. A question about a filter runs out of memory if joins and duplicate removals follow it
This is an export of each customer's latest order, visit, email and payment.

**Input.** `customers` has `id,spend` and two records, `0,250` and `1,80`. `orders` has `customer,orders_no`, with 100 records for each customer, numbered from 0. `visits`, `emails` and `payments` are the same, with `visits_no` and so on. That's 802 records in all. The first step is:

    {"filter": {"column": "spend", "test": {"at_least": 100}}}

Then come these two, for each of the four tables:

    {"join": {"table": "orders", "on": [["id", "customer"]]}}
    {"deduplicate": {"key": ["id"], "keep": "last"}}

Call `explain` with `{"id": 1}`.

**Right answer.** Lost at step 0, with the suggestion spend at least 80, at once. README.md says that finding a suggestion can cost as much as the changed pipeline, or a run without the filter. That run takes 0.2 ms, and no step of it receives more than 200 rows.

**What it did.** It gave no answer, and was stopped at about 10 GB, after 4 seconds. With 50 records for each customer it answered, using 6.3 GB. With three tables and 200 each, it took 6 seconds and 6.5 GB. With the filter written as a `filter_any`, which gets no suggestion, the question above takes 0.3 ms.

**One removal and one join are enough to make it slow.** For each i below 64,000, `customers` has id, spend and age i, region i mod 4, and plan 1 for the last ten and otherwise 0. `offers` has offer i and region i mod 4. The steps keep spend at least 63,990, keep the last row for each region, join offers on region, and keep age at least 63,990. `explain` with `{"plan": 0}` should give 63,990 losses and no suggestion in under a second, since a run without the first filter takes 0.07 seconds. It took 170 seconds. With 16,000 records in each table, it took 8.

### 2. `describe` takes gigabytes for a full answer if a later filter has a long list
**Input.** For each i below 100,000, `customers` has the email `user{i}@example.com`, spend 50, and the town "Hull" if i mod 5 is 0, or else "York". Step 0 keeps spend at least 100. Step 1 keeps email `one_of` the 20,000 addresses whose i mod 5 is 1. Call `explain_in_full` with `{"town": "Hull"}`, and `describe` the answer.

**Right answer.** A few megabytes of text, in about a second. There are 20,000 routes, each with two obstacles and three columns, and the list is 0.5 MB. README.md gives 500 MB for asking about 60,000 routes, and names no such cost of putting them into words.

**What it did.** It was stopped at about 10 GB, after 23 seconds. With half of the records and half of the list, the question took 0.14 seconds, and `describe` took 8 seconds to return 2.4 GB of text, in which every route repeats the whole list.

## For the owner to decide
Each of these was seen, and follows README.md or NOTES.md, but could hurt a user.
- **The words leave out how many described rows a change admits.** With two customers in Hull below the bound, `{"town": "Hull"}` says "a rerun produces the row, and admits 0 other rows", though the export gains two. With a broad description that could be thousands. Only the data and the JSON have `expected_rows`.
- **A rule that corrects a value makes every record a candidate.** With "overwrite name with Zed when name = Zedd", and nobody of either name, `{"name": "Zed"}` is `:lost` and lists every customer as not meeting the condition. Nothing says that there's no such customer.
- **Taking one suggestion can rule out the next.** An exception for a null spend turns the filter into a `filter_any`. A customer who spends 83.17 then gets no suggestion and no set, and rounding spend is refused.
- **A bound that can't be rounded is offered unrounded, with no word of why.** Bo spends 83.17 and Cy 81, they share a home, and the last row for each home is kept. Spend by 10 offers at least 83.17. This is the open question in NOTES.md.
- **A number doesn't match the same digits read as text.** If a CSV's `id` isn't listed in `numbers`, `{"id": 7}` says that no source record could have produced the row, while the row is in the output with "7".
- **Sets that all fail can take minutes, and nothing cuts a question short.** README.md's 4 seconds for 10,000 records became 114 seconds for 40,000.
- **One customer can have a million routes.** Asking in full about bug 1's first pipeline, with three tables of 100 records for each customer, gives a route for every combination. With `describe`, that took 5.7 GB and made 820 MB of text, for one loss among 602 records.

# Second review of 2027-01-09, at 6af4d43
Three more bugs, all about cost. No wrong answer and no panic was found. The code hasn't changed since the review above, so its two bugs are still open.

## What was tried
This review looked where the first didn't, again through an optimized program that adds the package.
- 100,000 random questions of up to eight steps, asked in full, of which 14,000 gave partial matches and 40,000 no source. A separate model confirmed each loss's row and reason, and each search's count. It didn't check that the partial matches were complete.
- 13,000 of those described a missing row that the pipeline makes if its filters, anti joins and duplicate removals are left out. Each had a route to the output from just that row's records.
- Each question was asked again with its description reversed and a step that does nothing. The losses and searches were the same. Each first answer and pipeline survived a trip through JSON, and the words listed as many losses and routes as the data.
- The words for about 30 questions were read, with broken keys, orphaned records, empty tables, minus zero and odd column names.
- Times for large lookup tables, keys of two columns, one record with most of the partners, thousands of corrections to a key, and long or patterned ids.

## Bugs
### 3. Unrelated steps before a join multiply the cost of its table
This is an export that cleans its columns and then looks up each customer's country.

**Input.** For each i below 100, `customers` has the name `n{i}`, the postcode `P{i}`, spend 50 if i is 1 or else 200, and "N/A" in 100 more columns, `c0` to `c99`. For each i below 1,000,000, `postcodes` has the postcode `P{i}`, and the country "Wales" if i mod 10 is 0 or else "England". Each of the 100 columns gets a step like this:

    {"overwrite": {"column": "c0", "to": {"value": null}, "when": {"column": "c0", "test": {"equals": "N/A"}}}}

Then come these two:

    {"join": {"table": "postcodes", "on": [["postcode", "postcode"]]}}
    {"filter": {"column": "spend", "test": {"at_least": 100}}}

Call `explain` with `{"name": "n1", "country": "England"}`.

**Right answer.** One loss at the filter and the suggestion spend at least 50, in about 2 seconds and 650 MB, which is what it takes without the cleaning steps. They touch only 100 rows, and no column that's described, joined on or filtered. NOTES.md's rule 8 says that such columns never multiply a question's cost, and README.md says that they only add to it. The whole pipeline runs in 0.4 seconds.

**What it did.** It gave that answer after 91 seconds, using 10.4 GB. With 50 cleaned columns it took 46 seconds and 5.5 GB. With 100 renames in place of the overwrites, it took 9 seconds and 10.2 GB. With `{"name": "n1"}` alone, it takes 1.4 seconds and 540 MB.

### 4. `explain` takes minutes if a filter guards a many-to-many join, and a later key uses both sides
This is a price list of every product for the gold customers, with any deal that a customer has on a product.

**Input.** For each i below 50,000, `customers` has id i, and the plan "gold" if i is below 10 or else "basic". `products` has one column, `product`, from 0 to 9,999. For each i from 10 to 49,999, `deals` has id i, product i mod 10,000 and discount 10. The steps are:

    {"filter_any": [{"column": "plan", "test": {"equals": "gold"}}]}
    {"join": {"table": "products", "on": []}}
    {"join": {"table": "deals", "on": [["id", "id"], ["product", "product"]], "kind": "left"}}

Call `explain` with `{"discount": 10}`.

**Right answer.** 49,990 customers lost at the filter and their deals at the last join, in a second or two. The pipeline runs in 0.1 seconds, and `{"plan": "basic"}` finds the same customers in 0.4. None of README.md's three costly cases applies, since there's no overwrite, and a `filter_any` has no change to try.

**What it did.** It gave that answer after 147 seconds. With 20,000 customers and 5,000 products it took 27, and with 10,000 and 2,500 it took 6. With the simple filter id below 10, it took 133 seconds, though the first change works and adds only 10,000 rows.

### 5. `explain_in_full` takes minutes if the lost rows are duplicates of a row with many partners
This is an export of each email's latest order. A shop's walk-in account has most of the orders, and like its guests it has no email.

**Input.** `customers` has `id,email,spend,town`. The first record is `0,,5000,York`, and for each i from 1 to 5,000 there's `{i},,50,Hull`. `orders` has `order,customer`, with 20,000 orders for customer 0 and then one for each other customer. The steps are:

    {"filter": {"column": "spend", "test": {"at_least": 100}}}
    {"deduplicate": {"key": ["email"], "keep": "last"}}
    {"join": {"table": "orders", "on": [["id", "customer"]]}}
    {"deduplicate": {"key": ["id"], "keep": "last"}}

Call `explain_in_full` with `{"town": "Hull"}`.

**Right answer.** 5,000 routes of one obstacle each, and the suggestion spend at least 50, in well under a second. README.md says that asking in full costs the ordinary question and a few more runs, which here take 0.05 and 0.02 seconds. None of its three exceptions applies: the routes are few, each lost row has one partner, and no set is tried.

**What it did.** It gave that answer after 150 seconds. With 2,000 guests and 10,000 walk-in orders it took 28. Without the last step, it takes 0.07 seconds.

## For the owner to decide
Each of these was seen, and follows README.md or NOTES.md, but could hurt a user.
- **An unrelated rule can hide a broken join key.** Cy's town is "york", and a left join's table has "York" in the North. `{"name": "Cy", "region": "North"}` rightly says that he has no partner for "york". Add "overwrite region with North when town = Leeds", and the only loss is that he doesn't meet that condition. The join isn't mentioned, even in full.
- **An overwrite that makes a row fail a later step isn't named.** With "overwrite spend with 0 when town = Hull" before "spend at least 100", asking for Bo of Hull blames only the filter, and suggests spend at least 0. It's the same when an overwrite spoils a join's key. The only clue is the changed value in the printed row.
- **No change is offered where an exception would work.** Bo spends 80 and Cy 90, they share an email, and the last row for each email is kept after "spend at least 100". For Bo there's no suggestion and no set, since a lower bound admits Cy. But "spend at least 100, or equal to 80" produces his row.
- **Corrections to a join's key can be costly.** With 100,000 customers and orders, and 200 steps like "overwrite id with 1 when id = 99800" before the join, asking for customer 1's order listed every customer as lost. That took 41 seconds and 2.8 GB, against 2.5 seconds and 130 MB for a run.
