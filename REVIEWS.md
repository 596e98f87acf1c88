# Reviews

## 2027-01-08, at a4b54a6
One bug, of speed. I found no wrong figure, lost record or leak.

### What I tried
All of it was over HTTP, against `stet run` and Postgres 15 with its usual settings.
- 240 random histories of 45 steps, with every kind of movement, voids, gifts, shares, fixing, and
  valuations entered and taken back. After each step I compared the accounts, `withdrawn` and the rules
  for gifts and fixed bottles with a model of my own. Fixing the lists and collecting from them moved
  nothing, and entering a valuation again restored every list.
- Heirs, strangers and a dismissed clerk, another estate's ids, odd names and numbers, and pages of one.
- One find sent 8 times at once with one key, 24 departures of one bottle, 100 races of fixing against
  taking back a valuation, and a restart.
- 200,000 bottles in cases of 2, with 100 heirs who each have a gift of that wine. The slowest request was
  fixing the lists, at 8 s. Then large estates that are opened after others, which found the bug.

### Bug: once a new, large estate's lists are fixed, its heirs can't read them
**Input.** Every estate here has two heirs with a share of 1, and valued wines that are each found as
1,000 cases of 10.
1. Enter five estates of 200,000 bottles, and `POST /allotment` in each. Wait 75 s, so that Postgres has
   analyzed them by itself.
2. Enter a sixth, of 90,000 bottles. `GET /heirs/:heir_id/collection` takes 0.3 s.
3. `POST /allotment` there, and ask for either heir's list again.

**The right answer** is the list, in a second or two. The estate is under half of the quota, and README's
step 3 tells the executor to read the lists just then. A fixed list of an older, larger estate took 2.2 s.

**What it did.** A 504, `the request took too long`, after 30 s, for both heirs. It was the same two
minutes later, and after a restart. Fixing, releasing or selling 10,000 of that estate's bottles took 13
to 17 s each. After I ran `analyze` by hand, the list took 0.4 s, and that fixing 0.3 s.

It also shows with less data:
- **The quickest way to see it:** on an empty database, fix the lists of an estate of 120 bottles, and
  wait 70 s. Then enter one of 100,000, fix its lists, and read one. That was a 504 twice, and it cleared
  by itself after about a minute.
- Beside three estates with 300,120 fixed bottles in all, a new one of 25,000 (50 wines) took over 3 s
  for each fixed list, and still did 75 s later. Its proposal took 0.07 s.

### For the owner to decide
I saw each of these, and none is counted as a bug. They start from the ticket's estate: Ann and Bo, two
cases of Red, and bottles 13 to 15 of White. NOTES.md names the first five.
1. **A valuation can't be taken back once the lists are fixed,** though the ticket asks for a 204. With
   13 to 15 fixed to Bo, it's a 409, `still_fixed`, and the retracted figure stays in the accounts. The way
   around it loses the fixing. After releasing them, taking it back and entering 4,000 again, 13 and 15 were
   Ann's, and her payment had gone from 6,000 to -2,000. This is the open question in NOTES.md.
2. **A fixed bottle can leave a list with no line in `withdrawn`,** so an heir who corrects their copy as
   README's step 4 says will still expect it. With the lists fixed, each of these left Bo's `withdrawn`
   without his bottle 14:
   - White's find is voided.
   - Ann is given 3 White, and the lists are fixed again before Bo looks.
   - All of White is lost, and its valuation is taken back. It's then not in `awaiting_valuation` either.
3. **A clerk can hand one heir's gift to another, with no warning,** unless it's fixed. With a gift of 3
   White to Ann, handing 13 to 15 to Bo is a 201. She gets 12,000 in cash and no White, and her list still
   says that 3 are `awarded`. If White is valued at 0, she gets nothing for them.
4. **A bottle that's on no list can be refused as another heir's.** Fix the lists, lose all of White, take
   its valuation back, and void the loss. Handing 13 to Bo is a 409, `bottle 13 is on another heir's list`.
5. **The journal doesn't record valuations or fixing,** so nothing shows what was taken back or released.
6. **A clerk can change what a gift names, by renaming wines.** With a gift of 6 Red to Ann, a clerk swapped
   the two names. Her list then had a gift of 6 White, at 10,000 each, and the journal showed nothing.
7. **`DELETE /allotment` ignores a body or a query.** Sent `{"bottles": [1]}`, as `/allotment/releases`
   would be, it released all 15 bottles, which can't be undone.
