# Reviews

## 2027-01-08, at a4b54a6
One bug, of speed. I found no wrong figure, lost record or leak.

### What I tried
All of it was over HTTP, against `stet run` and Postgres 15 with its usual settings.
- 240 random histories of 45 steps, with every kind of movement, voids, gifts, shares, fixing, and
  valuations entered and taken back. After each step I compared the accounts, `withdrawn` and the rules
  for gifts and fixed bottles with a model of my own. Fixing the lists and collecting from them moved
  nothing, and entering a valuation again restored every list.
- Heirs, strangers and a dismissed clerk, another estate's ids, odd names and numbers, and pages of one.
- One find sent 8 times at once with one key, 24 departures of one bottle, 100 races of fixing against
  taking back a valuation, and a restart.
- 200,000 bottles in cases of 2, with 100 heirs who each have a gift of that wine. The slowest request was
  fixing the lists, at 8 s. Then large estates that are opened after others, which found the bug.

### Bug: once a new, large estate's lists are fixed, its heirs can't read them
**Input.** Every estate here has two heirs with a share of 1, and valued wines that are each found as
1,000 cases of 10.
1. Enter five estates of 200,000 bottles, and `POST /allotment` in each. Wait 75 s, so that Postgres has
   analyzed them by itself.
2. Enter a sixth, of 90,000 bottles. `GET /heirs/:heir_id/collection` takes 0.3 s.
3. `POST /allotment` there, and ask for either heir's list again.

**The right answer** is the list, in a second or two. The estate is under half of the quota, and README's
step 3 tells the executor to read the lists just then. A fixed list of an older, larger estate took 2.2 s.

**What it did.** A 504, `the request took too long`, after 30 s, for both heirs. It was the same two
minutes later, and after a restart. Fixing, releasing or selling 10,000 of that estate's bottles took 13
to 17 s each. After I ran `analyze` by hand, the list took 0.4 s, and that fixing 0.3 s.

It also shows with less data:
- **The quickest way to see it:** on an empty database, fix the lists of an estate of 120 bottles, and
  wait 70 s. Then enter one of 100,000, fix its lists, and read one. That was a 504 twice, and it cleared
  by itself after about a minute.
- Beside three estates with 300,120 fixed bottles in all, a new one of 25,000 (50 wines) took over 3 s
  for each fixed list, and still did 75 s later. Its proposal took 0.07 s.

### For the owner to decide
I saw each of these, and none is counted as a bug. They start from the ticket's estate: Ann and Bo, two
cases of Red, and bottles 13 to 15 of White. NOTES.md names the first five.
1. **A valuation can't be taken back once the lists are fixed,** though the ticket asks for a 204. With
   13 to 15 fixed to Bo, it's a 409, `still_fixed`, and the retracted figure stays in the accounts. The way
   around it loses the fixing. After releasing them, taking it back and entering 4,000 again, 13 and 15 were
   Ann's, and her payment had gone from 6,000 to -2,000. This is the open question in NOTES.md.
2. **A fixed bottle can leave a list with no line in `withdrawn`,** so an heir who corrects their copy as
   README's step 4 says will still expect it. With the lists fixed, each of these left Bo's `withdrawn`
   without his bottle 14:
   - White's find is voided.
   - Ann is given 3 White, and the lists are fixed again before Bo looks.
   - All of White is lost, and its valuation is taken back. It's then not in `awaiting_valuation` either.
3. **A clerk can hand one heir's gift to another, with no warning,** unless it's fixed. With a gift of 3
   White to Ann, handing 13 to 15 to Bo is a 201. She gets 12,000 in cash and no White, and her list still
   says that 3 are `awarded`. If White is valued at 0, she gets nothing for them.
4. **A bottle that's on no list can be refused as another heir's.** Fix the lists, lose all of White, take
   its valuation back, and void the loss. Handing 13 to Bo is a 409, `bottle 13 is on another heir's list`.
5. **The journal doesn't record valuations or fixing,** so nothing shows what was taken back or released.
6. **A clerk can change what a gift names, by renaming wines.** With a gift of 6 Red to Ann, a clerk swapped
   the two names. Her list then had a gift of 6 White, at 10,000 each, and the journal showed nothing.
7. **`DELETE /allotment` ignores a body or a query.** Sent `{"bottles": [1]}`, as `/allotment/releases`
   would be, it released all 15 bottles, which can't be undone.

## 2027-01-08, at 5a24273
A second look at the same code, where the review above didn't go. One bug, of speed. I found no wrong
figure and no lost record. The bug above is still open, and I saw it again.

### What I tried
All of it was over HTTP, against Postgres 15 as `stet run` starts it.
- Which bottles go to whom, in 1,500 random estates of up to 8 steps each, with partly fixed cases and wines
  at 0. I checked rule 7 against every choice of cases, and README's order for taking other heirs' fixed
  bottles. Voiding a loss or a handover restored every list exactly.
- Two copies of the server on one database, with 8 callers retrying under their keys, while I killed one
  copy and cut the database's connections. The journal had each of 2,738 movements once, and agreed with
  the bottles. Killing the server while it fixed 200,000 bottles fixed none, and the retry worked.
- A key sent again with another body, by another account, and after its clerk was made an heir. Unknown
  and repeated fields, odd numbers, forged cursors, names that look alike, and the estate in README's example.
- 200,000 bottles with 20,000 gifts that shrink, with each case fixed to two heirs, and with every bottle
  collected. No request took over 4 s alone. Fixing also worked beside 30 readers, and beside 30 writers.
- Large, new estates in which nothing is fixed, which found the bug.

### Bug: a clerk can't record a large movement in a new, large estate, though nothing in it is fixed
It looks akin to the bug above. But it needs no fixing, and it stops writes, so test a cure against both.

**Input.** Every estate here has two heirs with a share of 1, and valued wines that are each found as
1,000 cases of 10.
1. Enter estates of up to 200,000 bottles, until there are about 2,500,000 in all. Run `analyze bottle`, so
   that Postgres's statistics are up to date.
2. Enter one more, of 200,000 bottles, and wait 70 s.
3. `POST /handovers` there, with bottles 190,001 to 200,000.

**The right answer** is a 201 within a second or so. NOTES.md allows an estate 200,000 bottles, and a
movement 10,000.

**What it did.** A 503, `it can't be done now`, after 30 s, with nothing recorded. It was the same after a
restart, and for a sale of those bottles. In another such estate, a handover of 180,001 to 190,000 was a 503
too. Selling its last 1,000 bottles took 5 s, against 0.1 s for its first 1,000, and voiding its last find
took 27 s. After I ran `analyze` by hand, a handover of 10,000 took 0.6 s, and voiding a find 0.3 s.

**With less data it's only slow.** Enter five estates of 200,000, fix nothing, wait 130 s, and enter one of
90,000. Selling every ninth bottle took 6 to 7 s, and voiding the last find 11 s.

### For the owner to decide
I saw each of these, and none is counted as a bug, since README.md or NOTES.md allows it. Unless it says
otherwise, Ann and Bo have a share of 1 each, and a bottle is worth 10,000 cents.
1. **Promising an heir one bottle can make another's gift split that case, when nothing need be split.**
   Find cases of 12 and 6, and 6 loose bottles. Give Ann a share of 0 and a gift of 12, and fix bottle 1 to Bo.
   Ann gets 2 to 12 and a loose bottle, so case 1 is on both lists. The case of 6 and the loose bottles make up
   her gift exactly, and would leave Bo all of case 1, with the same payments. Rule 7 allows this, since it
   counts only a case's unfixed bottles. But the ticket on sparing cases said that such a gift "splits no
   case, not even an opened one".
2. **An heir with a share can get none of the wine that's valued at 0, and no cash for it.** With shares of 3
   and 1, and one case of 12 at 0, Ann gets all 12. Rule 9 says that such bottles go by the shares, which
   would give Bo 3, but keeping the case together comes first.
3. **The remainder can split a case when whole ones would divide exactly.** With two cases of 6 at 15,000
   and three at 10,000, it splits one of the three. Two for Ann and three for Bo need no split and no cash.
4. **An heir who is left out as NOTES.md says still gets their fixed bottles, and a bill.** Fix the lists of
   two cases of 6, and set Bo's share to 0. He keeps case 2, and pays 60,000. NOTES.md doesn't say to release
   his bottles too.
5. **Replacing the token of someone who leaves the staff may not shut them out.** One staff account made a
   second, and its token. After the first's token was replaced, the second could still make itself an
   executor's token. No route lists accounts, removes one or changes its role.
6. **An heir can learn of a wine that only another heir's gift names.** Give Ann a gift of a wine that has no
   valuation and no bottles. Its name then appears in Bo's `awaiting_valuation`.
7. **A filter that a list doesn't have is ignored, with a 200.** `GET /bottles?fixed_to=…` and `?wine=…` list
   every bottle, so an executor who releases what they return would release other heirs' too. An unknown
   field in a find or a loss is a 400, but `POST /allotment` with `{"bottles": [1]}` fixes every list.
