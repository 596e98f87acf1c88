# Notes

## Rules that must always hold
1. Every bottle is held, sold, lost or handed over, exactly once.
2. Every held bottle that has a valuation is on exactly one heir's collection list.
3. My gift is filled before anyone gets that wine as part of the remainder. It only shrinks if the
   wine runs short, and then in the executor's order.
4. Bottles that I collect early count toward my entitlement. Neither that, nor which bottles are chosen,
   fixed or released, changes anyone's entitlement.
5. My bottles and my payment come to exactly my entitlement, and the payments add up to exactly zero.
6. Only clerks record movements, and only the executor enters valuations, gifts and shares, takes a
   valuation back, and fixes or releases bottles. An heir sees only their own list, and nobody sees into
   an estate that they have no part in.
7. When mine is a wine's only gift, the unfixed bottles that it takes split no case if they needn't, and
   no whole case if an opened one would do. A partly fixed case counts as an opened one of what's unfixed.
   But the gift spares cases that are partly fixed to others, if entire cases and loose bottles would do.
8. Bottles valued at 0 never change anyone's payment, and those that aren't fixed go by the shares.
9. A bottle that's fixed to me stays on my list until it leaves the cellar or is struck off, the executor
   releases or moves it, or a gift runs out of other bottles. While it's fixed to me and its wine has a
   valuation, it's on my list, collected by me, or in my `withdrawn`.
10. While every listed bottle is fixed to the heir whose list it's on, collecting changes nobody's
    payment, and moves no other bottle.
11. A wine with no valuation, whether it never had one or that was taken back, is left out of everyone's
    figures, list and `withdrawn`, with its gifts and its handovers. If a valuation is taken back, and then
    the same one is entered, every list and payment is as it was.
12. A request with a query parameter or a body that its route doesn't take changes nothing.

## Other rules

### Wines and gifts
- Bottles of one wine are interchangeable and have one value, so each vintage and size is its own wine.
  Two wines of an estate can't have names that differ only by case, by spaces at either end, or by
  how an accent was typed. Any other difference, even in the spaces inside, makes another wine.
- A wine is only named in `awaiting_valuation`, of the proposal and of every list, if it has a gift, or a
  bottle that's held or handed over.
- An heir has at most one gift of each wine, and the shrink order only compares gifts of the same wine.
- A shrunken gift isn't made up from the remainder, even if a sale left the wine short. A sale's proceeds go
  to the expenses, and aren't divided.
- An odd bottle or cent goes to whoever lost most by rounding, and in a tie to the heir who was entered first.
- A gift that shrinks first still keeps its heir's fixed bottles that it needs. If the other bottles can't
  fill every gift, the shrink order is applied to what each still lacks. The unfixed ones go to the gifts
  that shrink last.

### Collecting early
- A bottle that was collected early counts at its wine's latest valuation, and doesn't save a gift from
  shrinking. The heir pays for what they have beyond it.
- A handover is recorded even if another heir's gift needs those bottles. The gift keeps its worth, and
  is made up in other bottles or in cash, at the expense of the heir who collected. For a wine that's
  valued at 0, it's only made up in other such bottles.
- Handing a fixed bottle to the wrong heir is a 409, `not_theirs`. The right one is whoever's list it's on
  before the handover, or would be on if its wine were valued. That doesn't depend on the shares, so fixed
  bottles can be handed over while nobody has one.

### The remainder and the lists
- There's no proposal until some heir has a share above 0. That's a 409, `no_shares`.
- The rest of the unfixed remainder goes out from the most valuable case or loose bottle down, each to whoever
  is owed most. A tie goes to the larger share. What's left of a case still counts as a case.
- The remainder splits the unfixed bottles of a case, whole or opened, only if no heir is still owed
  three quarters of their value.
- A list has one line for each wine, case, basis and value of `fixed`.
- `withdrawn` has one line for each wine and reason, in the order `sold`, `lost`, `gift` and `voided`. A
  bottle drops out of it once it's back on the list, released or fixed to someone else.

### Fixed bottles
- Only the heir is fixed, and not the `basis`. Which of an heir's bottles of a wine are called their
  gift can change, even when the lists are fixed.
- A bottle stays fixed when it leaves or is struck off, so voiding its departure puts it back as it was.
  Meanwhile only `DELETE /allotment` releases it. Naming one that has left is a 409, `not_held`, and one
  that's struck off is a 404.
- Such a bottle doesn't stop a valuation from being taken back. If a void then puts it back, it's still
  fixed, but on no list until the next valuation.

### Movements
- A movement takes all of its bottles or none. One that has already left is a 409, `not_held`.
- Voiding a sale, a loss or a handover puts its bottles back. A find can be voided while all of its bottles
  are held, which strikes them off.
- Each estate numbers its bottles and its cases from 1, and never uses a number again.

### Access
- An account has one part in an estate, so an executor can't record movements. Staff see an estate's
  records only if they're appointed to it. A stranger gets 404, and the wrong part gets 403.
- The ids of wines, heirs and movements run across all estates, so a gap in them shows how many were
  added elsewhere, though not what they are.
- Spaces in or around an empty body or `{}` don't count.
- Only this service may write to the database, which would let a bottle be struck off without a void.

### Limits
- An estate can have 200,000 bottles, 20,000 wines, 20,000 gifts and 100 heirs, and can void movements of
  400,000 bottles in any 24 hours. More is a 409, `over_quota`.
- A movement has up to 10,000 bottles, and a bottle is worth 0 to 1,000,000,000 cents.
- A page of the journal lists at most 100,000 bottles, so it can be short and still have a `next`.
- A new estate's speed doesn't depend on what other estates there are, or on any upkeep of the database.
- An account's requests aren't limited, so hundreds at once on the largest estate delay other estates.
