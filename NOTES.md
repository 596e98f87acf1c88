# Notes

## Open questions
None.

## Rules that must always hold
1. Every bottle is held, sold, lost or handed over, exactly once.
2. Every held bottle that has a valuation is on exactly one heir's collection list.
3. My gift is filled before anyone gets that wine as part of the remainder. It only shrinks if the
   wine runs short, and then in the executor's order.
4. Bottles that I collect early count toward my entitlement, and change nobody's entitlement.
5. My bottles and my payment come to exactly my entitlement, and the payments add up to exactly zero.
6. Only clerks record movements, and only the executor enters valuations, gifts and shares. An heir
   sees only their own list, and nobody sees into an estate that they have no part in.
7. When mine is a wine's only gift, it splits no case if it needn't, and no whole case if an opened
   one would do.
8. Which bottles are chosen changes nobody's entitlement.
9. Bottles valued at 0 go by the shares, and never change anyone's payment.

## Other rules
- Bottles of one wine are interchangeable and have one value, so each vintage and size is its own wine.
  Two wines of an estate can't have names that differ only by case, by spaces at either end, or by
  how an accent was typed. Any other difference, even in the spaces inside, makes another wine.
- A gift is a number of bottles of one wine, and an heir has at most one gift of each wine. The
  shrink order only compares gifts of the same wine, and a shrunken gift isn't made up.
- Gifts with the same order shrink in proportion. An odd bottle or cent goes to whoever lost most by
  rounding, and in a tie to the heir who was entered first.
- Collecting early doesn't save a gift from shrinking. The heir pays for what they have beyond it.
- A sale's proceeds go to the expenses, and aren't divided. If that leaves a gift's wine short, the gift
  shrinks, and the remainder doesn't make it good.
- A handover is recorded even if another heir's gift needs those bottles. The gift keeps its worth, and
  is made up in other bottles or in cash, at the expense of the heir who collected. For a wine that's
  valued at 0, it's only made up in other such bottles.
- A bottle that was collected early counts at its wine's latest valuation, as every other bottle does.
- A wine with no valuation is left out of the division, with its gifts and its handovers. The proposal
  and every collection list name it.
- The rest of the remainder goes out from the most valuable case or loose bottle down, each to whoever
  is owed most. A tie goes to the larger share. What's left of a case still counts as a case.
- The remainder splits a case, whole or opened, only if no heir is still owed three quarters of its value.
- A proposal isn't saved, and reserves nothing. Any change to the estate can change every list, and
  the service doesn't record the cash being paid. Even an heir who collects exactly their list can
  change the others' bottles and cash, or get another bottle.
- There's no proposal until some heir has a share above 0. That's a 409, `no_shares`.
- A clerk may hand over any held bottle, whether or not it's on that heir's list.
- A movement takes all of its bottles or none. One that has already left is a 409, `not_held`.
- A movement is never edited or deleted, only voided, once. Voiding a sale, a loss or a handover puts
  its bottles back. A find can be voided while all of its bottles are held, which strikes them off.
- Each estate numbers its bottles and its cases from 1, and never uses a number again.
- The ids of wines, heirs and movements run across all estates, so a gap in them shows how many were
  added elsewhere, though not what they are.
- Heirs and wines aren't deleted. To leave an heir out, set their share to 0 and remove their gifts.
- An account has one part in an estate, so an executor can't record movements. Staff see an estate's
  records only if they're appointed to it. A stranger gets 404, and the wrong part gets 403.
- Staff can make a token for any account but the admin's. The journal names the account, whoever used it.
- An account's requests aren't limited, so hundreds at once on the largest estate delay other estates.
- Only this service may write to the database, which would let a bottle be struck off without a void.
- An estate can have 200,000 bottles, 20,000 wines, 20,000 gifts and 100 heirs. More is a 409,
  `over_quota`. A movement has up to 10,000 bottles, and a bottle is worth 0 to 1,000,000,000 cents.
- An estate can void movements of 400,000 bottles in any 24 hours. More is a 409, `over_quota`.
- A page of the journal lists at most 100,000 bottles, so it can be short and still have a `next`.
