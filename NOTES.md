# Notes

## Open questions
None.

## Rules that must always hold
1. Every bottle is held, sold, lost or handed over, exactly once.
2. Every held bottle that has a valuation is on exactly one heir's collection list.
3. My gift is filled before anyone gets that wine as part of the remainder. It only shrinks if the
   wine runs short, and then in the executor's order.
4. Bottles that I collect early count toward my entitlement, and change nobody's entitlement.
5. My bottles and my payment come to exactly my entitlement, and the payments add up to exactly zero.
6. Only clerks record movements, and only the executor enters valuations, gifts and shares, takes a
   valuation back, and fixes or releases bottles. An heir sees only their own list, and nobody sees into
   an estate that they have no part in.
7. When mine is a wine's only gift, the unfixed bottles that it takes split no case if they needn't, and
   no whole case if an opened one would do. A partly fixed case counts as an opened one of what's unfixed.
   But the gift spares cases that are partly fixed to others, if entire cases and loose bottles would do.
8. Which bottles are chosen changes nobody's entitlement, and nor does fixing or releasing them.
9. Bottles valued at 0 never change anyone's payment, and those that aren't fixed go by the shares.
10. A bottle that's fixed to me stays on my list until it leaves the cellar or is struck off, the executor
    releases or moves it, or a gift runs out of other bottles.
11. While every listed bottle is fixed to the heir whose list it's on, collecting changes nobody's
    payment, and moves no other bottle.
12. A wine whose valuation has been taken back counts in nobody's figures until it's valued again.
13. If a valuation is taken back, and then the same one is entered, every list and payment is as it was.
14. While its wine has a valuation, a bottle that's fixed to me is on my list, collected by me, or in my
    `withdrawn`.
15. A request with a query parameter or a body that its route doesn't take changes nothing.

## Other rules
- Bottles of one wine are interchangeable and have one value, so each vintage and size is its own wine.
  Two wines of an estate can't have names that differ only by case, by spaces at either end, or by
  how an accent was typed. Any other difference, even in the spaces inside, makes another wine.
- A gift is a number of bottles of one wine, and an heir has at most one gift of each wine. The
  shrink order only compares gifts of the same wine, and a shrunken gift isn't made up.
- Gifts with the same order shrink in proportion. An odd bottle or cent goes to whoever lost most by
  rounding, and in a tie to the heir who was entered first.
- Collecting early doesn't save a gift from shrinking. The heir pays for what they have beyond it.
- A sale's proceeds go to the expenses, and aren't divided. If that leaves a gift's wine short, the gift
  shrinks, and the remainder doesn't make it good.
- A handover is recorded even if another heir's gift needs those bottles. The gift keeps its worth, and
  is made up in other bottles or in cash, at the expense of the heir who collected. For a wine that's
  valued at 0, it's only made up in other such bottles.
- A bottle that was collected early counts at its wine's latest valuation, as every other bottle does.
- A wine with no valuation is left out of the division, with its gifts and its handovers, and out of
  `withdrawn`. The proposal and every collection list name it, unless it has no gift and no bottle that's
  held or handed over.
- A valuation can't be taken back while any of the wine's held bottles is fixed. That's a 409, `still_fixed`.
- Fixed bottles that have left or been struck off don't stop a valuation from being taken back. If a void
  then puts one back, it's still fixed, but on no list until the next valuation. It can only be handed to
  the heir whose list it would then be on.
- The rest of the unfixed remainder goes out from the most valuable case or loose bottle down, each to whoever
  is owed most. A tie goes to the larger share. What's left of a case still counts as a case.
- The remainder splits the unfixed bottles of a case, whole or opened, only if no heir is still owed
  three quarters of their value.
- A proposal isn't saved, and reserves nothing. Any change to the estate can move every unfixed bottle,
  even an heir's collecting exactly their list. The service doesn't record the cash being paid.
- A fixed bottle stays with its heir however much that leaves them to pay, and counts as already
  allotted when the unfixed ones go out.
- The rest of a partly fixed case follows its fixed bottles, if they're all fixed to one heir, who is owed
  the rest's value.
- Fixing the lists again fixes a bottle that a gift has taken from another heir to the gift's heir. It no
  longer returns, and it drops out of the first heir's `withdrawn`, whether or not they've read that.
- A gift takes its heir's fixed bottles, then unfixed ones, then those that are fixed to others beyond
  their own gifts. So a gift that shrinks first still keeps the fixed bottles that it needs. If that
  can't fill every gift, the shrink order is applied to what each still lacks.
- If the unfixed bottles can't fill every gift, they go to those that shrink last.
- Only the heir is fixed, and not the `basis`. Which of an heir's bottles of a wine are called their
  gift can change, even when the lists are fixed.
- There's no proposal until some heir has a share above 0. That's a 409, `no_shares`.
- A clerk may hand over any unfixed bottle, whether or not it's on that heir's list. A fixed one only
  goes to the heir whose list it's on before the handover, or it's a 409, `not_theirs`. That heir doesn't
  depend on the shares, so fixed bottles can be handed over while nobody has one.
- A bottle stays fixed when it leaves, so a void puts it back as it was. It can then only be released
  with all the others, since naming a bottle that has left is a 409, `not_held`.
- `withdrawn` has one line for each wine and reason, in the order `sold`, `lost`, `gift` and `voided`. A
  bottle drops out of it once it's back on the list, released or fixed to someone else.
- A fixed bottle whose find is voided stays `voided` until `DELETE /allotment`, since naming it is a 404.
  It's struck off everywhere else.
- The journal doesn't record fixing, releasing or valuations, so a figure that's taken back isn't kept.
- A list has one line for each wine, case, basis and value of `fixed`.
- A movement takes all of its bottles or none. One that has already left is a 409, `not_held`.
- A movement is never edited or deleted, only voided, once. Voiding a sale, a loss or a handover puts
  its bottles back. A find can be voided while all of its bottles are held, which strikes them off.
- Each estate numbers its bottles and its cases from 1, and never uses a number again.
- The ids of wines, heirs and movements run across all estates, so a gap in them shows how many were
  added elsewhere, though not what they are.
- Heirs and wines aren't deleted. To leave an heir out, set their share to 0, remove their gifts and
  release their bottles.
- An account has one part in an estate, so an executor can't record movements. Staff see an estate's
  records only if they're appointed to it. A stranger gets 404, and the wrong part gets 403.
- The 400 for a query names the first parameter that the route doesn't have. Spaces in or around an empty
  body or `{}` don't count. A read ignores a body, and `/healthz` ignores a query.
- Each request is about as fast in a new estate as in an old one of that size, whatever other estates
  there are, and with no upkeep of the database.
- Staff can make a token for any account but the admin's. The journal names the account, whoever used it.
- An account's requests aren't limited, so hundreds at once on the largest estate delay other estates.
- Only this service may write to the database, which would let a bottle be struck off without a void.
- An estate can have 200,000 bottles, 20,000 wines, 20,000 gifts and 100 heirs. More is a 409,
  `over_quota`. A movement has up to 10,000 bottles, and a bottle is worth 0 to 1,000,000,000 cents.
- An estate can void movements of 400,000 bottles in any 24 hours. More is a 409, `over_quota`.
- A page of the journal lists at most 100,000 bottles, so it can be short and still have a `next`.
