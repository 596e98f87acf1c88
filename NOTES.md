# Notes

## Open questions
The spec is silent on these. Each has the answer that the service gives today.
1. **Who bears a sale for expenses?** The proceeds go to the expenses, and aren't divided. If the
   wine was promised as a gift and now runs short, the gift shrinks, and the remainder doesn't make
   it good. Some wills charge expenses to the remainder first, so the executor should sell others.
2. **What if one heir collected bottles that another's gift needs?** The handover is recorded, since
   it has happened. The gift keeps its worth, and is made up in other bottles or in cash, at the
   expense of the heir who collected.
3. **When may a case be split?** For the remainder, only if no heir is still owed three quarters of
   its value. A lower bar would split fewer cases, and make the cash payments larger.
4. **Which valuation counts for a bottle that was collected early?** The latest, as for every other
   bottle, and not the one on the day of the handover.
5. **What about a wine with no valuation yet?** It's left out of the division, with its gifts and its
   handovers, and the proposal and every collection list name it, so that nobody takes them as final.

## Rules that must always hold
1. Every bottle is held, sold, lost or handed over, exactly once.
2. Every held bottle that has a valuation is on exactly one heir's collection list.
3. My gift is filled before anyone gets that wine as part of the remainder. It only shrinks if the
   wine runs short, and then in the executor's order.
4. Bottles that I collect early count toward my entitlement, and change nobody's entitlement.
5. My bottles and my payment come to exactly my entitlement, and the payments add up to exactly zero.
6. Only clerks record movements, and only the executor enters valuations, gifts and shares. An heir
   sees only their own list, and nobody sees into an estate that they have no part in.
