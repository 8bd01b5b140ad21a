# Notes

## Open questions about the spec
- **What does activating a table do to claims that are waiting?** The spec only protects claimed
  jobs. We route the waiting ones again by the new table, apart from any that a handler has
  transferred, since the rules would often bounce those straight back.
- **Must a table be replayed before it's switched on?** We say yes, and refuse otherwise. Gaps, dead
  rules and a poor replay don't block it: they're for the analyst to weigh.
- **What is a load shift measured against?** Against what happened: the team that the rules really
  gave each replayed claim. To compare two tables, replay both over the same period.
- **Is there a list of products and regions?** The spec gives none, so a claim may have any. A table
  therefore has a gap unless some rule takes the products and regions that it doesn't name.

## Rules that must always hold
1. Every claim goes to the team of the first rule that matches it, or else to the fallback queue.
2. Trying a draft never changes live work.
3. A claim that I've taken is mine: no activation moves it, and no other handler gets it.
4. Every move between teams is on record, and no claim or record is ever lost or rewritten.
5. A replay's counts add up exactly to the claims replayed.
6. A rule is called dead exactly when no claim could fire it, and the gaps are exactly the claims
   that no rule matches.
