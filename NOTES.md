# Notes

## Open questions about the spec
None.

## Rules that must always hold
1. Every claim goes to the team of the first rule that matches it, or else to the fallback queue.
2. Trying a draft never changes live work, and nor does an import.
3. No draft, check, replay, import or activation uses up the memory that live work needs, before or
   after a restart with the same settings.
4. A claim that I've taken is mine: no activation moves it, and no other handler gets it.
5. Every move between teams and every reopening is on record, and no claim or record is ever lost or
   rewritten. Each record says what really happened, and who did it. So does the log of activations.
6. Only a resolved claim can be reopened. It's still the same claim, and it waits in just one queue.
7. In every table that's accepted, a rule is called dead exactly when no claim could fire it, and
   the gaps are exactly the claims that no rule matches.
8. A replay covers just the period that was asked for. Its counts add up exactly to the claims
   replayed, and each is the number of claims that really have it.
9. A saved replay's report and list agree, and stay the same whatever is imported, withdrawn or
   reopened later.
10. No replay counts a claim twice: a reference is never in more than one place among filed claims
    and standing imports, even when requests race.
11. No new reference begins or ends with white space.
12. An import is saved whole or not at all, even in a crash.
13. An activation that's refused changes nothing. One that's accepted finishes, unless it's replaced
    or live work itself fills the memory meanwhile, and it has then missed no waiting claim that
    follows the rules.
14. Only the head admin can change another admin, and there's always an enabled admin.

## Other rules
- A transferred, released or rerouted claim keeps its age, and so its place in a queue.
- A handler may hold several claims. Disabling their account or logging out doesn't release them.
- A replay of any period lets a table be activated, even an empty one. Gaps, dead rules and a poor
  replay don't block it.
- An activation routes 1,000 claims at once, and the rest in the background, during which it shows
  `"rerouting": true`. Until then a handler can take a claim from its old team, and it stays. If the
  clock is set back meanwhile, that lasts until the clock catches up, or another table is activated.
- A claim that's released after an activation is routed by the new table, unless it was ever
  transferred. That doesn't count toward the activation's `moved`.
- An activation that's replaced while it's rerouting stops, and the newer one routes all that's left.
- A team can't be edited.
- A load shift is measured against what really happened: the team that the rules gave each replayed
  claim. To compare two tables, replay both over the same period.
- A replay's period includes `from` but not `until`. Its `teams` leaves out any whose counts are all 0.
- A replay takes the claims and the imports as they were when it began. So one that overlaps a
  withdrawal may still count that import, and one that overlaps an import may not count it.
- An import's cells and column names aren't trimmed, and their case matters. Only a line with nothing
  on it is blank. A CR without an LF, or a quote inside a cell that isn't quoted, is broken CSV.
- An imported amount is written as it would be for filing, so `12.0` is 12, and `+12` and `012` are bad.
- A bad row's reference still counts against later rows, unless it has the wrong number of cells.
  Bad rows count toward the limit of 50,000.
- All amounts are in one currency.
- There's no list of products or regions, so a claim may have any. A table has a gap unless some rule
  takes those that it doesn't name.
- An empty list of products or regions matches nothing, and so does a minimum above the maximum. Such
  a rule is accepted, and reported as dead. A `null` in place of the list matches everything.
- Everyone who is signed in can see every claim, table, team and person.
- An admin chooses a person's first password, and can't reset it later. Any admin can add an admin, or
  promote someone to one. `ADMIN_NAME` ignores case, as a login does.
- Drafts and replays get 507 `no_room` once stored data is within 64 MiB of 70% of the memory limit.
- So does an import, before its rows are checked, and also if saving it would take the data that far.
  Within 32 MiB of that 70%, its file isn't even received, so a retry of a saved import gets 507 too.
- An activation gets 507 `no_room` unless 8 MiB would be left below that 70% if it moved every waiting
  claim that follows the rules, whichever it would really move. It asks for 200 to 400 bytes for
  each, and up to 4 KB more where there's a long history. Until it finishes, drafts, checks, replays
  and imports can't have the room that it still needs.
- Two imports' files are received at a time, and the others wait. Each has 10 minutes in all.
- Tables are checked one at a time, as they're saved or on request, and imports and activations wait
  in the same line. A check gets 507 `no_room` unless there's room below that 70% for 32 MiB and
  twice its report. Reports that are still being sent count.
- A check of over 200,000 areas and codes needs the 64 MiB that a draft does, beside what other
  requests hold. Without that it gets 507 `no_room`, even if it would turn out `too_intricate`.
- An idempotency key lasts a day, and a person who has 100,000 gets 429 for the next.
- There can be 1,000 teams beside the fallback team, and any number of tables, replays and imports.
