# Reviews

## 2027-01-09, of 609427a

### Bugs

**1. After a restart, imports that were accepted stop all live work, or the server won't start.**

- Input: start with `STET_MEMORY=512M`, add the team `motor` and a handler, file a few claims and take
  one. Import 210 files of 4,100 rows, each row like `H-0000001,car,north,5,motor,motor,2020-01-01`
  with its own reference. All get 201, and filing still works. Stop the server with SIGTERM, and start
  it with the same settings.
- Right answer: live work goes on, as it did before the restart. Rule 11 in NOTES.md says that an
  import "never uses up the memory that live work needs". README.md says that an import that would is
  refused with 507 `no_room`, and that any import can be withdrawn.
- What it did: filing, taking, resolving and logging in all got 507, as did some withdrawals. A second
  restart didn't help. It logged 393 MB in use at startup, though imports should stop at about 294.

It depends on the size of the files. In these runs, they were sent until one got `no_room`:

| `STET_MEMORY` | Rows in a file | Files accepted | After a restart |
|-|-|-|-|
| 1G | 4,100 | 533 | The server exits with 2: "the loaded data leaves no room to serve requests" |
| 1G | 5,000, 10,000 or 33,000 | 441, 234 or 62 | Filing, taking and resolving get 507 |
| 512M | 1,100 or 5,000 | 895 or 189 | Filing, taking and resolving get 507 |
| 512M | 10,000 or 50,000 | 98 or 16 | Live work goes on |

No data was lost: with 2G, the first of those started, and had all its claims.

**2. Drafts that were accepted do the same.**

- Input: with `STET_MEMORY=512M`, post a table of 260 rules until it gets `no_room`, which takes about
  3,370. Rule N is `{"team": "motor", "products": ["pN"], "regions": ["north", "south"]}`. Filing still
  works. Restart as above.
- Right answer: live work goes on. Rule 2 says that trying a draft never uses up its memory.
- What it did: filing got 507, with 448 MB in use at startup. With rules like
  `{"team": "motor", "max_cents": N}`, 6,202 drafts were accepted, and the server then wouldn't start.
  Filling memory with replays, or with tables of 12 rules and 3,000 postcodes, did no such harm.

### For the owner to decide

Each of these is as README.md or NOTES.md says, or isn't ruled out, but could hurt a user.

- **Some ordinary tables get 422 `too_intricate`.** Take 12 teams of 250 postcodes and a catch-all. Put
  70 rules above them, each for one product in one team's postcodes, and the table is refused (60 pass).
  So is one of 72 rules and 30 KB: large claims in 3,000 postcodes, 70 rules for one product in five of
  those, and a catch-all. A refused table can't be saved, so it can't be replayed or activated either.
- **A claim can be counted twice if its reference is spelled two ways.** With `C-1` filed and resolved,
  a file with `c-1`, and with `C-1` and a trailing space, was imported without warning, and a replay
  counted three claims. Exports often pad their cells.
- **A mistaken import takes its memory for good,** and so does every draft and replay. Once they fill
  their share, no table can be drafted or replayed, so no new one can be activated, until
  `STET_MEMORY` is raised.
- **A disabled handler's claims stay held,** in no queue, until an admin releases each one.
- **Shutting out an admin leaves any admin account that they made.** It could still log in, and
  `GET /people` doesn't say who added it.
- **A forgotten password can't be reset.** The person needs a new account, under another name.
- **Two stalled uploads hold up every other import.** A third waited 59 seconds.
- **A misspelled filter is ignored.** `?outcomes=broken` on a replay's list gives every row, and
  `GET /claims?ref=C-1` gives every claim, with 200. Running a replay refuses such a name.

One slip in README.md: its import example says that three claims are replayed. A reader who has run the
reopening example above it gets two, since that claim is open.

### What was tried

All on the built server. Apart from the above, nothing was wrong.

- 400 random tables, with their gaps, dead rules and examples compared with brute force. About 40 large
  or awkward ones, up to 500 rules and 1 MB, were each checked or refused in under a second.
- Six handlers' sessions and two analysts' at once, through six `kill -9`s, with retries by idempotency
  key: 12,000 claims, 9,000 reopenings, 59 imports, and 155 replays, each followed by an activation.
  Every acknowledged step was in the history once, the queues were right, and each replay's list agreed
  with its report, page by page and under each filter.
- Odd amounts, times, references, rules, periods, cursors, reopening bodies and CSV files. An upload
  that was cut short, and keys that were used again for other requests.
- Acting on another's claim, a disabled account, admins changing admins, and look-alike names.
- Filling 128 MB to 2 GB with imports, drafts, replays or claims, and then restarting.
- Not tried: setting the clock back, which NOTES.md says can stall rerouting, and disk faults.

## 2027-01-09, of 9186d1f, looking where the review above didn't

No new bug was found. The code hasn't changed since that review, so its two bugs are still open.

### For the owner to decide

- **An activation can take the memory that live work needs.** Each claim that it moves gains an event,
  and no room is asked for first. With `STET_MEMORY=128M` and 170,000 waiting claims, a second
  activation that moved them all got 200, and then stalled at about 58,000. Filing and taking got 507,
  and so did rolling back. At 512M, filled with imports, four activations of 100,000 did no harm.
- **A flood of large drafts can make a handler's request fail.** Fill 512M with imports, and have 40 to
  60 clients keep posting a 1 MB table, such as one with a rule for the regions `r0` to `r109999`.
  Most get 500, and not 507 `no_room`. In some 190,000 handlers' requests meanwhile, one filing and one
  resolution got 500 for lack of memory. That's against the letter of rule 2, but isn't listed as a
  bug, since no real office sends that load. With 20 clients, no request got 500.
- **A clock that's set back stalls rerouting,** as NOTES.md says. After an hour's step, 1,001 of 3,001
  claims stayed in their old queue until it caught up. Neither a restart nor activating that table
  again helped.
- **`/healthz` says 200 while nothing can be saved,** as when the disk refuses writes or the data
  folder is gone. A monitor wouldn't notice that handlers can't work.
- **If the data folder is missing at a start, the server starts empty,** and makes the first admin
  again. That's the library's default, which `DATA_THERE=1` turns off. README.md mentions neither that
  setting nor backups.
- **An amount of `900.00` is refused, though `900.0` is accepted,** in an import and in a filing. So an
  export with two decimals has every row called bad, with "must be a whole number".

### What was tried

All on the built server, except the clock, which was moved in a simulated one.

- Data from four earlier releases (1e672a8, 83dcdc8, 99f6b11 and bb1b45d), stopped cleanly or killed.
  Claims, histories, sessions, keys and checks carried over, and old replays kept their reports and
  lists through two rounds of reopening. Going back to the old build is refused, and harms nothing.
- Each data file removed, cut short or corrupted. The server either had every claim or wouldn't start,
  except that a journal cut short after a crash loses its tail, with a line in the log. Also writes
  that fail and recover, the folder moved or replaced in use, a link to it, and a second server on it.
- 25 kills during imports and overlapping activations of 20,000 claims, 18 of them while the journal
  was being rewritten. Every import was whole and there once, and `moved` totaled the 432,000 events.
- Six million imported claims, where an import took under a second. Four million replayed by 500
  rules in 7 to 16 seconds, and by 48 requests at once, of which 34 ran out of time with 503. Filing
  went on throughout.
- 128 variants of the product-and-postcode table, in other orders and with other limits, were all
  accepted. So were 244 random tables that 83dcdc8 accepts, with the same counts of gaps and dead rules.
- Callers who are disabled or demoted in mid-request, or who hang up during checks and uploads. Slow
  readers of the largest replies on a nearly full server: 100 at once, at 192M, cost one filing a 500.
- Chunked, gzipped and UTF-16 files, cells of 8 MB, the years 0 and 9999, leap seconds, and odd ids and
  cursors in the paths and lists.
