# Notes

## Open questions

None.

## Rules that must always hold

1. My section is accepted only if every rate, quantity and search that I consulted still gives the
   answer that I saw. A cheaper quote that turned up since counts as a change.
2. A change to something that I never consulted never sends my section back.
3. When my section comes back, I'm told every change, and their costs add up to the difference in
   my total. While a line is unpriced, that difference is unknown.
4. The bid is sealed only when every section is current, and its total is their cost plus every
   markup, to the cent.
5. Once the bid is sealed, nothing in it changes, and that includes its markups.
6. Nobody waits for me while I price, and what I was told was saved is never lost or half saved,
   whoever else is working and whatever crashes.
7. The bid is never sealed while a section's session is missing or damaged.
8. After a successful import, every row of the file is in force.
9. A change is never given a figure for its cost while a line that uses it would stay unpriced.
10. The prices that `bid` prints add up to the bid, to the cent, and each is within a cent of its
    exact share.
11. Changing a markup never makes a section stale or sends it back.
12. After the `pull` command, that supplier has no quote on offer, and every other quote, rate and
    quantity is as it was.
13. `pull` never makes a section stale unless one of its searches found that supplier's quote.
14. A command never saves what it read from one job into another.
15. `quote` and `import` name every supplier that they bring on offer.
16. `line` shows every line that it replaces.

## Other rules

- A section has one session, which lasts through its submissions. Whoever edits the section shares
  it. There are no roles: anyone who can write to the folder can run any command.
- A command that needs a missing or damaged session exits with 3, names the section and changes
  nothing. `discard` takes the section back to what was last accepted, or to nothing, and `drop`
  still works. A section that an older version opened, and nobody edited, may need that `discard`.
- `summary`, `watch`, `bid` and `seal` need the session of every accepted section, so a `watch` ends
  if one is lost. They don't read that of a section that was never accepted: it's "not submitted",
  and its loss is reported by the first command that shows, edits or submits it.
- A sealed bid needs no sessions: `summary`, `bid` and `show` print what was accepted.
- A session's first reading of something stands until `refresh`, even for lines that are added later.
- Readings are compared by value, so a rate that moves and comes back isn't a change.
- A reading that found nothing is recorded too, and goes stale when something appears.
- If the session already had the label, even with the same line, `line` ends with `Replaced: ` and
  the old line's row, on the session's readings.
- A reading stays on record after its line is removed, until `forget`. `prices` records nothing, so
  a figure that's copied from it into `--price` never goes stale.
- A section with no lines, or with a line whose reading found nothing, isn't accepted.
- A returned submission changes nothing, so the section's earlier accepted version stays in the bid.
- A supplier has one quote for each material, and a new one replaces it, lead time and all. A search
  with `--within` passes over quotes that state no lead time.
- An import skips any row whose cells hold only spaces or tabs, however many cells it has, and even
  above the heading. It's no change, but counts in the line numbers of messages.
- An import with two rows for one rate, one quantity, or one material and supplier is refused, even
  if they agree, and whether they're quotes or withdrawals. It exits with 2, and gives the lines of
  the first repeat and of the row that it repeats, counting the heading and any blank lines.
  Two `pull` rows for one supplier are a repeat too.
- An import that both pulls a supplier and has a quote from it is refused, in either order, since
  one row would undo the other. It exits with 2, and gives the lines of the first such quote and of
  its pull. If the file also has a repeat, that's reported instead.
- A file may withdraw a supplier's quote and then pull the rest. It's refused with 1 if that leaves
  nothing to pull, or if the withdrawal comes after the pull.
- A new quote that only ties the lowest price is no conflict. A search stands while the quote that
  it found is still on offer at that price, and none is cheaper.
- In a tie, a new search takes the first in the list of quotes, and a refresh keeps its supplier.
- If a line's quantity and price have both changed, the quantity is costed at the old price, and the
  price on the new quantity.
- A change's cost is `unpriced` if a line uses the reading and it now finds nothing. Otherwise it's
  `unknown` if any line that uses the reading would be unpriced after a refresh.
- No line is negative, so none can be a credit.
- Prices and quantities have up to four decimal places and are below a billion, and `--times` is
  below a hundred million. Each line is rounded once, and half a cent goes up.
- An option that's given twice is refused, so a line has one `--times` and at most one `--quantity`.
- Names ignore case, extra spaces and invisible characters, and are shown in lower case.
- After its usual output, `rate`, `quantity`, `quote` or `import` prints a `New name:` line for each
  name that had no rate, no quantity or no quote on offer, respectively, just before the command.
  That includes a supplier that's given a quote and had none on offer for any material, whatever the
  reason. An import gives each line once, in the file's order, and a row's material before its
  supplier. Nothing guesses what was meant.
- Markups are listed in the order first set, with the `--of-bid` ones last. One that's set again
  keeps its turn, even if its kind changes. One that's removed and set again goes to the end.
- Each markup is rounded once, and half a cent goes up. A percentage of a negative figure is 0.00.
- A percentage is written as a rate is, and is 0 to 100. A lump sum is written as `seal`'s total is,
  and is below a billion. Anything else exits with 2.
- A markup that would take the `--of-bid` percentages over 50 in all is refused with 1. The one that
  it replaces isn't counted.
- `markup` prints a `New name:` line if it replaced none, and `unmark` is refused if there's none.
- The bid is exact however large, so `seal` reads a total of any length. It has no sign.
- The summary has a table of markups only if there are some. While a section is stale, that ends
  with `If refreshed`: the bid with each section as it was accepted, but at current prices. It's
  `unknown` if one of those lines would be unpriced.
- A bid below zero isn't sealed. That's given as the reason only once every section is current.
- A section's price is its share of the bid, by cost, or an equal share if the whole cost is 0.00.
  Shares are rounded down, and the leftover cents go one each to the largest remainders, and in a
  tie to the section listed first.
- `bid` takes no lock and saves nothing. It's refused with 1, and the summary's reason, whenever the
  summary says "Not ready".
- Whoever seals states the bid, so a section that's resubmitted or a markup that's set at the last
  moment can't change it unseen. The refusal of a wrong total gives the right one.
- Work that wasn't accepted stops the seal, since the bid would leave it out. So does a section that
  was never accepted.
- A seal is final, and freezes the prices too. It doesn't wait for an edit that's under way: that
  section counts as being revised, even if the edit turns out to change nothing. An edit that starts
  during a seal waits for it, and is refused if the bid was sealed.
- Edits of one session take turns. One that hangs holds up nobody else's, and no buyer.
- A command that can't get the lock gives up after `--wait`, and changes nothing.
- New files have the folder's group and, unless it has a default ACL, are as open as the folder is,
  whatever the user's umask. A user who isn't in that group can't give files to it, so theirs keep
  their own group. A file that's already there keeps its group and mode, so in a folder of mode 770
  that user can't save it.
- `init` refuses a sticky folder that others can write to, such as one of mode 3770, since nobody
  could save a colleague's file there. If a job is already in one, a save that's denied says why.
- In a folder with a POSIX ACL but no default ACL, `init` is refused, and so is any command that
  would add a file: `open`, a `discard` of a missing session, or the first to need a lock file. It
  exits with 3, changes nothing and says how to add a default ACL. A file that's already there keeps
  its own ACL.
- A command keeps to the folder that it opened when it started, even if that's moved or a link to it
  is moved on. So does `watch`, though it exits with 3 if the folder itself is moved.
- A job's file can't be a link, wherever that leads. A command that needs the file exits with 3.
- A new section starts empty, even if job.json was started over or restored from a backup. Session
  files that a dropped section or an earlier job left behind stay in the folder, untouched.
- Sessions are matched to sections by number, so a job.json that's copied in from another folder
  takes up this folder's sessions.
- The lock files are never stale. Removing one while it's held lets two commands save at once.
