# Notes

## Open questions

None.

## Rules that must always hold

1. My section is accepted only if every rate, quantity and search that I consulted still gives the
   answer that I saw. A cheaper quote that turned up since counts as a change.
2. A change to something that I never consulted never makes my section stale or sends it back. That
   includes any markup, and the pull of a supplier whose quote none of my searches found.
3. When my section comes back, I'm told every change, and their costs add up to the difference in
   my total. While a line is unpriced, that difference is unknown, and a change is never given a
   figure while a line that uses it would stay unpriced.
4. The bid is sealed only when every section is current, and no session is missing or damaged. It's
   sealed at the sections' cost plus every markup, to the cent.
5. Once the bid is sealed, nothing in it changes, and that includes its prices and its markups.
6. Nobody waits for me while I price, and what I was told was saved is never lost or half saved,
   whoever else is working and whatever crashes.
7. A command never saves what it read from one job into another.
8. After a successful import, every row of the file is in force.
9. After the `pull` command, that supplier has no quote on offer, and every other quote, rate and
   quantity is as it was.
10. `quote` and `import` name every supplier that they bring on offer, whatever the reason that it
    had no quote.
11. `line` shows every line that it replaces, even with the same line. The old row comes last, and
    is priced on the session's readings.
12. The prices that `bid` prints add up to the bid, to the cent, and each is within a cent of its
    exact share.

## Other rules

### Names and numbers

- Names ignore case, extra spaces and invisible characters, and are shown in lower case.
- Prices and quantities have up to four decimal places and are below a billion, and `--times` is
  below a hundred million. None is negative, so no line can be a credit.
- Each line and each markup is rounded once, and half a cent goes up.
- An option that's given twice is refused, so a line has one `--times` and at most one `--quantity`.
- A name is new if it had no rate, quantity, quote on offer or markup, respectively, just before the
  command. `New name:` lines follow the usual output. An import gives each once, in the file's
  order, and a row's material before its supplier.

### Quotes and imports

- A supplier's new quote for a material replaces its old one, lead time and all. A search with
  `--within` passes over quotes that state no lead time.
- A search stands while the quote that it found still meets it at that price, and none is cheaper.
  In a tie, a new search takes the first in the list of quotes, and a refresh keeps its supplier.
- A blank row of an import may have any number of cells, and may be above the heading. It's no
  change, but it counts in the line numbers of messages, as the heading does.
- Two rows for one thing are a repeat even if they agree, and whether they're quotes or withdrawals.
  The import exits with 2, and gives the lines of the first repeat and of the row that it repeats.
- An import that pulls a supplier and has a quote from it, in either order, exits with 2. It gives
  the lines of the first such quote and of its pull. A repeat is reported before that.
- A file may withdraw a supplier's quote and then pull the rest. It's refused with 1 if that leaves
  nothing to pull, or if the withdrawal comes after the pull.

### Sessions and submissions

- A section's session lasts through its submissions. Whoever edits the section shares it. There are
  no roles: anyone who can write to the folder can run any command.
- A session's first reading of something stands until `refresh`, even for lines that are added
  later.
- Readings are compared by value, so a rate that moves and comes back isn't a change. One that found
  nothing is recorded too: it leaves its lines unpriced, and goes stale when something appears.
- A reading stays on record after its line is removed, until `forget`. `prices` records nothing, so
  a figure that's copied from it into `--price` never goes stale.
- A returned submission changes nothing, so the section's earlier accepted version stays in the bid.
- If a line's quantity and price have both changed, the quantity is costed at the old price, and the
  price on the new quantity.
- A change that has no figure for its cost is `unpriced` if the reading now finds nothing, and is
  otherwise `unknown`.

### Markups, the bid and the seal

- Markups are listed in the order first set, with the `--of-bid` ones last. One that's set again
  keeps its turn, even if its kind changes. One that's removed and set again goes to the end.
- A percentage is written as a rate is, and is 0 to 100. A lump sum is written as `seal`'s total is,
  and is below a billion. Anything else exits with 2. A percentage of a negative figure is 0.00.
- The limit of 50 on the `--of-bid` percentages doesn't count a markup that's being replaced. One
  that would pass it is refused with 1, and so is an `unmark` that finds no markup.
- The summary has a table of markups only if there are some. While a section is stale, that ends
  with `If refreshed`: the bid with each section as it was accepted, but at current prices. It's
  `unknown` if one of those lines would be unpriced.
- A section's price on the bid form is an equal share if the whole cost is 0.00. Shares are rounded
  down, and the leftover cents go one each to the largest remainders, and in a tie to the section
  listed first.
- `bid` is refused with 1, and the summary's reason, whenever the summary says "Not ready". A bid
  below zero is given as the reason only once every section is current.
- `seal` reads a total of any length, with no sign, since the bid is exact however large. The
  refusal of a wrong total gives the right one.
- A seal doesn't wait for an edit that's under way: that section counts as being revised, even if
  the edit turns out to change nothing. An edit that starts during a seal waits for it, and is
  refused if the bid was sealed.

### Lost and restored files

- A command that needs a missing or damaged session exits with 3, names the section and changes
  nothing. `drop` still works, and `discard` empties a section that was never accepted. A section
  that an older version opened, and nobody edited, may need that `discard`.
- `summary`, `watch`, `bid` and `seal` need the session of every accepted section, so a `watch` ends
  if one is lost. They don't read that of a section that was never accepted: it's "not submitted",
  and its loss is reported by the first command that shows, edits or submits it.
- A sealed bid needs no sessions: `summary`, `bid` and `show` print what was accepted.
- Session files that a dropped section or an earlier job left behind stay in the folder, untouched.
- Sessions are matched to sections by number, so a job.json that's copied in from another folder
  takes up this folder's sessions.

### Sharing the folder

- Edits of one session take turns. One that hangs holds up nobody else's, and no buyer.
- A command that can't get the lock gives up after `--wait`, and changes nothing.
- The lock files are never stale. Removing one while it's held lets two commands save at once.
- New files have the folder's group and, unless it has a default ACL, are as open as the folder is,
  whatever the user's umask. A user who isn't in that group can't give files to it, so theirs keep
  their own group. A file that's already there keeps its group, mode and ACL, so in a folder of mode
  770 that user can't save it.
- `init` refuses a sticky folder that others can write to, such as one of mode 3770, since nobody
  could save a colleague's file there. If a job is already in one, a save that's denied says why.
- The commands that add a file, and so may be refused for want of a default ACL, are `init`, `open`,
  a `discard` of a missing session, and the first to need a lock file. The refusal changes nothing,
  and says how to add one.
- A job's file can't be a link, wherever that leads. A command that needs the file exits with 3.
- `watch` exits with 3 if its folder is moved, but not if only a link to it is.
