# Reviews

## 2027-01-07, at 080617f

**No bug found.**

### What I tried, on the built program

- 300 random bid days of up to 150 steps, against a model of my own in exact fractions: ties,
  deadlines, zeros, the largest figures, pulls by command and by import, markups, the form and the
  seal. Every exit code, status and total agreed.
- About 50 odd CSV files: a byte-order mark, inch marks, thousands commas, blank rows, columns that
  are moved or repeated, two files joined, and `pull` beside other rows. Also pipes, `prices` piped
  into `import`, and odd command lines.
- About 145,000 characters and 200,000 mixes of accents as names. None changed when saved again.
- 24 processes on one folder, with a quarter of the commands sent a kill, and 300 races of a seal
  with a pull, an edit or a markup. Nothing that was reported as saved was lost, and each race had
  just one winner.
- Kills and errors part-way through a save, an edit that hangs, files that are cut short or linked,
  a job inside another, and a folder that's moved or removed under `watch`.
- 500,000 quotes, and 100,000 suppliers of one material. Each command took under half a second.

I didn't try NFS, SMB or real second accounts. A colleague's denied calls were only injected.

### Gaps for the owner to decide

These look deliberate or are already in README.md or NOTES.md, but each could hurt. Unless it says
otherwise, each starts with `quote rebar acme 1.10` and an accepted section `s`, whose one line is
`steel --times 10000 --cheapest rebar`.

1. **A supplier's second spelling gets no warning.** Acme raises its price, and the buyer types
   `quote rebar "acme inc" 1.30`. There's no `New name:` line, since that's only for the material.
   `pull "acme inc"` then succeeds too, and the summary still says "Ready to seal" at 11,000.00 on
   Acme's old quote. A curly apostrophe is enough to make two suppliers: O'Brien and O’Brien.
2. **An old spreadsheet undoes a pull.** After `pull acme`, importing a file that still has
   `quote,rebar,1.10,acme,` makes `s` current again, and the bid ready to seal. The ticket says that
   a pull isn't a ban, but nothing tells the buyer that Acme is back.
3. **A CSV file that's cut short can be imported.** `quote,rebar,1.02,cole,30` with its last
   character, its line ending and the later rows missing gave `Saved 1 change.`, and a lead time of
   3 days. Only the missing line ending could give it away.
4. **A reused label replaces a line without saying so.** `line s Steel --price 5` prints just the new
   line, and `s` is then accepted at 5.00 in place of 11,000.00. Colleagues share a session.
5. **`drop` has no undo.** It removes an accepted section at once, and `open s` starts empty. The
   old session's file stays in the folder, but no command reads it.
6. **Some changes leave a section current.** Acme's `quote rebar acme 1.10 --lead 365` does, since
   the search has no `--within`. So does a change to a rate that was copied into `--price`.
7. **job.json from elsewhere is taken on trust.** With an earlier job.json put back, the bid was
   sealed at 11,000.00 without a 5,000.00 section that had been accepted since. With another
   folder's, that job's section `roof` showed the lines of `s`.
8. **Removing job.lock during a save loses a change.** Two `rate` commands both said `Saved`, and
   only one rate was kept.
9. **A sealed job.json can be edited unnoticed** if its sections stay current and its total is the
   same. Renaming the supplier throughout went unreported.
10. **Many `pull` rows hold up the other buyers.** With 20,000 materials and 20,000 `pull` rows,
    another buyer waited 2.7 seconds. README.md's 11 seconds would be past the default `--wait`.
