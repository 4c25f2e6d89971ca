# Reviews

## 2027-01-07, at 080617f

**No bug found.**

### What I tried, on the built program

- 300 random bid days of up to 150 steps, against a model of my own in exact fractions: ties,
  deadlines, zeros, the largest figures, pulls by command and by import, markups, the form and the
  seal. Every exit code, status and total agreed.
- About 50 odd CSV files: a byte-order mark, inch marks, thousands commas, blank rows, columns that
  are moved or repeated, two files joined, and `pull` beside other rows. Also pipes, `prices` piped
  into `import`, and odd command lines.
- About 145,000 characters and 200,000 mixes of accents as names. None changed when saved again.
- 24 processes on one folder, with a quarter of the commands sent a kill, and 300 races of a seal
  with a pull, an edit or a markup. Nothing that was reported as saved was lost, and each race had
  just one winner.
- Kills and errors part-way through a save, an edit that hangs, files that are cut short or linked,
  a job inside another, and a folder that's moved or removed under `watch`.
- 500,000 quotes, and 100,000 suppliers of one material. Each command took under half a second.

I didn't try NFS, SMB or real second accounts. A colleague's denied calls were only injected.

### Gaps for the owner to decide

These look deliberate or are already in README.md or NOTES.md, but each could hurt. Unless it says
otherwise, each starts with `quote rebar acme 1.10` and an accepted section `s`, whose one line is
`steel --times 10000 --cheapest rebar`.

1. **A supplier's second spelling gets no warning.** Acme raises its price, and the buyer types
   `quote rebar "acme inc" 1.30`. There's no `New name:` line, since that's only for the material.
   `pull "acme inc"` then succeeds too, and the summary still says "Ready to seal" at 11,000.00 on
   Acme's old quote. A curly apostrophe is enough to make two suppliers: O'Brien and O’Brien.
2. **An old spreadsheet undoes a pull.** After `pull acme`, importing a file that still has
   `quote,rebar,1.10,acme,` makes `s` current again, and the bid ready to seal. The ticket says that
   a pull isn't a ban, but nothing tells the buyer that Acme is back.
3. **A CSV file that's cut short can be imported.** `quote,rebar,1.02,cole,30` with its last
   character, its line ending and the later rows missing gave `Saved 1 change.`, and a lead time of
   3 days. Only the missing line ending could give it away.
4. **A reused label replaces a line without saying so.** `line s Steel --price 5` prints just the new
   line, and `s` is then accepted at 5.00 in place of 11,000.00. Colleagues share a session.
5. **`drop` has no undo.** It removes an accepted section at once, and `open s` starts empty. The
   old session's file stays in the folder, but no command reads it.
6. **Some changes leave a section current.** Acme's `quote rebar acme 1.10 --lead 365` does, since
   the search has no `--within`. So does a change to a rate that was copied into `--price`.
7. **job.json from elsewhere is taken on trust.** With an earlier job.json put back, the bid was
   sealed at 11,000.00 without a 5,000.00 section that had been accepted since. With another
   folder's, that job's section `roof` showed the lines of `s`.
8. **Removing job.lock during a save loses a change.** Two `rate` commands both said `Saved`, and
   only one rate was kept.
9. **A sealed job.json can be edited unnoticed** if its sections stay current and its total is the
   same. Renaming the supplier throughout went unreported.
10. **Many `pull` rows hold up the other buyers.** With 20,000 materials and 20,000 `pull` rows,
    another buyer waited 2.7 seconds. README.md's 11 seconds would be past the default `--wait`.

## 2027-01-07, a second review, at d4ee113

**Two bugs found.** Both are in how the shared folder is used, and neither is an everyday case.

### Bug 1. Swapping the folder during a save overwrites another job, even a sealed one

**Input.** Job `a` has `concrete` accepted at 900.00. Job `b` has `roof` accepted at 5,000.00, and is
sealed. The team reaches the current job through a link, which is moved on while a buyer saves:

```sh
for c in init "open concrete" "line concrete l --price 900" "submit concrete"; do bidday -j a $c; done
for c in init "open roof" "line roof l --price 5000" "submit roof" "seal 5000"; do bidday -j b $c; done
ln -s a today
strace -o /dev/null -e inject=preadv2:delay_exit=1s bidday -j today rate rebar 2 &  # a slow read
sleep 0.5; ln -sfn b today; wait
bidday -j b summary; bidday -j a prices
```

**Right answer.** The rate is saved in `a`, or the command is refused. Either way `b` is still sealed
at 5,000.00: nothing in a sealed bid changes, and saved work is never lost (NOTES.md, rules 5 and 6).

**What it did.** It printed `Saved: rate rebar 2.00`, with no warning. `b` is now an unsealed copy of
`a`, with that rate: its summary lists only `concrete`, and `show roof` says that there's no such
section. Its own job.json, with its seal, prices and markups, is gone. `a` never got the rate.

- It needs no link. `mv today old; mv b today`, as in putting a copy of the folder in place, does it.
- Sessions are hit too. With `b` unsealed, and a swap during `line concrete pump --price 50`, the
  session of `roof` became the lines of `concrete`, and its unsubmitted 700.00 line was lost.
- It needs no strace, but the swap has to fall within the command, which took 2 to 60 ms here. I
  swapped at a random moment of `rate`, 200 times for each size of `a`. `b` was overwritten twice
  with no quotes, 113 times with 5,000 quotes, and 159 times with 100,000.
- A command that was run from inside the folder, with no `--job`, saved in the right job.

### Bug 2. In a folder that's shared by an ACL, a read-only group can change the prices

**Input.** The folder's group, `staff`, may only read it. The estimators are let in by an ACL, with
no default ACL. I set it by `setxattr`, as this machine has no `setfacl`, but it comes to:

```sh
mkdir -m 2750 school; chgrp staff school; setfacl -m g:estimators:rwx school
bidday -j school init; bidday -j school rate rebar 1.10
```

**Right answer.** New files "are as open as the folder is" (NOTES.md), so `staff` can't write them
and the estimators can. If that can't be done, `init` could refuse, as it does a sticky folder.

**What it did.** `init` succeeded. job.json, the sessions and both lock files are made with mode 660,
group `staff` and no ACL, which gets both groups wrong:

- `staff` can't create a file in the folder, but could overwrite job.json in place, and `prices` then
  gave rebar at 0.10. With the same folder and no ACL, that write was denied.
- The estimators can write to the folder, but `prices` and `rate` both fail with "access is denied".

With a matching default ACL, the files' ACLs were right. I had no second account, so I gave the files
another owner, and ran with root's permission overrides dropped, so that the kernel judged by group.

### What else I tried, and found nothing wrong with

- Upgrades: 300 random jobs that five earlier versions saved, 117 of them sealed. `prices`, `summary`
  and `show` gave the same answers, but for the never-edited sections that NOTES.md warns of.
- SIGINT, SIGTERM and SIGHUP half-way through a piped import, and while waiting for the lock. Imports
  from a slow FIFO and a non-blocking pipe. Closed streams, a full output and a file size limit.
- `watch` beside a file that's written without pause, and after a stop during 60,000 file events.
- The line numbers of repeats and pull clashes, with 13 kinds of blank row and three line endings.
- Numbers such as `1e3`, `.5`, `-0` and `1.00005`, the largest `--lead`, a `--wait` of 292 years, names
  such as `null`, `help` and `-h`, and `--job` paths with links, `/./`, `..` or bytes that aren't UTF-8.
- Which supplier wins a tie among 300, after each of 200 pulls, withdrawals and new quotes.

I didn't try NFS or SMB, and didn't go over what README.md calls proved.

### One more gap for the owner to decide

11. **Anyone who can read the folder can stop every save.** With job.lock opened only for reading and
    given a shared `flock`, `rate` gave up with "another command still has the folder locked". It
    doesn't say who has it. In a folder of mode 755 or 775, that's any user of the machine.
