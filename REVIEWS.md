# Reviews

## 2027-01-08, after clues with `not`

### What was tried

All of it was on the built program. These found nothing:

- About 7,000 random collections of 40 plants, with odd spellings, crosses, formulas and `not` clues.
  None panicked or lost a plant. Loading in a shuffled order or twice gave the same tree, and a dry run
  gave the same report.
- A load that was killed 14 times and then finished, which gave the same tree as one that wasn't.
- 6,000 plants and 200,000 changes: 7 s to load, and 2 s to tidy.
- The years 0000 and 9999, names that aren't UTF-8, full-width punctuation in clues, a collection behind
  a link, a list from a pipe, and loading or withdrawing `loaded-name-changes.txt` itself.

### Bugs, worst first

**1. A label's `name` line is ignored if it writes a natural hybrid with a space after the sign.**

```sh
mkdir -p c/Vanda/teres/a c/Vanda/teres/b
printf 'name: Vanda × boumaniae\n' > c/Vanda/teres/a/label.txt
printf 'name: Vanda × boumaniae\norigin: Java\n' > c/Vanda/teres/b/label.txt
printf '2000-01-01\nVanda teres -> Vanda × boumaniae | Vanda insignis [origin: Java]\n' > list
refile load c list
```

- Right: `a` moves to `Vanda/×boumaniae`, and `b` is asked about, since its label points to two names.
  README.md says that a `name` line points to that name, and that spacing doesn't matter. The labels
  spell it just as the list does, and `refile answer` takes that spelling too.
- Seen: `b` moves to `Vanda/insignis` with no question, and `a` is asked about because "the label doesn't
  say which". Only `Vanda ×boumaniae` works. `Vanda x boumaniae` fails too, also in a `seed parent name`.
- It also hides a correction. If `name: Vanda insignis` settled the split, and is changed to
  `name: Vanda × boumaniae`, `tidy` leaves the plant in insignis and says nothing.

**2. If two plants' folders trade names while `ask` is waiting, one gets the other's record and history.**

```sh
mkdir -p c/Aus/a/1 c/Aus/b/2
printf '1990-01-01\nAus b -> Aus a\n2000-01-01\nAus a -> Aus a | Aus n\n' > list
refile load c list
refile ask c   # While it asks about Aus/a/1, swap the names of Aus/a/1 and Aus/a/2. Then type 2, and q.
```

- Right: the run stops, or each plant keeps its own record. NOTES.md says that a folder that's renamed
  within its species keeps its history and answers, and rule 6 that every plant carries its own history.
- Seen: the exit code is 0. The plant that came from Aus b moves to `Aus/n/1` on the answer about the
  other. Its first name is lost: its history now says `Filed under Aus/a`, with no line for 1990, and
  `refile withdraw c list` sends it to `Aus/a`, and not `Aus/b`. This takes unlucky timing, but `ask` may
  be left waiting for any length of time.

### For the owner to decide

Each of these was seen. Most follow a rule in README.md or NOTES.md, but could still hurt.

1. **Repeating an `answer` can move a second plant.** Say `Aus/a/1` and `Aus/a/1 (was Aus b)` both have a
   question. `refile answer c Aus/a/1 "Aus n"` moves the first, and the second takes its plain name. The
   same command then answers for the second. So paths in an earlier report can't be relied on.
2. **A genus's rename can swap two plants' folder names.** After `Aus a -> Aus b`, the old resident is
   `Aus/b/1` and the newcomer `1 (was Aus a)`. After a later `Aus -> Bus`, the newcomer is `Bus/b/1`.
3. **With `not`, a small difference in typing moves a plant, where a plain clue would ask.** Each of these
   passes: `Mt.Kinabalu` for `not Mt. Kinabalu`, although "spacing doesn't matter"; `Fraser’s Hill` for
   `not Fraser's Hill`; `Reunion`, or `Réunion` in Latin-1, for `not Réunion`; and, for `not Borneo`,
   `origin: ?` or an origin whose `Borneo` has wrapped onto the next line.
4. **A label that names a clone doesn't object to a `not`.** With `name: Aus n 'Big'` and `origin: Sabah`,
   a plant in `Aus/a` is settled as `Aus a [origin: not Borneo]`, and isn't asked about.
5. **Correcting a `name` line to the old name does nothing.** `name: Aus nova` moves a plant at
   `Aus lata -> Aus lata | Aus nova`. Change it to `name: Aus lata`, and the plant stays in nova unasked.
6. **Mending a typo in a folder's name counts as refiling.** A cross that had passed a change of 1974 was
   corrected from `dearie` to `dearei`. It silently missed dearei's change of 1970.
7. **A title is lost if the genus begins with its letters.** At `Dracula -> Masdevallia`, `Dr. Anek` becomes
   `Masdevallia Anek`. `Colmanara/Col. Smith` silently misses its own change. Initials with a space go the
   same way: at `Vanda -> Bus`, `V. K. Smith` becomes `Bus K. Smith`.
8. **Some names miss their changes with no report,** such as `Sanderiana alba x teres`,
   `Pukele var. alba x teres`, `teres'Alba'`, `Miss Joaquim AM` and the second parent of `teres ✕ dearei`.
   `teres x self 'Alba'` becomes `teres x Vanda self 'Alba'`.
9. **Some bad lists load without a word.** `Doritis Lindl. -> Phalaenopsis Blume` moves nothing, and nor
   does a list with bare CRs that begins with a comment. A new name with `hort. Lindl.` keeps that in its
   folder's name, and one with the clone `'#1'` is cut off at the `#`.
10. **A UTF-16 label is ignored without a word,** so the plant moves despite its `ignore changes before`.
11. **A genus that the parents made is never renamed.** A plant goes to Papilionanda even if
    `Papilionanda -> Xus` is loaded.
12. **Loading the lists again doesn't restore every plant,** as NOTES.md says it does after
    `loaded-name-changes.txt` is cut short. One whose label no longer has the line that settled its split
    is asked about.
13. **A note above a history's dividing line is erased** by the next run, even if no name has changed.
14. **A collection inside another is taken for a genus.** With `c/Nursery` inside `c`, a run on `c` writes
    records and histories in Nursery's species folders, and removes its empty genus folders.
