# Reviews

## 2027-01-08, after clues with `not`

### What was tried

All of it was on the built program. These found nothing:

- About 7,000 random collections of 40 plants, with odd spellings, crosses, formulas and `not` clues.
  None panicked or lost a plant. Loading in a shuffled order or twice gave the same tree, and a dry run
  gave the same report.
- A load that was killed 14 times and then finished, which gave the same tree as one that wasn't.
- 6,000 plants and 200,000 changes: 7 s to load, and 2 s to tidy.
- The years 0000 and 9999, names that aren't UTF-8, full-width punctuation in clues, a collection behind
  a link, a list from a pipe, and loading or withdrawing `loaded-name-changes.txt` itself.

### Bugs, worst first

**1. A label's `name` line is ignored if it writes a natural hybrid with a space after the sign.**

```sh
mkdir -p c/Vanda/teres/a c/Vanda/teres/b
printf 'name: Vanda × boumaniae\n' > c/Vanda/teres/a/label.txt
printf 'name: Vanda × boumaniae\norigin: Java\n' > c/Vanda/teres/b/label.txt
printf '2000-01-01\nVanda teres -> Vanda × boumaniae | Vanda insignis [origin: Java]\n' > list
refile load c list
```

- Right: `a` moves to `Vanda/×boumaniae`, and `b` is asked about, since its label points to two names.
  README.md says that a `name` line points to that name, and that spacing doesn't matter. The labels
  spell it just as the list does, and `refile answer` takes that spelling too.
- Seen: `b` moves to `Vanda/insignis` with no question, and `a` is asked about because "the label doesn't
  say which". Only `Vanda ×boumaniae` works. `Vanda x boumaniae` fails too, also in a `seed parent name`.
- It also hides a correction. If `name: Vanda insignis` settled the split, and is changed to
  `name: Vanda × boumaniae`, `tidy` leaves the plant in insignis and says nothing.

**2. If two plants' folders trade names while `ask` is waiting, one gets the other's record and history.**

```sh
mkdir -p c/Aus/a/1 c/Aus/b/2
printf '1990-01-01\nAus b -> Aus a\n2000-01-01\nAus a -> Aus a | Aus n\n' > list
refile load c list
refile ask c   # While it asks about Aus/a/1, swap the names of Aus/a/1 and Aus/a/2. Then type 2, and q.
```

- Right: the run stops, or each plant keeps its own record. NOTES.md says that a folder that's renamed
  within its species keeps its history and answers, and rule 6 that every plant carries its own history.
- Seen: the exit code is 0. The plant that came from Aus b moves to `Aus/n/1` on the answer about the
  other. Its first name is lost: its history now says `Filed under Aus/a`, with no line for 1990, and
  `refile withdraw c list` sends it to `Aus/a`, and not `Aus/b`. This takes unlucky timing, but `ask` may
  be left waiting for any length of time.

### For the owner to decide

Each of these was seen. Most follow a rule in README.md or NOTES.md, but could still hurt.

1. **Repeating an `answer` can move a second plant.** Say `Aus/a/1` and `Aus/a/1 (was Aus b)` both have a
   question. `refile answer c Aus/a/1 "Aus n"` moves the first, and the second takes its plain name. The
   same command then answers for the second. So paths in an earlier report can't be relied on.
2. **A genus's rename can swap two plants' folder names.** After `Aus a -> Aus b`, the old resident is
   `Aus/b/1` and the newcomer `1 (was Aus a)`. After a later `Aus -> Bus`, the newcomer is `Bus/b/1`.
3. **With `not`, a small difference in typing moves a plant, where a plain clue would ask.** Each of these
   passes: `Mt.Kinabalu` for `not Mt. Kinabalu`, although "spacing doesn't matter"; `Fraser’s Hill` for
   `not Fraser's Hill`; `Reunion`, or `Réunion` in Latin-1, for `not Réunion`; and, for `not Borneo`,
   `origin: ?` or an origin whose `Borneo` has wrapped onto the next line.
4. **A label that names a clone doesn't object to a `not`.** With `name: Aus n 'Big'` and `origin: Sabah`,
   a plant in `Aus/a` is settled as `Aus a [origin: not Borneo]`, and isn't asked about.
5. **Correcting a `name` line to the old name does nothing.** `name: Aus nova` moves a plant at
   `Aus lata -> Aus lata | Aus nova`. Change it to `name: Aus lata`, and the plant stays in nova unasked.
6. **Mending a typo in a folder's name counts as refiling.** A cross that had passed a change of 1974 was
   corrected from `dearie` to `dearei`. It silently missed dearei's change of 1970.
7. **A title is lost if the genus begins with its letters.** At `Dracula -> Masdevallia`, `Dr. Anek` becomes
   `Masdevallia Anek`. `Colmanara/Col. Smith` silently misses its own change. Initials with a space go the
   same way: at `Vanda -> Bus`, `V. K. Smith` becomes `Bus K. Smith`.
8. **Some names miss their changes with no report,** such as `Sanderiana alba x teres`,
   `Pukele var. alba x teres`, `teres'Alba'`, `Miss Joaquim AM` and the second parent of `teres ✕ dearei`.
   `teres x self 'Alba'` becomes `teres x Vanda self 'Alba'`.
9. **Some bad lists load without a word.** `Doritis Lindl. -> Phalaenopsis Blume` moves nothing, and nor
   does a list with bare CRs that begins with a comment. A new name with `hort. Lindl.` keeps that in its
   folder's name, and one with the clone `'#1'` is cut off at the `#`.
10. **A UTF-16 label is ignored without a word,** so the plant moves despite its `ignore changes before`.
11. **A genus that the parents made is never renamed.** A plant goes to Papilionanda even if
    `Papilionanda -> Xus` is loaded.
12. **Loading the lists again doesn't restore every plant,** as NOTES.md says it does after
    `loaded-name-changes.txt` is cut short. One whose label no longer has the line that settled its split
    is asked about.
13. **A note above a history's dividing line is erased** by the next run, even if no name has changed.
14. **A collection inside another is taken for a genus.** With `c/Nursery` inside `c`, a run on `c` writes
    records and histories in Nursery's species folders, and removes its empty genus folders.

## 2027-01-08, a second look

The code is the same as in the review above, so its bugs still stand. Its findings aren't repeated here.

### What was tried

All of it was on the built program. These found nothing:

- About 3,300 random collections, each through 30 steps: loading, withdrawing, asking, editing labels,
  and adding, copying or moving plants by hand. No plant or note was lost, a dry run said the same as the
  run, a refusal changed nothing, and a further `tidy` had nothing to do.
- About 6,000 shuffled loads into collections that had been used like that, against loading together.
  They didn't hit bug 3, which was found by reading.
- A kill, a full disk and a disk error, injected at each rename and at up to 70 syncs of a `load` and a
  `withdraw` in which plants trade places. The next run always gave the right tree.
- Folders and files that can't be read or written, hard links, and a pipe, a folder or a link in place of
  a label, a history or a record. Nothing was lost.
- 12,000 plants with only 64 open files allowed: 11 s to load, and 9 s for `ask` to take 20,000 answers.

Not tried: a real power cut, a second disk, or a disk that ignores case.

### Bugs, worst first

**1. Loading an older rename throws away the owner's answer, and the label that she overruled then wins.**

```sh
mkdir -p "c/Aus/a var. alba/1"
echo 'origin: Borneo' > "c/Aus/a var. alba/1/label.txt"
printf '2000-01-01\nAus a -> Aus a | Aus n [origin: Borneo]\n' > split
printf '1990-01-01\nAus a var. alba -> Aus a f. alba\n' > older
refile load c split
refile answer c "Aus/n var. alba/1" "Aus a var. alba"   # The label is wrong.
refile load c older
```

- Right: the plant goes to `Aus/a f. alba`, or is at least asked about. It meets the very split that she
  answered, and she said that it's Aus a. README.md says that her answer overrules the label, and that
  lists may come in any order.
- Seen: it moves to `Aus/n f. alba`, the species that she rejected, with `0 open questions`. Its history
  says `by the label (origin: borneo)`, and no longer mentions her answer.
- A split of a genus goes the same way. Answer `Aus alba` at `Aus -> Aus | Bus [leaf: terete]`, against the
  label, and then load an older `Aus alba -> Aus albiflora`: the plant moves to `Bus/albiflora`.
- With no label, the answer is dropped too, and the plant goes back and is asked about again.

**2. A parent written with its hybrid genus's sign, as in `×Aranda Noorah`, is given the wrong genus.**

```sh
mkdir -p "c/Vanda/teres x ×Aranda Noorah/1"
printf 'Aranda = Arachnis x Vanda\nPapilionanda = Papilionanthe x Vanda\n' > list
printf '2000-01-01\nVanda teres -> Papilionanthe teres\nAranda Noorah -> Aranda Nora\n' >> list
refile load c list
```

- Right: it's reported and left alone, or it's read as it is without the sign. Then it goes to
  `Papilionanthe/teres x Aranda Nora`, and the run says `no hybrid genus for Arachnis x Papilionanthe x Vanda`.
  The sign is how botanists write such a genus, and Aranda is a known one. See rules 5 and 8 in NOTES.md.
- Seen: it moves to `Papilionanda/Papilionanthe teres x Vanda ×Aranda Noorah`, with no report. That's the
  wrong genus, a parent's name that doesn't exist, and a missed change.
- `×Aranda Noorah x teres` goes the same way, and `Aranda/×Aranda Noorah` silently misses its change.

**3. Once a label's line is only remembered, loading together and one at a time give different trees.**

```sh
mkdir -p c/Aus/a/1
echo 'origin: Borneo' > c/Aus/a/1/label.txt
printf '2000-01-01\nAus a -> Aus a | Aus n [origin: Borneo]\n' > split
printf '1970-01-01\nAus a -> Bus a\n' > 1970
printf '1980-01-01\nBus a -> Aus a\n' > 1980
refile load c split
: > c/Aus/n/1/label.txt   # README.md says that the line may be removed.
cp -a c d
refile load c 1970 1980
refile load d 1970; refile load d 1980
```

- Right: `c` and `d` are the same, by SPEC.md and rule 4. They start the same, and get the same two lists
  with nothing done in between.
- Seen: the plant stays at `c/Aus/n/1`, but ends at `d/Aus/a/1` with a question. What settled its split
  is now in neither its label, its record nor its history. Loading 1980 before 1970 gives the tree of `c`.
- It's the same if a `name` line settled the split and was then brought up to date. NOTES.md does say that
  lost lines are forgotten once a plant is taken back, but SPEC.md and rule 4 make no exception for that.

**4. A capital inside a clone's name or a remark can make a plant miss its change, with no report.**

```sh
mkdir -p "c/Vanda/Miss Joaquim alba 'Big'/1" "c/Vanda/Miss Joaquim alba 'Big Boy'/1"
mkdir -p "c/Vanda/Miss Joaquim alba (from Mr Tan)/1"
printf '2000-01-01\nVanda Miss Joaquim -> Papilionanthe Miss Joaquim\n' > list
refile load c list
```

- Right: all three move, as `Miss Joaquim alba`, `Miss Joaquim 'Big Boy'` and `Miss Joaquim (from Mr Tan)`
  each do. By NOTES.md, only a capitalized word outside a clone or a remark makes another grex.
- Seen: only `alba 'Big'` moves. The other two stay in Vanda, and aren't mentioned.
- `Sanderiana alba 'Big Boy'` and `Sanderiana forma alba 'Big Boy'` miss a change to Vanda sanderiana too.

### For the owner to decide

Each of these was seen.

1. **A mistaken line does lasting harm if you undo its move by hand before you withdraw it.** After a wrong
   line of 2020, a plant was moved back to `Aus/a`, and the line withdrawn. A split of Aus a in 2010 then
   passed it by, with no question. Its history still shows the withdrawn change, and not the cutoff.
2. **Correcting a split's date drops the answers to it.** A plant whose label you had overruled then
   follows the label, with no question.
3. **Withdrawing a list also takes back lines that another loaded list has,** and their plants move back.
4. **A label that has the plant's newest name doesn't object to a `not`.** With `name: Bus n` and
   `origin: Sabah`, a plant is settled as `Aus a [origin: not Borneo]`, though the split's other name,
   Aus n, later became Bus n.
5. **A variety can be doubled.** At `Aus c -> Aus d var. c`, `Aus/c var. c` becomes `Aus/d var. c var. c`.
   At `Aus a -> Aus a var. a | Aus a var. b`, a plant in `Aus/a var. b` is offered only `Aus a var. a var. b`
   and `Aus a var. b var. b`.
6. **A plant's folder from someone else's collection goes back to their old name.** One that was copied
   from their `Bus/b` to yours moves to `Aus/a`, if you haven't loaded the change that took it there.
7. **A cutoff can be ignored without a word:** if it's the label's second, has a full-width colon, or is in
   `Label.txt`. The plant then moves.
8. **Links aren't kept pointing at their plant.** A link to a moved plant breaks. After a lump, a plant's
   link to `../2/photo.jpg` showed another plant's photograph, since that one had kept the name `2`.
9. **A genus's folder is accepted as a collection.** `refile tidy c/Vanda` writes a history in
   `Pukele/porch/photos`, and removes an empty plant's folder in `Pukele`. If `c` has had no run yet, it's
   then refused, with the advice to give `c/Vanda` instead.
10. **The moves of a run that fails are never listed.** With a read-only genus folder, two plants moved
    and only the error was printed. The `tidy` that finished the work said `moved 0`.
11. **Notes in a species' folder are left behind without a word** by the run that moves its last plant.
    Only later runs mention them.
