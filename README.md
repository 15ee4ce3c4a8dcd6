# refile

refile rearranges a plant collection after botanists revise its names. You keep a folder for each
plant, under its genus and species, and you give refile dated lists of name changes. It moves each
folder to the plant's newest name, respells hybrids whose parents have changed, and leaves a
`name-history.txt` with every plant. When a species is split and a plant's label doesn't say which way it
goes, it asks you. It never blends two plants' folders, and never deletes a file.

It runs on Linux. Build it with `stet release -o out/refile`, and put `out` on your PATH.

## Try it

Each plant is a folder at `Genus/species/plant`, with anything you like inside. These commands make a
small collection, and load a list with one split and one rename.

```sh
mkdir -p orchids/Vanda/teres/porch "orchids/Vanda/teres × dearei/gift"
mkdir -p orchids/Phalaenopsis/violacea/big orchids/Phalaenopsis/violacea/small
echo "origin: Borneo" > orchids/Phalaenopsis/violacea/big/label.txt

cat > revisions.txt <<END
1995-01-01
Phalaenopsis violacea -> Phalaenopsis bellina [origin: Borneo] | Phalaenopsis violacea [origin: Malaya]
1974-01-01
Vanda teres -> Papilionanthe teres
END

refile load orchids revisions.txt
```
```text
moved Phalaenopsis/violacea/big -> Phalaenopsis/bellina/big
moved Vanda/teres × dearei/gift -> Papilionanthe/teres × Vanda dearei/gift
moved Vanda/teres/porch -> Papilionanthe/teres/porch
question about Phalaenopsis/violacea/small
  Phalaenopsis violacea was split on 1995-01-01, and the label doesn't say which:
    1. Phalaenopsis bellina
    2. Phalaenopsis violacea
moved 3 of 4 plants; 1 open question
```

The big plant's label settled its split. The small one has no label, so it waits for your answer.

```sh
refile answer orchids Phalaenopsis/violacea/small "Phalaenopsis bellina"
```
```text
moved Phalaenopsis/violacea/small -> Phalaenopsis/bellina/small
moved 1 of 4 plants; 0 open questions
```

## Everyday use

| Command | What it does |
|-|-|
| `refile load COLLECTION LIST...` | It loads lists, which may come in any order, and moves the plants. |
| `refile ask COLLECTION` | It asks the open questions one at a time, and moves the plants. |
| `refile answer COLLECTION PLANT NAME` | It gives or corrects one answer. If several splits offer the name, it tells you which `--date`, `--for` or `--split` to add. |
| `refile tidy COLLECTION` | It catches up with new plants and edited labels, or finishes a run that was stopped. |
| `refile withdraw COLLECTION LIST...` | It takes back lines that were loaded by mistake. |

**Try your first run with `--dry-run`,** which makes any command only say what it would do. The exit code
is 0 even if questions are open, 1 if the run was refused or failed, and 2 for a wrong command line.

Back up the whole collection, including `loaded-name-changes.txt` at its top and each plant's hidden
`.refile.json`, which holds the plant's first name and your answers. If you add notes to a plant's history,
put them below its dividing line, since refile rewrites what's above.

### Lists

A date applies to the lines below it, and `#` begins a comment. Write names in full, with no authors. Save
lists and labels as UTF-8, with LF or CR LF line ends.

```text
2012-05-31
Aus alba -> Bus albus           # a rename, which takes the species' varieties along
Aus major, Aus minor -> Aus una # a lump, whose new name may also be one of the old ones
Cus -> Bus                      # a whole genus, but for species that go elsewhere that day
Aus lata -> Aus lata [origin: not Sabah] | Aus nova [origin: Sabah] [lip: red; scent: none]  # a split
```

Each pair of brackets in a split is a clue. A label points to a name if it fits every fact of any one
of that name's clues. A value that begins with `not` says what the plant isn't.

### Labels

A plant's `label.txt` has lines of `field: value`, and other lines are ignored. Case and extra spaces don't
matter, but the whole value has to match, unless the clue begins with `not`. A split is settled if the
label points to just one name, and your answer always overrules the label.

| Line | Meaning |
|-|-|
| `origin: Sabah` | This is a fact for clues to match. Any field will do. |
| `name: Aus nova` | This points to that name, spelled in any way that a list may, unless it's the one being split. |
| `seed parent origin: Sabah`, `pollen parent name: Aus nova` | These do the same for a hybrid's first or second parent. |
| `ignore changes before: 2020-01-01` | This cutoff says that the name you first filed it under was already right on that day. |

The facts that settled a split are remembered, so you can remove their lines or bring a `name` line up to
date. But if you change `origin: Borneo` to `origin: Sumatra`, the plant goes back and is asked about. To
add a value, put it on a line of its own.

### Hybrids

A species folder may name a cross, as `teres x dearei` does, or a grex (a hybrid with a name of its own)
with its parents in brackets, as `Miss Joaquim (hookeriana × teres)` does. Each name in it follows its own
changes. A name that can't be read is reported.

Anywhere in a list, you can give a formula, which says what hybrid genus some genera make, or an
abbreviation that your folders use. These have no date, and are loaded and withdrawn like changes. When a
parent moves to another genus, its hybrid goes to the genus that the two parents now make.

```sh
mkdir -p "orchids/Doritaenopsis/Dor. pulcherrima x Phal. equestris/tag"

cat > genera.txt <<END
Papilionanda = Papilionanthe x Vanda   # a formula
Doritaenopsis = Doritis x Phalaenopsis
Dor. = Doritis                         # an abbreviation
Phal. = Phalaenopsis
2001-01-01
Doritis -> Phalaenopsis
END

refile load orchids genera.txt
```
```text
moved Doritaenopsis/Dor. pulcherrima x Phal. equestris/tag -> Phalaenopsis/pulcherrima x equestris/tag
moved Papilionanthe/teres × Vanda dearei/gift -> Papilionanda/Papilionanthe teres × Vanda dearei/gift
moved 2 of 5 plants; 0 open questions
```

## What's proved, and what's tested

A run reads the plants and the lists, plans where each plant goes, and then moves them. These rules are
proved of what it read:

- **No blending.** No two plants get the same destination, and none gets the place of a loose file or of
  a plant that's left alone. Every move renames a whole plant's folder, as planned, and replaces nothing.
- **Files.** Nothing is deleted but empty folders. The only files written are those called
  `name-history.txt`, `.refile.json` and `loaded-name-changes.txt`. A dry run changes nothing.
- **Runs.** The loaded changes and each moving plant's record are saved before the first move. A run that
  succeeds has made every planned move and brought every planned plant's history up to date, keeping
  what's below its dividing line.
- **Chains.** A name takes its changes oldest first, and the narrowest first within a day, but skips those
  before its cutoff. A rename keeps any variety. The chain always ends, and only when no change is left
  or at a split that nothing settles.
- **Splits.** If you've answered a split, the label never decides it. The plant takes the name that you
  picked, or waits if the split no longer has it. Otherwise it passes just when its own label points to
  one name and no other. One parent's label lines and answers don't count for the other.
- **Remembered facts.** If the label points to no name, one remembered clue counts in its place. A clue is
  contradicted if the label still gives one of its fields, other than `name`, but no longer fits it. It then
  neither counts nor stays in a planned plant's record. One whose lines are gone does stay, unless a clue of
  that split is contradicted or the label is found to point to another of its names.
- **Clues.** A plain value has to match whole, and a `not` fits just as "Clues with `not`" says below.
  With nothing remembered, no label settles a split by a field that it doesn't give.
- **Plans.** Each plant that's found is planned once, or is left alone because its name can't be read. It's
  filed under the names that its chains end at, and a cross keeps its sign, its order of parents, its
  brackets and any selfing's ending. If no name has changed, it keeps your spelling.
- **Hybrid genera.** The parents outrank those chains just as "Which genus a hybrid gets" says below, and
  the plant then goes to exactly the genus that they make. No plan is made from formulas that clash.
- **Loading.** Adding or withdrawing one change affects no other. A second fate for one name on one day is
  refused, and the line that's blamed for a circle is always a rename.

The jobs that feed those rules, or use their results, are only tested:

- Finding the plants, reading and writing the lists, labels and records, and passing all that was read on
  to be loaded, withdrawn or planned. That includes formulas, abbreviations and all that earlier versions saved.
- Refusing a list, as for an author or for an abbreviation with two genera, and accepting lines that agree.
- Reading a folder's name, which includes the known genera, and telling a grex's last words from a variety.
- Matching names and facts that are typed differently, and reading a label's `name` line.
- Giving your answer to the plant, the question and the name that you meant, and leaving your others alone.
- Finding that a label points away from a remembered clue, and using the newest of several such clues.
- Choosing which parent's genus a cross follows when the parents don't decide, which plant keeps a contested
  folder name, and which empty folders go.
- Recognizing a folder that you've renamed, copied, moved or replaced, and refusing the folder above a
  collection.
- Wording the histories, questions and reports.

These promises are only tested too:

- Loading lists together or one at a time, in any order, gives the same tree to the byte.
- Plants get the places, questions and histories that a simple model of the rules gives them, on generated
  collections and lists.
- After a kill, a power cut or a disk error, every plant is still in the tree, and running a stopped `load`
  again finishes the work. Two runs at once take turns.
- A collection of 2,000 plants takes a few seconds with 60,000 changes.

Each run also checks that a plant's folder is still the one that it read, before it saves an answer there
and before the moves begin. It doesn't check again, so don't rearrange folders while plants are moving.

## Known limits

- **Some names miss their changes, with no report.** `Miss Joaquim alba 'Big Boy'` misses its grex's change,
  because of the capital in `Boy`, and so does `Miss Joaquim alba (from Mr Tan)`. It's the same for
  `teres'Alba'`, `Vandateres`, both parents of `Sanderiana alba x teres` or `Pukele var. alba x teres`, the
  second of `teres ✕ dearei`, and a species in another genus's folder.
- **Some names are respelled wrongly.** `Dracula/Dr. Anek` loses its title, and `Vanda/V. K. Smith` an
  initial, since those pass for the genus. `teres 'A x B'` is taken for a hybrid. `Aus c -> Aus d var. c`
  doubles the variety of `Aus c var. c`, and a split into varieties does the same.
- **A `not` passes too easily.** `Mt.Kinabalu` passes for `not Mt. Kinabalu`, and `Reunion` for `not Réunion`.
  So does a misspelling, another kind of apostrophe, or a value that wraps onto the next line. `Sabah` passes
  for `not Borneo`, unless you add `origin: not Sabah` to the clue.
- **A `name` line may be passed over.** One with a clone or a later name doesn't object to a `not`, and
  changing one to the name that was split doesn't take the plant back.
- **A cutoff is silently ignored** if it's the label's second, has a full-width colon, or is in `Label.txt`.
  A UTF-16 label says nothing at all.
- **Some bad lists load without a word.** `Doritis Lindl. -> Phalaenopsis Blume` moves nothing, nor does a
  list with bare CRs that begins with a comment, and a clone called `'#1'` is cut off.
- **Correcting a split's date drops its answers,** so a label that you had overruled decides again.
- **Withdrawing a list takes back lines that another list has too.** Load the other one again.
- **Repeating an `answer` can move a second plant** that has taken the first one's path. After a stopped
  `answer`, run `tidy` and answer only what it still asks.
- **Paths don't last.** A genus's rename can swap the folder names of two lumped plants, and links aren't kept
  pointing at their plant. Notes in a species' folder stay behind, and only later runs say so. A run that
  fails doesn't list the moves that it made.
- **A plant that you move by hand to another species skips older changes,** so that they can't undo your move.
  That holds even if you only mended a typo in the species' name, or undid a mistaken line before withdrawing
  it. Remove its `.refile.json` to make it follow them. Do so too for a plant from someone else's collection,
  which may otherwise go back to their old name.
- **The wrong folder can pass for a collection.** One is refused only if it has no `loaded-name-changes.txt`
  and a folder directly in it has. A genus's folder is accepted, and a collection inside another is taken for
  a genus. After a wrong run, remove the `loaded-name-changes.txt` that it left.

## Finer points

NOTES.md has the rules that are finer still.

### Clues with `not`

`origin: not Borneo` fits a label that has that very line. It also fits one that has an `origin` line that
isn't vague, unless any `origin` line has `Borneo` with no letter or digit directly before or after. The same
goes for any field. A value is *vague* only if it's just `unknown` or `n/a`, has a `?`, has no letter or
digit, or begins with the word `not`, so `uncertain` and `probably Java` aren't.

Between `[origin: Borneo]` and `[origin: not Borneo]`, then, a plant from `Sumatra` takes the second. You're
asked about one from `Sumatra?` or `Sarawak, Borneo`, and about one with no origin.

### Which genus a hybrid gets

Once any formula is loaded, the parents decide the genus if either of them ends in another genus than it
began in. Each hybrid genus that they end in counts as the genera of its formula. If one genus remains the
plant goes there, and otherwise to the hybrid genus with exactly that formula. This outranks a rename of the
folder's whole genus, and no later change renames the genus so made. The parents don't decide if:

- the plant has an open question;
- its own chain has a split, or a change that names the grex itself;
- or it was first filed under a genus that neither parent had and no formula names, such as Hybrids.

If no formula fits, every run says so, and the plant is filed as if there were no formulas.

A hybrid genus can't have two formulas, share one with another, or be on a formula's right. So write
`Mokara = Arachnis x Ascocentrum x Vanda`, and not `Arachnis x Ascocenda`.

### Empty folders

A genus or species folder is removed if a run empties it. One that's already empty is removed too, and named
in the report, if its genus is known. To keep it, put a file in it, which may be hidden.

## Odd spellings

Every run reads the name that you first filed a plant under. Where one of these rules would misread it, write
each genus out, and put a clone's name in quotes.

- **Known genera.** A grex parent's first word counts as a genus only if a loaded line mentions that genus, or
  a plant was first filed under it. Until then, `Arachnis Maggie Oei` may become `Vanda Arachnis Maggie Oei`.
- **A second parent with no genus** has the folder's if the first is a grex. After a species or a natural
  hybrid, or in brackets, it has the first's. A species whose epithet has a capital counts as a grex.
- **Small words** of up to three lower-case letters belong to a grex if they stand between capitalized words,
  as in `Josephine van Brero`. Any other lower-case second word makes the first a genus, so `Pride from Siam`
  is misread as a species.
- **Selfings** aren't hybrids. They have only `self` or `sib`, a quoted clone, or one and then the other after
  the sign, as in `teres x self` or `teres ('A' x 'B')`. A selfing follows its one name, and its label names no
  parent. With anything else after the sign, as in `self Alba`, it's taken for a hybrid.
- **A declared abbreviation** is read as its genus at the start of a parent, even if it could be an initial or
  a title. In any other name, a selfing's included, it counts only if it stands for the folder's genus.
- **Any other abbreviation** has to be a start of the folder's genus, as `V.` is of Vanda, or in a second parent
  of the first's. But a grex may begin with Capt., Col., Dr., Fr., Gen., Lt., Mem., Mlle., Mme., Mr., Mrs., Ms.,
  Mt., Prof., Rev. or St.
- **Typing.** `V.teres` is read as `V. teres`, and `teres(alba)` as `teres (alba)`. In names, `‘` and `’` match
  `'`. Double quotes, and any quote in a label's other facts, have to be typed the same way.
- **Authors.** A list is refused if a species or a natural hybrid has a capitalized word after its epithet,
  unless that's in quotes or straight after a rank. Any lower-case word with a dot passes for a rank, so the
  author in `teres hort. Lindl.` goes unnoticed.

These names can't be read, and are reported:

- A cross of three or more parents, or one with a parent that's just `unknown`.
- A name that begins with any other abbreviation or an initial, such as `Ascda. Yip Sum Wah` or `J. Smith`.
- A name that begins with a sign and a capitalized word and goes on, such as `×Aranda Noorah`.
- A name with a sign in brackets, unless it's a selfing or a grex with two parents, and ends at the brackets.

## Collections from earlier versions

They still open, and `tidy` moves any plant that isn't where today's rules put it.

- A line with an author stays in force, and each run names it on standard error until you withdraw it.
- If one change was loaded under both kinds of quote, or renames one kind to the other, the spare line is kept
  with no effect. If the two give different fates, every run is refused until you withdraw either.
- You're asked again if an old answer could now mean either of two names, as at `Aus a -> Aus a | Aus a var. alba`.

## Working on the code

Start at `run` in src/main.stet. It opens a collection (collection.stet), makes a plan without touching the disk
(plan.stet) and carries it out (moving.stet). A plan reads each folder's name (reading.stet), follows its chains
(lineage.stet) and weighs the evidence at each split (evidence.stet). The tests in src/runs/ run the whole program,
with a file for each subject. Before you commit, run `stet prove --thorough` and `stet test --thorough --scripts`.
