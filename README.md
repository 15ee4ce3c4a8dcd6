# refile

Rearranges a plant collection after botanists revise its names. Give it dated lists of name changes,
and it follows the chains, moves the plants' folders, respells hybrids and files them under the genus
that their parents make, leaves a `name-history.txt` with each plant, and asks about the splits that it
can't settle. It runs on Linux.

Build it with `stet release -o out/refile`, and put `out` on your PATH.

## Try it

Each plant is a folder at `Genus/species/plant`, with anything you like inside.

```sh
mkdir -p orchids/Vanda/teres/porch "orchids/Vanda/teres × dearei/gift"
mkdir -p orchids/Phalaenopsis/violacea/big orchids/Phalaenopsis/violacea/small
echo "origin: Borneo" > orchids/Phalaenopsis/violacea/big/label.txt

cat > revisions.txt <<END
1995-01-01
Phalaenopsis violacea -> Phalaenopsis bellina [origin: Borneo] | Phalaenopsis violacea [origin: Malaya]
1974-01-01
Vanda teres -> Papilionanthe teres
END

refile load orchids revisions.txt
```
```text
moved Phalaenopsis/violacea/big -> Phalaenopsis/bellina/big
moved Vanda/teres × dearei/gift -> Papilionanthe/teres × Vanda dearei/gift
moved Vanda/teres/porch -> Papilionanthe/teres/porch
question about Phalaenopsis/violacea/small
  Phalaenopsis violacea was split on 1995-01-01, and the label doesn't say which:
    1. Phalaenopsis bellina
    2. Phalaenopsis violacea
moved 3 of 4 plants; 1 open question
```
```sh
refile answer orchids Phalaenopsis/violacea/small "Phalaenopsis bellina"
```

## Commands

| Command | What it does |
|-|-|
| `refile load COLLECTION LIST...` | Loads changes, formulas and abbreviations, and moves the plants. Lists may come in any order. |
| `refile ask COLLECTION` | Asks the open questions one at a time, and moves the plants. |
| `refile answer COLLECTION PLANT NAME` | Gives or corrects one answer. If several splits offer the name, add `--date DATE`, `--for seed` or `--for pollen`, and if they share a day, `--split OLD-NAME`. |
| `refile tidy COLLECTION` | Catches up with new plants and edited labels, or finishes a run that was stopped. |
| `refile withdraw COLLECTION LIST...` | Takes back lines that were loaded by mistake. |

With `--dry-run`, any of them only says what it would do. The exit code is 0 even if questions are
open, 1 if the run was refused or failed, and 2 for a wrong command line.

If you move, rename or replace a plant's folder while `ask` waits, it stops with 1 and names the path,
before it writes there or moves any plant. It notices when it comes to that plant, or else after the last
question. The answers that it had saved stay, so run it again. You may add photographs and notes meanwhile,
but an edited label counts only from the next run.

An answer picks one of the split's names, whatever variety or epithet the plant arrives with. If you
answer `Aus a var. alba`, and then load an older `Aus a var. alba -> Aus a f. alba`, the plant is
Aus a f. alba. You're asked again, whatever the label says, if the split is corrected and no longer has the
name that you picked. So you are if an earlier version saved the answer, and it could now mean either of
two names, as at `Aus a -> Aus a | Aus a var. alba`.

A genus or species folder is removed if a run empties it, or if it's already empty and its genus is
known (see Crosses). Each that was already empty is named after the moves, as in
`removed empty folder Vanda/wishlist`. To keep one, put a file in it, which may be hidden.

**Try a first run with `--dry-run`.** If the folder that you give has no `loaded-name-changes.txt` but
one directly in it has, every command refuses, names that inner folder and changes nothing. That can't
catch a collection that has never had a run, or one that's further down or behind a link. Nor can it
once the wrong folder has had a run: remove the `loaded-name-changes.txt` that was left there.

A plant that you refile by hand under another species skips its new name's older changes, so that they
can't undo your move. One that had passed a change of 2012 and is moved to `Vanda/teres` stays there,
with no report, despite a change of 1974. Remove its `.refile.json` to make it follow them.

Back up the whole collection, including `loaded-name-changes.txt` at its top and each plant's hidden
`.refile.json`, which holds the plant's first name and your answers.

## Lists

A date applies to the lines below it, and `#` begins a comment. Write names in full, with no authors.

Lists and labels are UTF-8, with LF or CR LF line ends. A UTF-16 label says nothing, not even its
cutoff, and a list with bare CRs that begins with a comment loads nothing.

```text
2012-05-31
Aus alba -> Bus albus           # a rename, which takes the species' varieties along
Aus major, Aus minor -> Aus una # a lump, whose new name may also be one of the old ones
Cus -> Bus                      # a whole genus, but for species that go elsewhere that day
Aus lata -> Aus lata | Aus nova [origin: Sabah] [lip: red; scent: none]   # a split
```

Each pair of brackets in a split is a clue. A label points to a name if it fits every fact of any one
of that name's clues.

A list is refused if a species or a natural hybrid has a capitalized word after its epithet, as in
`Vanda teres Lindl.`, unless that word is in quotes or straight after a rank. A rank is `forma`,
`subspecies`, `variety` or any lower-case word with a dot, such as `var.`. So an author goes unnoticed
in `teres hort. Lindl.` or `teres d'Urv.`, and after a grex or an epithet with a capital. A line with an
author that was loaded earlier stays in force, and each run names it on standard error until you
withdraw it.

### Clues with `not`

A clue's value may begin with `not`, in any field, to say what a plant isn't.

```text
1995-01-01
Phalaenopsis violacea -> Phalaenopsis bellina [origin: Borneo] | Phalaenopsis violacea [origin: not Borneo]
Aus lata -> Aus nova [lip: not red; lip: not pink; scent: none] | Aus rubra [lip: red]
```

`origin: not Borneo` fits a label that has an `origin` line that isn't vague, unless any `origin` line has
`Borneo` in it with no letter or digit directly before or after. A line that says just `not Borneo` always
fits. Any other value is *vague* if it's just `unknown` or `n/a`, has a `?`, has no letter or digit, or
begins with the word `not`.

| The label says | At the first split above, the plant is |
|-|-|
| `origin: Borneo` | Phalaenopsis bellina |
| `origin: Sumatra`, or `origin: not Borneo` | Phalaenopsis violacea |
| `origin: Sarawak, Borneo` | asked about, since a plain value still has to match whole |
| nothing about its origin | asked about |
| only `origin: unknown`, `origin: Sumatra?` or `origin: not Java` | asked about |
| `origin: unknown` and `origin: Sumatra` | Phalaenopsis violacea |
| `origin: Borneo?` and `origin: Sumatra` | asked about |

**The program knows no geography.** `Sabah` passes for `not Borneo` unless you add `origin: not Sabah` in
the same brackets: `[origin: not Borneo; origin: not Sabah]`. So does a misspelled `Bornoe`.
Nor does it know any other way to be vague: `uncertain`, `none`, `NA`, `probably Java`, `unknown locality`,
`unknown.` with its dot and `Java？` with a full-width mark all pass. `origin:` with nothing after it counts
as no line at all.

`not` counts only as a whole first word with more after it, so `notched` is a plain value. All that follows
it is one phrase: write `lip: not red; lip: not pink`, and not `lip: not red or pink`.

### Formulas and abbreviations

These may come anywhere in a list, and dates don't apply to them. They're loaded, kept and withdrawn
like changes.

```sh
mkdir -p "orchids/Doritaenopsis/Dor. pulcherrima x Phal. equestris/tag"

cat > genera.txt <<END
Papilionanda = Papilionanthe x Vanda   # a formula
Doritaenopsis = Doritis x Phalaenopsis
Dor. = Doritis                         # an abbreviation
Phal. = Phalaenopsis
2001-01-01
Doritis -> Phalaenopsis
END

refile load orchids genera.txt
```
```text
moved Doritaenopsis/Dor. pulcherrima x Phal. equestris/tag -> Phalaenopsis/pulcherrima x equestris/tag
moved Papilionanthe/teres × Vanda dearei/gift -> Papilionanda/Papilionanthe teres × Vanda dearei/gift
moved 2 of 5 plants; 0 open questions
```

- A formula has two or more different genera, in any order, joined by `x` or `×`. The hybrid genus has
  no sign in front of it.
- A hybrid genus can't have two formulas, share one with another, or be on a formula's right: write
  `Mokara = Arachnis x Ascocentrum x Vanda`, and not `Arachnis x Ascocenda`. An abbreviation can't have
  two genera. Such a run is refused, shows both lines and changes nothing.
- A formula is taken as written, and no change renames its genera. After `Ascocentrum -> Vanda`, a
  parent that's still an Ascocenda counts as Ascocentrum and Vanda, until a list renames Ascocenda too.
- An abbreviation is one capitalized word and a dot. It counts only in folders' names, so changes,
  formulas, labels and answers need their names in full.
- If you withdraw an abbreviation that a plant's first name can't be read without, the plant is reported
  where it stands, until you declare it again or refile the plant by hand.

## Labels

A plant's `label.txt` has lines of `field: value`, and other lines are ignored. Case and spacing don't
matter, but the whole value has to match, unless the clue begins with `not`. A split is settled if the
label points to just one name.

| Line | Meaning |
|-|-|
| `origin: Sabah` | A fact for clues to match. Any field will do. |
| `name: Aus nova` | Points to that name, unless it's the one being split. Spell it in any way that a list may, such as `Vanda x boumaniae`. |
| `seed parent origin: Sabah`, `pollen parent name: Aus nova` | The same, for a hybrid's first or second parent. |
| `ignore changes before: 2020-01-01` | The name that you first filed it under was already right on that day. |

The facts that settled a split are remembered, so you can remove their lines or rewrite a `name` line.
But once the label gives one of their fields and no longer with that value, they stop counting: change
`origin: Borneo` to `origin: Sumatra`, and the plant goes back and is asked about. To add a value, put
it on a line of its own. A remembered `origin: not Borneo` stops counting once the label has `origin`
lines that don't fit it, as when they're all vague. Each parent's lines count separately, and your answer
overrules the label.

If a load or a withdrawal takes a plant back before its split, the facts whose lines you had already removed
stay remembered, and count if it meets that split again. Once a run finds the label contradicting them,
wherever the plant is, they're gone for good.

## Crosses

A species folder may name a cross, with `x` or `×`. A cross that can't be read is reported and left
alone. Every run reads the name that you first filed a plant under, so `tidy` moves any plant that
isn't where these rules put it.

**Which genus.** Once any formula is loaded, the parents decide the genus of a cross, or of a grex with
its parents in brackets, if either parent's chain ends in another genus than it began in. Each hybrid
genus that they end in is replaced by the genera of its formula. If one genus remains the plant goes
there, and otherwise to the hybrid genus with exactly that formula. This outranks a rename of the
folder's whole genus, and the name so made isn't followed further. The history says
`Its parents make it Papilionanda`. But the parents don't decide if:

- the plant has an open question;
- its own chain has a split, or a change that names the grex itself;
- or it was first filed under a genus that neither parent had and no formula names, such as Hybrids.

If they would decide but no formula fits, every run says so, as in
`no hybrid genus for Arachnis x Papilionanthe: 2 plants`. Such a plant is filed as if there were no
formulas. So is one whose parents have both kept their genus, even if you filed it under the wrong one.

**Selfings.** If all that follows the sign is `self` or `sib`, in any case, or a quoted clone name, or one
and then the other, the plant isn't a hybrid: `teres x self`, `teres x sib 'Alba'`, `teres 'A' x 'B'`,
`teres ('A' x 'B')`. It follows the name before the sign, or before the brackets, and the rest stays as you
wrote it. At a split it's a plant of that species, so its label says `origin: Borneo` and names no parent.
With anything else after the sign, as in `self Alba`, `self 'Alba' AM` or `self'Alba'` with no space, it's
taken for a hybrid, and may gain a `Vanda self`.

**Unknown parents.** A cross is reported if a parent is just `unknown`, in any case. Other ways to say so,
such as `unknown hybrid`, `Vanda unknown`, `sp.` or `NOID`, are taken for names, and so is an `unknown` that
isn't a parent, as in `Vanda/unknown` or `unknown x self`.

**A sign before a genus.** A name or a parent is reported if it begins with a sign and a capitalized word
with more after it, as `×Aranda Noorah` does. Leave that sign out. This also catches a natural hybrid such as
`×Boumaniae 'Alba'`, so write its epithet in lower case. It doesn't catch `×Aranda` alone, or
`Vanda ×Aranda Noorah`, which are read as natural hybrids.

**Parents in brackets.** A grex may be followed by its two parents: `Miss Joaquim (hookeriana × teres)`.
The grex follows the changes as it would alone, and that decides the genus folder unless the parents
do. They follow their own chains, with the label lines of a seed and a pollen parent, and are spelled
like any cross under that genus. Apart from selfings, any other name with a sign in brackets is
reported: one with three parents, with anything after the brackets, or with a species or natural hybrid
before them.

**A second parent with no genus** has the folder's if the first is a grex, so in
`Vanda/Arachnis Maggie Oei x teres` it's Vanda teres. After a species or a natural hybrid, or in
brackets, it has the first's: `Ascocentrum curvifolium x miniatum`. Write the genus out wherever that
would be wrong, as in a folder such as Aranda or Hybrids. A species whose epithet has a capital counts
as a grex.

**Three parents.** A cross of three or more is reported. In `teres x Arachnis x maingayi`, Arachnis is
a natural hybrid's genus only if it's a known genus, and otherwise it's a third parent. So a one-word
grex that's also a known genus still passes for one, as Ada would in `teres x Ada x dearei`. Write
`Vanda Ada`.

**Small words.** Lower-case words of up to three letters each, standing between capitalized words,
belong to a grex's name: `Josephine van Brero`, `Queen of the Night`. The cross sign isn't one, and nor
is `var.` with its dot. Any other lower-case second word makes the first a genus, as in `Cattleya rex`.
So `Pride from Siam` is misread as a species, and `Cattleya rex Alba` as a grex, unless Cattleya is a
known genus. Write a grex's genus in front of it, and put a clone in quotes.

**Declared abbreviations.** At the start of a parent, one is read just as if its genus were written out,
even where it would otherwise be taken for another genus, an initial or a title. So once you declare
`Col. = Colmanara`, write a parent named after a colonel as `Vanda Col. Smith`. In any other name, a
selfing's included, it counts only if it stands for the folder's genus, and is otherwise read as if it
weren't declared. A folder in which no name has changed keeps its spelling.

**Other abbreviations.** `V.` or `Van.` stands for the folder's genus, Vanda, or in a second parent for the
first's. A name that begins with any other, such as `Ascda. Yip Sum Wah`, is reported. So is a grex that
begins with an initial: write `Vanda J. Smith`. But a grex may begin with Capt., Col., Dr., Fr., Gen.,
Lt., Mem., Mlle., Mme., Mr., Mrs., Ms., Mt., Prof., Rev. or St.

**Typing.** In any name or parent, `V.teres` is read as `V. teres`, and `teres(alba)` as `teres (alba)`.
The remark gains that space if the folder is respelled. Brackets within quotes aren't a remark, and
initials such as `V.K. Smith` aren't an abbreviation. No other missing space is supplied, so
`teres'Alba'` and `Vandateres` miss their changes, with no report. In names, including a label's `name`
line, `‘` and `’` match `'`. Double quotes, and any quote in another fact, have to be typed the same way.

**Known genera.** A grex parent's first word counts as a genus if a loaded change, formula or
abbreviation mentions that genus, or if any plant in the collection was first filed under it. Otherwise
it's part of the grex's name. So:

- With no such plant or line, `Arachnis Maggie Oei` is taken for a grex of the other parent's genus
  or the folder's, and may become `Vanda Arachnis Maggie Oei`. Adding the first plant under Arachnis,
  or removing the last, changes that at the next run.
- A grex that merely begins with a known genus, as `Ada Lim` would if you kept Ada, is misread. Write
  its own genus in front of it.

## What's proved, and what's tested

These rules are proved of the plants and lists as they were read at the start of a run. A run first
makes a plan of where each plant goes.

- **Chains.** Following a name always ends. It takes its changes oldest first, and never goes back in
  time. Within a day, a variety's change comes before its species', and a species' before its genus's.
  Changes before the plant's cutoff, such as its `ignore changes before`, are skipped. A rename gives its
  new name, and keeps any variety. A chain stops only when no change is left, or at a split that nothing
  settles, which becomes a question.
- **Splits.** If you've answered a split, the label never decides it. The plant takes the name that you
  picked, with whatever variety or epithet it arrives with, and waits if the split has no such name.
  Otherwise it passes just when its own label points to one name and no other. Only the label and the
  answers in the plant's own folder count, and one parent's don't count for the other.
- **Remembered facts.** If the label now points to no name, one remembered clue counts in its place. A
  clue is contradicted if the label still gives one of its fields, other than `name`, but no longer fits
  that fact. A vague `name` line also contradicts a `name: not` that no line fits. Wherever a planned plant
  is, a contradicted clue neither counts nor stays in its record. One that's only remembered does stay,
  unless a clue of that split is contradicted, or the label is found to point to another of its names.
- **Clues with `not`.** `origin: not Borneo` fits just when the label has that very line, or else has
  an `origin` line that isn't vague, and none that has `Borneo` as a word of its own. The same goes for any
  field and phrase. With nothing remembered, no label settles a split by a field that it doesn't give. If a
  split's clues have no `not`, only values that match whole count.
- **Plans.** Each plant that's found is planned or reported, once, and it's left out of the plan only
  if its name can't be read. It's filed under the names that its chains end at, unless its parents make
  another genus. A cross keeps its sign, its order of parents, its brackets and any selfing's ending. If
  no name has changed, the folders are spelled as you first filed it.
- **Which genus.** The parents decide just when Crosses says that they do. The plant is then bound for
  the one genus that they're made of, or for the hybrid genus whose formula has exactly their genera.
  Failing both, it's filed by its chains alone. No plan is made if a hybrid genus has two formulas,
  shares one, or is on a formula's right.
- **No blending.** No two plants are given the same destination, and none is given the place of a loose
  file or a plant that's left alone. One that's in another's way steps aside to a free place. Every
  move is a rename of a whole plant's folder, as planned, that replaces nothing.
- **Runs.** The loaded changes and each moving plant's record are saved before the first move. A run
  that succeeds has made each plant's planned move, and has saved its history unless that was up to
  date. A rewritten history keeps whatever you had below its dividing line, so put your notes there.
- **Files.** Nothing is deleted but empty folders. The only files written are those called
  `name-history.txt`, `.refile.json` and `loaded-name-changes.txt`. A dry run changes nothing.
- **Loading.** Adding a change to those loaded, or withdrawing one, affects no other. A second fate for
  one name on one day is refused. The line that's blamed for a circle is always a rename.

The proofs stop at reading and writing. These jobs feed them or use their results, and are only tested:

- Finding the plants, and reading and writing the lists, labels and records.
- Passing each of a list's changes on to be loaded or withdrawn, stopping the run if one is refused, and
  passing all that was read on to be planned.
- Loading and withdrawing formulas and abbreviations, accepting those that agree, and refusing an
  abbreviation with two genera.
- Reading a species folder's name: which genera are known, what an abbreviation stands for, which words
  are the seed parent's, the pollen parent's or a grex's, and what's a selfing.
- Choosing which parent's genus a cross follows, when the parents don't decide it together.
- Matching facts without regard to case or spacing, and reading the name on a label's `name` line.
- Matching names without regard to case or quotes, and telling a grex's last words from a variety.
- Finding an author in a list, and reading back what an earlier version saved, which includes setting
  aside a line that differs from another only in its quotes.
- Giving your answer to the plant and the question that you meant, so that it replaces an earlier answer
  to that question and leaves your others alone, and noting which of the split's names it picks. That
  includes working it out for an answer that an earlier version saved.
- Finding that a label points away from a remembered clue, and using the newest of several such clues.
- Telling a plant's folder from another that has taken its path.
- Printing questions and reports, including the formulas that are missing.
- What a history says, which plant keeps a contested folder name, and the cutoff of a plant that you
  refile by hand.

Also only tested:

- Loading lists together or one at a time, in any order, gives the same tree to the byte, even with
  answers given between one year's list and the next, with empty folders on the way, and wherever the
  formulas and abbreviations come. A plant's place and record are the same even if its label was edited
  beforehand.
- Plants and hybrids get the places, questions and histories that a simple model gives them. It draws
  renames and splits of genera, species and varieties, several on one day, with labels, answers, clues
  with `not` and `ignore changes before`. It also says which lists have to be refused, as contradictions
  or circles. For crosses and grexes with parents it draws formulas too, and says which of them clash.
- After a kill, a power cut or a disk error, every plant is still in the tree. Running a stopped `load`
  again finishes the work, even with a further list. After a stopped `answer`, run `tidy` and answer
  only what it still asks, since another plant may have taken the old path. Two runs at once take turns.
- The folder above a collection is refused, and left as it was.
- The empty folders that are named are just those that go, and a dry run names the same ones.
- Folders that you rename, copy or move by hand.
- 2,000 plants, 60,000 changes, and 20,000 each of formulas, abbreviations and splits with `not`, which
  take a few seconds.

Checked at run time: a plant's folder has to be the one that was read before `ask` saves an answer there,
and so has every plant's before the moves begin. They aren't checked again, so don't rearrange folders while
plants are being moved. A move fails, and stops the run, if something has appeared at its destination since
the plan was made.
