# Notes

## Rules that must always hold

1. Two plants' folders are never blended, even when their species merge, and a plant never gets another's
   answers or history.
2. None of my photographs or notes is lost or changed, even if the power fails during a run.
3. A plant passes a split, and stays past it, only on my answer, or on evidence from its own label that the
   label hasn't since contradicted. My answer overrules the label, whatever I load afterwards. With no `not`
   in a split's clues, only values that match whole are evidence.
4. Loading lists together or one at a time, in any order, gives the same tree, wherever the formulas and
   abbreviations come, and even if I edited labels beforehand.
5. Each plant, and each parent of a cross, ends up at the end of its chain of names, or I'm asked, or I'm told
   that its name can't be read. Only its parents outrank that, and the plant is then under exactly the genus
   that they make. If I haven't named that genus, I'm told, and it's never guessed.
6. Every plant carries a history of the names that brought it to where it is.
7. Respelling a cross changes only the names that the lists changed, the genus that its parents make, which
   genera are written out, and the spacing.

## Other rules

### Lists and chains

- A new plant's name is taken to be an old one, since nurseries use old names. So without a cutoff it follows
  every loaded change, and is asked about if its name was sunk and later restored by a split.
- Chains go on within a day, and a plant meets each change at most once. Renames that go round in a circle
  within a day are refused, unless a narrower rename that's loaded with or before them breaks it.
  `Aus a -> Aus a var. a` is a circle, and so is a rename that changes only case or quotes.
- A change, formula or abbreviation that's worded two ways, in its case, its quotes or the order of its clues,
  is refused as a contradiction, and has to be withdrawn as it was worded.
- A formula has two or more different genera, joined by `x` or `×` in any order, and is shown with them sorted.
  Its hybrid genus has no sign, and no change renames its genera.
- An abbreviation is one capitalized word and a dot, stands for one genus, and counts only in folders' names.
- `forma`, `subspecies` and `variety` are ranks too. An award, as in `teres 'A' AM`, counts as an author in a
  list, but not in a folder's name. No author is looked for after a grex.
- A change of genus keeps epithets as they're spelled. One whose ending changes needs its own line.
- A grex's change reaches a clone in quotes, a remark in brackets or a `var.` or `f.` that follows it. Any other
  capitalized word, as in `Miss Joaquim AM`, makes another grex.

### Splits and labels

- A plant waits at an unsettled split, even if later changes would reunite its branches, and goes back to one
  that's loaded late. A hybrid's other parent is respelled meanwhile.
- A split is known by its date and the name that's split, whatever its new names and clues. An answer picks one
  of those names, and the plant keeps the variety or epithet that it arrives with. If the answer no longer
  tells which, the question is worded as if the label were silent.
- `not` counts only as a whole first word with more after it, and all that follows is one phrase. A field with
  no value is no line at all.
- A `name` line with a variety counts only if the plant arrives with that variety. In a `name` line or clue,
  every sign is read, saved and shown as a `×` joined to the next word.

### Remembered facts

- What's remembered is the clue, and not the line that fitted it, so for a `not` any line that fits will do. A
  remembered clue counts only for its own name, and isn't tried against another name's `not`.
- A `name` line contradicts nothing, except that a vague one ends a `name: not` that no other line fits.
- All of a split's remembered facts end for good, wherever the plant is, once the label contradicts the clue that
  last settled it. They end too if the label points another way, or two ways, while the split is loaded.
- Facts whose lines are already gone outlast whatever takes a plant back before their split: a load, a
  withdrawal, or a corrected line, answer or cutoff. Facts that are all still on the label are remembered only
  while they settle their split.

### Reading and spelling names

- Names match without regard to case, and so do `self`, `sib` and `unknown`, but a genus has to begin with a
  capital. Brackets may be round, square or curly.
- Unless its parents decide, a grex goes to its own chain's genus, and a cross follows the parent whose genus it
  was filed under, the seed parent if both. A genus such as Aranda then changes only when a list renames it.
- The genus that a parent "had" is the one that it's read with in the name that I first filed. A change to one
  clone of a grex names the grex, for the plants of that clone.
- In `teres x Arachnis x maingayi`, Arachnis is a natural hybrid's genus if it's known, and otherwise a third
  parent. A grex that is or begins with a known genus, as `Ada Lim` may, is misread likewise.
- Only the word `unknown`, alone as a parent, is reported, and not `Vanda unknown`, `sp.` or `NOID`. `×Aranda`
  alone, and `Vanda ×Aranda Noorah`, are read as natural hybrids. An abbreviation alone isn't a parent.
- A selfing whose name begins with another known genus follows that name, out of its genus folder if the name
  changes. A selfing of a cross is reported.
- Brackets within quotes aren't a remark, and initials with no space, as in `V.K. Smith`, aren't an abbreviation.
- A respelled name has its abbreviations written out, a space before a remark and on each side of a cross's sign,
  and none in `×boumaniae`. A repeat of the folder's genus is spelled as the folder is.
- A plant whose name can't be read keeps its record as it is, and is left where it stands, even if an earlier run
  had moved it, as by an abbreviation that's since been withdrawn. But if only a loaded genus or abbreviation makes
  it unreadable, it's put back where it was first filed, and is counted and given a history like any other.

### Folders and runs

- If plants want the same folder, the one that has had the species' name longest gets it, and a rename that its
  parents outrank doesn't count. The others become `plant (was Genus species)`, with a number if need be, until
  the plain name is free again.
- A folder that's renamed or copied by hand within its species keeps its history and answers. One that's moved to
  another species counts as first filed there, with its old history kept above. It ignores changes as old as those
  it had passed, or if a question was open, only those before that question's day.
- The history shows the chain as it now stands, so a withdrawn change or a corrected answer leaves it. If the
  parents decide, it says so, and still has any rename that they outrank.
- Links, hidden folders and loose files stay where they are, and so does a folder that holds any.
- A bad list, a damaged record, a missing `loaded-name-changes.txt` or a file where a genus or species has to go
  refuses the run before anything moves.
- If `loaded-name-changes.txt` is cut short or put back from a backup, and can still be read, the plants follow
  what's left. Loading the lists again restores them, once any cut line is withdrawn.
- Every command, even a dry run, stops before its moves if a plant's folder has been moved, renamed or replaced
  since the run began, or its `.refile.json` changed. The answers that `ask` had saved stay. Photographs and notes
  may be added meanwhile, but an edited label counts only from the next run.
- A run stops at the first move that fails, as one does between disks, or if something has appeared in its way.
