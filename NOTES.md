# Notes

## Open questions

- SPEC.md gives no layout and no file formats. This program takes a plant to be a folder at
  `Genus/species/plant`, and README.md gives the formats of the lists and the labels.
- Is a new plant's name an old one or a current one? It's taken to be old, since nurseries use old
  names, so it follows every loaded change. If its name was sunk and later restored by a split, it
  goes to the name that was split and is asked about. `ignore changes before` on its label stops that.
- Which genus does a cross between genera belong in? It follows the parent whose genus it was filed
  under, the seed parent if both. A genus such as Aranda changes only when a list renames it.
- What if one day's list sinks a genus and also moves a species into it, as in `Aus -> Bus` with
  `Bus a -> Aus b`? A plant meets each change once, so Aus a ends at Aus b, and Bus a at Bus b.
- Should a plant that you refile by hand follow its new name's older changes? It doesn't, so that they
  can't undo your move. One that had passed a change of 2012 and is moved to `Vanda/teres` stays there
  without a word, despite a change of 1974. Removing its `.refile.json` makes it follow them.
- Should a name that's probably misread be reported? These aren't, and miss their changes: `V.teres`,
  `teres(alba)`, another genus's species in a genus folder, both parents of `Sanderiana alba x teres`,
  the second of `teres ✕ dearei`, a list's name with a bare author such as `Lindl.`, and `’` in a list
  where the folder has `'`. `teres x unknown` and `teres 'A x B'` are respelled as hybrids.
- Should one change that two lists word differently count once? If they differ in case or in the order
  of their clues, they're refused as contradicting each other. `Aus a -> Aus a var. a` is refused too,
  as a circle.
- Should damage to `loaded-name-changes.txt` be noticed? If it's cut short or put back from an old
  backup and can still be read, the plants follow what's left. Loading the lists again restores them,
  once any line that was cut has been withdrawn.
- Must lists and labels be UTF-8, with LF or CR LF line ends? They're taken to be. A UTF-16 label says
  nothing, not even its cutoff, and a list with bare CRs that begins with a comment loads nothing.

## Rules that must always hold

1. Two plants' folders are never blended, even when their species merge.
2. None of my photographs or notes is lost or changed, even if the power fails during a run.
3. A plant in a split species moves only on evidence from its own label file, or on my answer. It
   stays past a split only on my answer, or on evidence that its own label hasn't since contradicted.
4. Loading revisions together or one at a time, in any order, gives the same tree.
5. Each plant, and each parent of a cross that can be read, ends up at the end of its chain of names,
   or I'm asked. A cross that can't be read is reported.
6. Every plant carries a history of the names that brought it to where it is.
7. Respelling a cross changes only the names that the lists changed, and which genera are written out.

## Other rules

- If plants want the same folder, the one that has had the species' name longest gets it. The others
  become `plant (was Genus species)`, with a number if need be, until the plain name is free again.
- A plant waits at an unsettled split, even if later changes would reunite its branches. A hybrid's
  other parent is respelled meanwhile.
- Loading an older split late takes a plant back to the name that was split, if nothing settles it.
- If a label that settled a split comes to point another way the plant follows it, and if it points two
  ways the question is reopened. Once the plant is taken back before that split, as by a corrected line,
  a withdrawal or an older split, the lines that its label has lost are forgotten.
- Chains go on within a day, and a plant meets each change at most once. Renames that go round in a
  circle within a day are refused, unless a narrower rename that's loaded with or before them breaks it.
- A change of genus keeps epithets as they're spelled. One whose ending changes needs its own line.
- A grex's change reaches a clone in quotes, a remark in brackets or a `var.` or `f.` that follows it.
  Any other capitalized word, as in `Miss Joaquim Agnes` or `Miss Joaquim AM`, makes another grex.
- An award after a species' clone, as in `teres 'A' AM`, counts as an author in a list, but not in a
  folder's name.
- Names match without regard to case, but a genus has to begin with a capital. In a respelled name, a
  repeat of the folder's genus is spelled as the folder is.
- A respelled hybrid keeps its `×` or `x` and its order of parents. Abbreviations are written out,
  the sign between its parents gets a space on each side, and a natural hybrid is written `×boumaniae`.
- Brackets may be round, square or curly, and a selfing's clone may be in single or double quotes.
- A selfing whose name begins with another known genus follows that name, out of its genus folder if
  the name changes. A selfing of a cross, such as `teres x dearei x self`, is reported.
- A plant whose name can't be read is reported where it stands, even if an earlier run had moved it.
  But if it's only a list's mention of a genus that makes the name unreadable, the plant is kept where
  it was first filed, and is counted and given a history like any other.
- A folder that's renamed or copied by hand within its species keeps its history and answers.
- A plant that's moved by hand to another species starts from there, with its old history kept above.
  It counts as first filed there, and ignores changes as old as those it had already passed. But if a
  question was open, it ignores only those before that question's day, so that it can be asked again.
- The history shows the chain as it now stands, so a withdrawn change or a corrected answer leaves it.
  What the owner writes below its dividing line is kept.
- Links, hidden folders and loose files stay where they are, and so does a folder that holds any.
- A bad list, a damaged record, a missing `loaded-name-changes.txt` or a file where a genus or species
  has to go refuses the run before anything moves.
- A plant can't move between disks. A run stops at the first move that fails.
