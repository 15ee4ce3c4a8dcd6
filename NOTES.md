# Notes

## Rules that must always hold

1. Two plants' folders are never blended, even when their species merge.
2. None of my photographs or notes is lost or changed, even if the power fails during a run.
3. A plant in a split species moves only on evidence from its own label file, or on my answer. It
   stays past a split only on my answer, or on evidence that its own label hasn't since contradicted.
4. Loading lists together or one at a time, in any order, gives the same tree, wherever the formulas
   and abbreviations come, and even if I edited labels beforehand.
5. Each plant, and each parent of a cross that can be read, ends up at the end of its chain of names,
   or I'm asked. Only a genus that its parents decide outranks that. A cross that can't be read is
   reported.
6. Every plant carries a history of the names that brought it to where it is.
7. Respelling a cross changes only the names that the lists changed, the genus that its parents make,
   which genera are written out, and the spacing.
8. When its parents decide, a plant is under exactly the genus that they make. If I haven't named that
   genus, I'm told, and it's never guessed.
9. A split with no `not` in its clues is settled only by values that match whole.
10. My answer to a split overrules the label, whatever I load afterwards.
11. A plant never gets another's answers or history.

## Other rules

- A new plant's name is taken to be an old one, since nurseries use old names, so it follows every
  loaded change. If its name was sunk and later restored by a split, it goes to the name that was split
  and is asked about, unless its label has `ignore changes before`.
- Unless its parents decide its genus, a cross between genera follows the parent whose genus it was
  filed under, the seed parent if both, and a genus such as Aranda changes only when a list renames it.
- The genus that a parent "had" is the one that it's read with in the name that I first filed. A change
  to one clone of a grex names the grex, for the plants of that clone.
- A rename of the folder's genus that the parents outrank is still in the history.
- If plants want the same folder, the one that has had the species' name longest gets it, and a rename
  that its parents outrank doesn't count. The others become `plant (was Genus species)`, with a number
  if need be, until the plain name is free again.
- A plant waits at an unsettled split, even if later changes would reunite its branches. A hybrid's
  other parent is respelled meanwhile.
- Loading an older split late takes a plant back to the name that was split, if nothing settles it.
- A split is known by its date and the name that's split. So one that's withdrawn and loaded again with
  other names or clues is the same split, and one with another date isn't.
- A question that's asked again, because the answer no longer tells which name, is worded as if the label
  were silent.
- If a label that settled a split comes to point another way the plant follows it, and if it points two
  ways the question is reopened. Either ends the facts that were remembered, wherever the plant is, so long
  as the split is loaded. So does correcting the line that last settled it.
- Remembered facts outlast a corrected label line, answer or cutoff that takes a plant back before their
  split, just as they outlast a load or a withdrawal.
- Facts that are all still on the label are remembered only while they settle their split. So a line that's
  removed after the plant was taken back no longer counts.
- A plant whose name can't be read keeps its record as it is, whatever its label comes to say.
- A `name` line with a variety, remembered or not, counts only if the plant arrives with that variety.
- What's remembered of a `not` clue is the clue, and not the line that fitted it. So that line may be
  removed, or changed to any other that fits. A `name` line may be rewritten freely, even after
  `name: not`, unless it becomes vague.
- A remembered clue keeps a plant only under the name that has that clue. It isn't tried against another
  name's `not`.
- Chains go on within a day, and a plant meets each change at most once. Renames that go round in a
  circle within a day are refused, unless a narrower rename that's loaded with or before them breaks it.
  Given `Aus -> Bus` and `Bus a -> Aus b` on one day, Aus a ends at Aus b, and Bus a at Bus b.
- One change that's worded two ways, in its case, its quotes or the order of its clues, is refused as a
  contradiction, and has to be withdrawn as it was worded. `Aus a -> Aus a var. a` is refused as a
  circle, and so is a rename that changes only case or quotes.
- A formula or an abbreviation that's worded two ways in its case is refused too. A formula's order and
  signs don't matter, and it's saved and shown with its genera sorted.
- An abbreviation with no name after it isn't a parent, even if it's declared.
- If `loaded-name-changes.txt` already has a change under both kinds of quote, or a rename from one to
  the other, the spare line is kept with no effect. If the two give different fates, every run is
  refused but one that withdraws either.
- A change of genus keeps epithets as they're spelled. One whose ending changes needs its own line.
- A grex's change reaches a clone in quotes, a remark in brackets or a `var.` or `f.` that follows it.
  Any other capitalized word, as in `Miss Joaquim Agnes` or `Miss Joaquim AM`, makes another grex.
- An award after a species' clone, as in `teres 'A' AM`, counts as an author in a list, but not in a
  folder's name.
- Names match without regard to case, but a genus has to begin with a capital. In a respelled name, a
  repeat of the folder's genus is spelled as the folder is.
- Some misread names aren't reported, and miss their changes: another genus's species in a genus folder,
  both parents of `Sanderiana alba x teres`, and the second of `teres ✕ dearei`. `teres 'A x B'` is
  respelled as a hybrid.
- A respelled hybrid keeps its `×` or `x` and its order of parents. Abbreviations are written out,
  the sign between its parents gets a space on each side, and a natural hybrid is written `×boumaniae`.
- In a `name` line or a `name` clue, every sign is read, saved and shown as a `×` joined to the next word.
- Brackets may be round, square or curly, and a selfing's clone may be in single or double quotes.
- A selfing's name isn't a parent, so `Vanda/Phal. equestris x self` is reported even when `Phal.` is
  declared.
- A selfing whose name begins with another known genus follows that name, out of its genus folder if
  the name changes. A selfing of a cross, such as `teres x dearei x self`, is reported.
- A plant whose name can't be read is reported where it stands, even if an earlier run had moved it by
  an abbreviation that's since been withdrawn, or for any other reason. But if it's only a list's mention
  of a genus, or a declared abbreviation, that makes the name unreadable, the plant is kept where it was
  first filed, and is counted and given a history like any other.
- A folder that's renamed or copied by hand within its species keeps its history and answers.
- A plant that's moved by hand to another species starts from there, with its old history kept above.
  It counts as first filed there, and ignores changes as old as those it had already passed. But if a
  question was open, it ignores only those before that question's day, so that it can be asked again.
- The history shows the chain as it now stands, so a withdrawn change or a corrected answer leaves it.
  What the owner writes below its dividing line is kept.
- Links, hidden folders and loose files stay where they are, and so does a folder that holds any.
- A bad list, a damaged record, a missing `loaded-name-changes.txt` or a file where a genus or species
  has to go refuses the run before anything moves.
- If `loaded-name-changes.txt` is cut short or put back from an old backup, and can still be read, the
  plants follow what's left. Loading the lists again restores them, once any cut line is withdrawn.
- Every command, even a dry run, stops before its moves if a plant's folder has been moved, renamed or
  replaced since the run began. A changed `.refile.json` counts as a replacement.
- A plant can't move between disks. A run stops at the first move that fails.
