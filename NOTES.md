# Notes

## Open questions

- SPEC.md gives no layout and no file formats. This program takes a plant to be a folder at
  `Genus/species/plant`, and README.md gives the formats of the lists and the labels.

## Rules that must always hold

1. Two plants' folders are never blended, even when their species merge.
2. None of my photographs or notes is lost or changed, even if the power fails during a run.
3. A plant in a split species moves only on evidence from its own label file, or on my answer.
4. Loading revisions together or one at a time, in any order, gives the same tree.
5. Each plant, and each parent of a hybrid, ends up at the end of its chain of names, or I'm asked.
6. Every plant carries a history of the names that brought it to where it is.
