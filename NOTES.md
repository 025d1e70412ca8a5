# Notes

## Open questions about the spec
- **Where do the six generations start?** Here they're counted back from the ram and the ewe, whose
  parents are generation 1. Some breed societies count from the lamb, which sees one generation
  fewer. This reading never gives the lower score of the two, so it's the safer one.
- **May a pair with missing parents be suggested?** Here it may, with a flag, since every pedigree
  runs out somewhere. A missing parent counts as unrelated, so the true figure can be higher. A ewe
  with no recorded sire can even be offered her own father.

## Rules that must always hold
1. No ram is suggested for a ewe if their lamb's score is above my limit.
2. No ram within my limit is left out, unless I asked for only the best few.
3. A score is the exact fraction for the six recorded generations. Nothing is rounded, missed or
   counted twice.
4. Shuffling my records changes nothing in a report.
5. If a parent is missing within those generations, I'm told.
6. Records that make an animal its own ancestor are rejected, however long the loop.
