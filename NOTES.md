# Notes

## Open questions
None.

## Rules that must always hold
1. A case that's at least as strong as a precedent on every factor is never allowed a lower grade,
   and one that's equal or weaker on every factor is never allowed a higher one.
2. No grade is ruled out without a precedent, and the precedents that set each bound are cited.
3. Improving a case on one factor never lowers either bound.
4. A decision outside the bounds is refused, unless the precedents that it contradicts are overruled
   with it. So no decision adds a contradiction, by itself or in a sitting.
5. A refusal changes nothing, and a precedent is only overruled by a decision or a settlement that
   names it.
6. Every contradiction between precedents is found, and nothing else is called one.
7. Removing the precedents marked redundant, all together, changes no case's bounds. Removing
   precedents as redundant never changes a case's lowest or highest grade, whatever the list.
8. A factor accepts just the values that its user declared, and orders them just as declared.
9. Recording `precedents()` in a new casebook with the same factors and grades restores every bound.
10. No new case or settlement ever gets an id that the record of overrulings mentions.
11. A casebook that's restored with the same factors and grades answers and refuses every later call
    just as the original would have.
12. A settlement leaves no contradiction, and sets aside only precedents that it names and that
    contradict one that stays.
13. A proposal has no protected precedent, no smaller set would do, and settling with it straight
    away, under a free id, is always accepted.
14. Of the smallest sets, a lenient proposal leaves every case's bounds at least as high as any other
    would, and a strict one at least as low. The precedents' ages make no difference to the set.
15. A sitting is entered whole or not at all, and overrules nothing. It's refused if two of its own
    decisions contradict each other.
16. Reordering a sitting's list never changes whether it's accepted.
17. The order of the history never makes proposing or settling cost many times more.
18. Levels and tags that no case uses add little to the time and memory that each precedent costs.

## Other rules
- A case gives every factor, and is refused if it leaves one out. "Unknown" can be a level of a
  partly ranked factor.
- The grades are one list, from worst to best.
- Past cases may contradict each other. History is recorded as it happened, and only new decisions
  are refused for a contradiction.
- Removal is final, even if what implied the removed precedent is later overruled.
- `contradictions` returns every pair, with no limit.
- `restore` refuses a bad setup, a case or a grade in either list that doesn't fit the setup, and a
  precedent's id that comes twice, in one list or across both. If several entries are faulty, it
  names any one of them.
- `restore` takes each `overruled_by` as given, even if it's the id of an unrelated precedent.
- Restoring takes about as long as recording that many cases, and a long record of overrulings
  doesn't slow `record_past` or `decide`.
- A case that lies between contradictory precedents has its lowest bound above its highest. No grade
  is allowed, and deciding it means overruling one side or both.
- A bound that rules out no grade cites nothing, even if a comparable precedent got that grade.
- Overruling or removing a decision doesn't revive the precedents that it overruled.
- A decision that overruled others may be marked redundant, and may be removed, but its id stays
  taken. Any other removed precedent's id is free again.
- Of precedents with equal facts and the same grade, the later ones are marked redundant.
- Ids, factors, levels, tags and grades are compared exactly as they're spelled. A factor, level, tag
  or grade that wasn't declared is refused, and so is a ranking that goes in a circle.
- Explanations and bounds print names without quotes, so the tag "a, b" looks like two tags. Their
  data tells them apart.
- Precedents are listed oldest first, but `explain` puts first those that differ on fewest factors,
  and among those the oldest.
- `overruled` lists precedents in the order that they were overruled, and those of one decision or
  settlement in the order that it first named them.
- Precedents that are just alike each count toward a proposal's size.
- An id that's protected twice counts once.
- If a proposal or a settlement could be refused for several reasons, it gives any one of them.
- A settlement's id is checked even if its list is empty. It's refused in the same words as a new
  case's, "there is already a case 'Audit'", whether a case or a settlement took it.
- A settlement isn't a precedent, so it can't be removed, overruled or protected. It revives nothing.
- Proposing or settling takes at most a few times as long as listing the contradictions, with 30,000
  precedents and 250,000 contradictory pairs.
- A sitting is checked for faulty entries, then against the bounds at its opening, and then for
  decisions that contradict each other. A refusal only reports the first of those checks that fails.
- A sitting's faulty entry is refused in the same words as elsewhere: a taken id as by `decide`, and
  a repeated id or a misfit as by `restore`, which calls the entry a "precedent".
- A sitting's contradictory pairs are in the list's order, by the stronger and then by the weaker.
- A sitting may be of any length, and its refusal names every decision or pair, with no limit.
- Tags that no case uses, even if removed cases did, make no call that compares cases take more than
  about twice as long.
- Factors can be kept in a `const`. So can a casebook, unless it has precedents on a partly ranked
  factor.
