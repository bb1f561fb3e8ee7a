# Notes

## Open questions
None.

## Rules that must always hold
1. A factor accepts just the values that its user declared, and orders them just as declared.
2. A case that's at least as strong as a precedent on every factor is never allowed a lower grade,
   and one that's equal or weaker on every factor is never allowed a higher one. No other grade is
   ruled out, and the precedents that set each bound are cited.
3. Improving a case on one factor never lowers either bound.
4. No decision adds a contradiction. One outside the bounds is refused, unless the precedents that it
   contradicts are overruled with it. A sitting overrules nothing, and is also refused if two of its
   own decisions contradict each other.
5. A sitting is entered whole or not at all, and reordering its list never changes which.
6. A refusal changes nothing.
7. A precedent is only overruled by a decision or a settlement that names it.
8. No new case or settlement ever gets an id that the record of overrulings mentions.
9. Every contradiction between precedents is found, and nothing else is called one.
10. Removing any or all of the precedents marked redundant changes no case's lowest or highest grade.
    Nor does `remove_redundant`, whatever its list.
11. A settlement leaves no contradiction, and each precedent that it sets aside contradicts one that
    stays.
12. A proposal has no protected precedent, no smaller set would do, and settling with it straight
    away, under a free id, is always accepted.
13. Of the smallest sets, a lenient proposal leaves every case's bounds at least as high as any other
    would, and a strict one at least as low. The precedents' ages make no difference to the set.
14. With the same factors and grades, a restored casebook answers and refuses every later call just
    as the original would have, and recording `precedents()` in a new one restores every bound.
15. Proposing or settling takes at most a few times as long as listing the contradictions, with
    30,000 precedents and 250,000 contradictory pairs. The order of the history never makes either
    cost many times more.
16. Levels and tags that no case uses add little to the time and memory that each precedent costs.
    Such tags, even if removed cases had them, make no call that compares cases take more than about
    twice as long.

## Other rules
- Ids, factors, levels, tags and grades are compared exactly as they're spelled.
- An id that's named twice in a list of ids counts once.
- "Unknown" can be a level of a partly ranked factor, since a case can't leave a factor out.
- A bound that rules out no grade cites nothing, even if a comparable precedent got that grade.
- A case that lies between contradictory precedents has its lowest bound above its highest, and
  deciding it means overruling one side or both.
- Explanations and bounds print names without quotes, so the tag "a, b" looks like two tags. Their
  data tells them apart.
- Overruling a decision, setting it aside or removing it doesn't revive what it overruled.
- A decision that overruled others may be marked redundant, and may be removed.
- Precedents that are just alike each count toward a proposal's size.
- A settlement isn't a precedent, so it can't be removed, overruled or protected.
- A settlement's id is checked even if its list is empty. It's refused in the same words as a new
  case's, "there is already a case 'Audit'", whether a case or a settlement took it.
- A sitting's faulty entry is refused in the same words as elsewhere: a taken id as by `decide`, and
  a repeated id or a misfit as by `restore`, which calls the entry a "precedent".
- A sitting's contradictory pairs are in the list's order, by the stronger and then by the weaker.
- If `restore`, a proposal or a settlement could be refused for several reasons, it gives one of
  them, and doesn't promise which.
