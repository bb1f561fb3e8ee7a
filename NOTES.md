# Notes

## Open questions
- **May a case leave a factor out?** The spec doesn't say. Today it's refused, since a guess could
  bind a reviewer to the wrong precedent. "Unknown" can be a level of a partly ranked factor.
- **Can grades be only partly ordered too?** The spec says that only of factors, and speaks of "the
  lowest and highest grades". Today the grades are one list, from worst to best.
- **May past cases contradict each other?** The spec refuses such decisions, but also asks to find
  contradictory precedents. Today history is recorded as it happened, and only new decisions are
  refused.
- **Should a precedent that was removed as redundant come back when what implied it is overruled?**
  Say needs of 1 and 9 both got "full", so the second is redundant. Denying a need of 5 overrules the
  first. A need of 9 is then still owed "full" if the second was kept, but may be denied if it was
  removed. Today removal is final. It could set the precedent aside instead.
- **Should a rebuilt casebook know what was overruled?** Today `overruled()` can't be loaded back. So
  after a restart those ids are free, and importing the old history again puts an overruled
  precedent back in force, which the first casebook would refuse. A call could restore that list.
- **Should `contradictions` take a limit?** Today it returns every pair. 10,000 similar cases with
  arbitrary grades have 25 million, which take 2 GB.

## Rules that must always hold
1. A case that's at least as strong as a precedent on every factor is never allowed a lower grade,
   and one that's no stronger on any factor is never allowed a higher one.
2. No grade is ruled out without a precedent, and the precedents that set each bound are cited.
3. Improving a case on one factor never lowers either bound.
4. A decision outside the bounds is refused, unless the precedents that it contradicts are overruled
   with it. So no decision adds a contradiction.
5. A refusal changes nothing, and a precedent is only overruled by a decision that names it.
6. Every contradiction between precedents is found, and nothing else is called one.
7. Removing the precedents marked redundant, all together, changes no case's bounds.
8. A factor accepts just the values that its user declared, and orders them just as declared.
9. Recording `precedents()` in a new casebook with the same factors and grades restores every bound.
10. No new case ever gets an id that the record of overrulings mentions.

## Other rules
- A case that lies between contradictory precedents has its lowest bound above its highest. No grade
  is allowed, and deciding it means overruling one side or both.
- A bound that rules out no grade cites nothing, even if a comparable precedent got that grade.
- Overruling or removing a decision doesn't revive the precedents that it overruled.
- A decision that overruled others may be marked redundant, and may be removed, but its id stays
  taken. Any other removed precedent's id is free again.
- Of precedents with equal facts and the same grade, the later ones are marked redundant.
- Ids, factors, levels, tags and grades are compared exactly as they're spelled. A factor, level, tag
  or grade that wasn't declared is refused, and so is a ranking that goes in a circle.
- Explanations and bounds print names without quotes, so the tag "a, b" looks like two tags. Their
  data tells them apart.
- Precedents are listed oldest first, but `explain` puts first those that differ on fewest factors,
  and among those the oldest.
- `overruled` lists precedents in the order that they were overruled, and those of one decision in
  the order that it named them.
