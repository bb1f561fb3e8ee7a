# Reviews

## 2027-01-08, at 17bb87b
I found no wrong answer, panic or lost data, and one bug in memory and time.

### What I tried
- 160,000 calls on 4,000 generated casebooks, against a brute-force model of my own. They covered
  recording, deciding, sittings, removing, bounds, contradictions, redundancy, both leanings,
  protection, settling and restoring through JSON, with every kind of factor, no factors, one grade,
  many ties and the extremes of Int. Every answer and every refusal's sentence agreed.
- Sittings from odd JSON: repeated keys, fractions, numbers out of range, nulls, text cut short, and
  ids that are empty or hold quotes and line breaks. Empty and circular rankings.
- A dozen histories of 30,000 precedents, two million contradictory pairs, a decision that overrules
  500,000 precedents, and a partial ranking of 20,000 levels.

### Bug: `propose` and `settle` can cost far more than is promised, depending on the history's order
The factors are `need` and `merit`, both `higher_is_better`, and the grades are deny, half and full.
Record these 30,000 past cases, which have 249,700 contradictory pairs, and call `propose()`:
1. (-30000, -30000) with half, 10,000 times.
2. For each i in 0..10000, (i, -i) with full, and then (i + 24, -i) with half.

The report has 10,000 entries and 249,700 citations. For the time, also give every case the same 60
tags, "t100", "t200" and so on to "t6000", of a third factor, `more_tags_are_better` with "t0" to
"t19999".

| | What's right | What it did | With group 1 recorded last |
|-|-|-|-|
| Peak memory, without tags | About 30 MB beyond the casebook, by README.md's 40 bytes a citation and 80 a pair | **2,529 MB** | 48 MB |
| Time, with tags | At most a few times the 8 s of `contradictions`, by NOTES.md, or about twice, by README.md | **104 s** to propose, and **97 s** to settle with that list | 13 s and 8 s |

That input is built to show it. The memory also grows, though less, on an ordinary history: 30,000
cases graded by a noisy formula took 324 MB in random order, and 627 MB when sorted by grade, for
reports of the same size. Their time was within the promise.

### For the owner to decide
Each of these may be deliberate, and could hurt a user. The grades are as above, and unless it says
otherwise, the one factor is `need`.
- **Reports and refusals have no limit on size.** On a history like the one above (15,000 in group 1,
  7,500 values of i, and i + 32), a strict proposal really has 113 million citations, and the run took
  5.5 GB. Refusing a sitting of 3,000 against 30,000 precedents took 1.3 GB with its 193 MB sentence.
  Even a sitting of 40 gave a sentence of 1.9 MB.
- **Removing redundant precedents can reverse a proposal.** With Ann (1, full) and Bob, Cat and Dee
  (3, deny), Ann is proposed. After `remove(redundant())`, Bob is. README.md advises settling first,
  but gave only another reason for it.
- **`remove` accepts a list that's out of date.** With Ann (1, full) and Bob (9, full), Bob is marked.
  Decide Cat (5, deny), overruling Ann, and then remove that list. A need of 9 goes from "at least
  full" to "at least deny", with no warning.
- **`restore` can't tell that the setup has changed.** Restore Ann (2, deny), Bob (5, half) and Cat
  (8, full) with `lower_is_better("need")`. It succeeds, and a need of 1 goes from deny to full.
- **A mistaken overruling can't be undone.** From those three, deny a need of 90, overruling Bob and
  Cat, and then remove that decision. Both stay overruled, and their ids can't be recorded again.
- **A stray space makes a new id.** With Bob in force, a sitting of "Bob " is accepted, and so is one
  with an empty id.
- **A sitting may go back to the panel twice.** From those three, Dee (3, half), Eve (4, deny) and Fay
  (9, half) is refused for Fay alone, though Dee and Eve contradict each other too. Refusing such a
  pair, which is NOTES.md's open question, looks right to me.

NOTES.md's rule 1 says that a case "that's no stronger on any factor" is never allowed a higher grade.
Read plainly, that takes in levels that can't be compared. But after a photo is denied, a letter is
rightly allowed full. The rule should say "equal or weaker on every factor".

## 2027-01-08, at 13e6ab9
A second review of the same code, of what the first left out. I found no wrong answer, panic or lost
data, and one more bug in time. The first review's bug is still open.

### What I tried
- 3,000 generated setups, against a model of my own, with up to 700 levels or tags, tangled and
  circular chains, repeated tags and odd Unicode names, all stored as JSON and read back. Every bound,
  all 298,000 sentences of `explain` and `compare`, each reason for a misfit and each named circle
  agreed. Removing the redundant precedents changed no bound that I tried, and left none to spare.
- `stet release` of the package, and of a separate program that adds it and runs README.md's example
  of storing.
- Rankings of 350,000 codes, of a 200 by 200 grid, of a million pairs, and a circle of 20,000 levels.
  Storing and restoring a million cases. Proposing on 100,000 precedents whose contradictions form
  one long zigzag, and protecting 15,000 of 60,000.
- Declaring more levels or tags than the cases use, and comparing the times.

### Bug: tags that no case uses can make audits and bounds 8 to 20 times slower
The factors are `more_tags_are_better("papers", …)` and then `higher_is_better("need")`, and there are
five grades. Record 50,000 past cases. Case i has a need of i % 100, the grade whose rank is need / 20,
and the same 30 tags, "t100", "t200" and so on to "t3000". Change only the tags that are declared:

| Declared | `is_consistent` | `bounds` |
|-|-|-|
| Just those 30 | 26 s | 1.7 ms |
| "t1" to "t3000", with those 30 first | 26 s | 1.6 ms |
| "t1" to "t3000", in order | **194 s** | **12 ms** |

All three should take about the same time. README.md promises about 25 seconds and a millisecond or
two, and that "levels and tags that no case uses make little difference to those times".

The cases needn't have the same tags, as long as they share most of them, as with a checklist. With
10,000 cases, and 100 tags declared for each one that's used:

| Each case has | `is_consistent`, just the used tags declared | All declared, in order |
|-|-|-|
| Each of 10 tags, with a chance of 80% | 0.8 s | **3.1 s** |
| Each of 30 tags, with a chance of 95% | 0.8 s | **5.6 s** |
| The same 60 tags | 0.8 s | **17 s** |

In runs like these, `contradictions` and `redundant` slowed too. Cases that share few tags, and unused
levels, took less than twice as long.

### For the owner to decide
Each of these may be deliberate, and could hurt a user. The grades are deny, half and full.
- **An overruled case stops a tag from being retired.** Record Ann with the tag "fax", and overrule
  her. `restore` without that tag is refused for Ann, though she binds nothing. The caller has to keep
  the tag, or alter the record of overrulings.
- **Tidying lets a decided request be decided again.** From Ann (need 2, deny), Bob (5, half) and Cat
  (8, full), enter Eve (9, full). After `remove(redundant())`, a sitting of Eve (1, deny) is accepted,
  and nothing shows that she was granted before.
- **Tidying can erase the decision that overruled a precedent.** With Ann (1, full) and Bob (6, deny),
  decide Cat (5, deny), overruling Ann. Cat is marked redundant at once. After it's removed, the record
  says that Cat overruled Ann, but Cat's facts and grade are in neither list.
- **Removing precedents one at a time is slow.** Removing 49,528 redundant ones of 50,000 took 38 s
  with a call for each, and 21 ms in one call. README.md doesn't say so.
- **Unused levels cost memory.** 50,000 cases, at any depth of a hierarchy in which the general is
  better, took 31 MB with the 100 codes in use declared, and 209 MB with all 70,000.
