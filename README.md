# precedent

A Stet package for reviewers who want to treat like cases alike, without writing a formula. Past
decisions are the rules: a case that's at least as strong as an earlier one, on every factor, must
fare at least as well, and one that's no stronger must fare no better. Factors are never traded
against each other, so if a case is stronger on one and weaker on another, that precedent doesn't
bind it.

## Using it
In your project, run `stet add PATH/TO/THIS/FOLDER local/precedent`. Then:

```stet
import local/precedent { Case, Casebook, Factor, Refusal }

fn request(cost: Int, evidence: Str) -> Case {
  Case.new().number("cost", cost).level("evidence", evidence)
}

fn main() {
  factors = [
    Factor.lower_is_better("cost"),
    // A letter and a photo each beat hearsay, but neither beats the other.
    Factor.partly_ranked("evidence", [["hearsay", "letter"], ["hearsay", "photo"]]),
  ]

  var book = Casebook.new(factors, ["deny", "half", "full"])  // The worst grade comes first.
  book.record_past("Ann", request(500, "hearsay"), "half")
  book.record_past("Bob", request(900, "photo"), "full")

  case = request(400, "letter")
  Console.print("{book.bounds(case)}")
  for comparison in book.explain(case) { Console.print("{comparison}") }

  book.decide("Cat", case, "deny") catch Refusal(refusal) { Console.print("{refusal}") }
  book.decide("Cat", case, "half")
}
```

It prints:

```text
at least half (by Ann), at most full
stronger than Ann, so at least half: stronger on cost (400 vs 500), stronger on evidence (letter vs hearsay)
not bound by Bob, which got full: stronger on cost (400 vs 900), incomparable on evidence (letter vs photo)
the decision contradicts 'Ann', which it doesn't overrule
```

Each answer is also plain data, as in `bounds.lowest.grade`, `bounds.lowest.binding` and
`bounds.allowed`. [demo/main.stet](demo/main.stet) goes on to audit a casebook and overrule a
precedent.

| Factor | A case gives it | A case is at least as strong if it has |
|-|-|-|
| `higher_is_better`, `lower_is_better` | `.number(name, 5)` | as high a number, or as low. Count fractions in a small unit, such as cents |
| `yes_is_better`, `no_is_better` | `.flag(name, true)` | the same answer, or the favorable one |
| `ranked` | `.level(name, "high")` | the same level, or a later one in the list |
| `partly_ranked` | `.level(name, "photo")` | the same level, or one that the chains lead up to |
| `more_tags_are_better`, `fewer_tags_are_better` | `.tags(name, ["a", "b"])` | all of the other's tags, or none but the other's |

| Casebook's call | What it does |
|-|-|
| `record_past(id, case, grade)` | Records history as it happened, even if it contradicts itself. |
| `bounds(case)` | Returns the lowest and highest grades allowed, and the precedents that set them. |
| `explain(case)`, `compare(case, id)` | Say how the case differs from every precedent, or from one. |
| `decide(id, case, grade, overruling: ids)` | Adds a decision. It's refused unless `overruling`, which is empty by default, names exactly the precedents that it contradicts. |
| `contradicted_by(case, grade)` | Lists what that decision would have to overrule. |
| `contradictions()`, `is_consistent()` | Find pairs in which a case that's at least as strong got a lower grade. |
| `redundant()`, `remove(ids)` | Find the precedents that the others imply, and forget precedents. |
| `precedents()`, `overruled()` | List the precedents in force, and those that were overruled and by what. |

A precedent is only redundant while those that imply it stand, so settle contradictions before you
remove any. `record_past` and `remove` never refuse for the sake of consistency, so give
reviewers only `decide`.

The package saves nothing. To keep a casebook, store its `precedents()`, and pass them to
`record_past` next time. That restores every bound. Store `overruled()` too if you want the history,
since a rebuilt casebook doesn't have it.

`contradictions`, `is_consistent` and `redundant` compare every pair of precedents, which with five
factors takes under a second for 10,000, and 10 to 15 seconds for 50,000. `bounds` and `decide` take
about a millisecond with 50,000.

## What's proved
For any factors, grades and precedents, even contradictory ones:
- The lowest grade allowed is the best that went to a precedent no stronger than the case, and the
  highest is the worst that went to one at least as strong. A bound that rules out any grade cites
  exactly the precedents that set it.
- Improving a case, on one factor or several, never lowers either bound.
- A well-formed decision is accepted exactly if it overrules the precedents that it contradicts and
  no others, and it contradicts none exactly if it's within the bounds. No decision adds a
  contradiction, the other precedents are left alone, and a refusal changes nothing.
- `contradictions` finds every contradictory pair, and no other. If there are none, every case is
  allowed some grade.
- Removing any or all of the precedents marked redundant changes no case's lowest or highest grade.
  The citations may change.
- An explanation's verdict (stronger, weaker, equal or incomparable) is right.
- In all of these, numbers, flags, ranked levels and tags are compared as the table above says.
- No index or sum in the package can go out of range.

## What's only tested
- That a `partly_ranked` factor's order is the one that its chains describe. It's tried on every way
  to link four levels. The proofs hold for whatever order is built.
- That `explain` covers every precedent and lists the right factors, the order of each list, and the
  wording of messages.
- That each precedent that isn't marked redundant is needed for some bound once the marked
  ones are gone.
- Which lists of factors and grades are accepted, and which reason a rejected call gives.

The tests also compare the package with a plain model of the spec, on generated histories.
