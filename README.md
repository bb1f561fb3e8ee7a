# precedent

A Stet package for reviewers who want to treat like cases alike, without writing a formula. Past
decisions are the rules: a case that's at least as strong as an earlier one, on every factor, must
fare at least as well, and one that's equal or weaker on every factor must fare no better. Factors
are never traded against each other. So a precedent doesn't bind a case that's stronger on one
factor and weaker on another, or that can't be compared with it on some factor.

## Using it
In your project, run `stet add PATH/TO/THIS/FOLDER local/precedent`. Then:

```stet
import local/precedent { Case, Casebook, Factor, Refusal }

fn request(cost: Int, evidence: Str) -> Case {
  Case.new().number("cost", cost).level("evidence", evidence)
}

fn main() {
  factors = [
    Factor.lower_is_better("cost"),
    // A letter and a photo each beat hearsay, but neither beats the other.
    Factor.partly_ranked("evidence", [["hearsay", "letter"], ["hearsay", "photo"]]),
  ]

  var book = Casebook.new(factors, ["deny", "half", "full"])  // The worst grade comes first.
  book.record_past("Ann", request(500, "hearsay"), "half")
  book.record_past("Bob", request(900, "photo"), "full")

  case = request(400, "letter")
  Console.print("{book.bounds(case)}")
  for comparison in book.explain(case) { Console.print("{comparison}") }

  book.decide("Cat", case, "deny") catch Refusal(refusal) { Console.print("{refusal}") }
  book.decide("Cat", case, "half")
}
```

It prints:

```text
at least half (by Ann), at most full
stronger than Ann, so at least half: stronger on cost (400 vs 500), stronger on evidence (letter vs hearsay)
not bound by Bob, which got full: stronger on cost (400 vs 900), incomparable on evidence (letter vs photo)
the decision contradicts 'Ann', which it doesn't overrule
```

Each answer is also plain data, as in `bounds.lowest.grade`, `bounds.lowest.binding` and
`bounds.allowed`. A refusal is data too, which [src/errors.stet](src/errors.stet) describes, and a
call that's refused changes nothing. [demo/main.stet](demo/main.stet) goes on to audit a casebook
and overrule a precedent.

A case has to give a value for every factor. These are the kinds of factor:

| Factor | A case gives it | A case is at least as strong if it has |
|-|-|-|
| `higher_is_better`, `lower_is_better` | `.number(name, 5)` | as high a number, or as low. Count fractions in a small unit, such as cents |
| `yes_is_better`, `no_is_better` | `.flag(name, true)` | the same answer, or the favorable one |
| `ranked` | `.level(name, "high")` | the same level, or a later one in the list |
| `partly_ranked` | `.level(name, "photo")` | the same level, or one that the chains lead up to |
| `more_tags_are_better`, `fewer_tags_are_better` | `.tags(name, ["a", "b"])` | all of the other's tags, or none but the other's |

These are a casebook's calls. `record_past` and `remove` never refuse for the sake of consistency,
so give reviewers only `decide` and `enter_sitting`.

| Call | What it does |
|-|-|
| `record_past(id, case, grade)` | Records history as it happened, even if it contradicts itself. |
| `bounds(case)` | Returns the lowest and highest grades allowed, and the precedents that set them. |
| `explain(case)`, `compare(case, id)` | Say how the case differs from every precedent, or from one. |
| `decide(id, case, grade, overruling: ids)` | Adds a decision. It's refused unless `overruling`, which is empty by default, names exactly the precedents that it contradicts. |
| `contradicted_by(case, grade)` | Lists what that decision would have to overrule. |
| `enter_sitting(decisions)` | Adds a whole list of decisions, or none of them. |
| `contradictions()`, `is_consistent()` | Find pairs in which a case that's at least as strong got a lower grade. |
| `propose(protecting: ids, leaning: :lenient)` | Reports on a smallest set of precedents whose going leaves no contradiction. Both arguments are optional. |
| `settle(id, ids)` | Sets those precedents aside in one step, and keeps a record of it. |
| `redundant()`, `remove_redundant(ids)` | Find the precedents that the others imply, and forget some or all of them. |
| `remove(ids)` | Forgets precedents that were recorded by mistake, even if that changes bounds. |
| `precedents()`, `overruled()` | List the precedents in force, and those that were overruled and by what. |
| `Casebook.restore(factors, grades, precedents, overruled)` | Makes a casebook from those two lists. |

## Beyond single decisions
**Entering a sitting.** `enter_sitting` takes a `List<Precedent>`, which can be read from JSON. It
checks for faulty entries, then checks each decision against the bounds as they stand when the
sitting opens, and then checks the decisions against each other. A refusal reports only the first
check that fails. A sitting overrules nothing, and nothing records that its decisions came together.
See [demo/sitting.stet](demo/sitting.stet).

**Settling a contradictory history.** If past cases contradict each other, some new cases are
allowed no grade at all. `propose` says which precedents to set aside, and changes nothing. `settle`
adopts that list, or one of your own, which needn't be a smallest. Both return a report, in which
each entry says whether that grade was `:too_low` or `:too_high`. See
[demo/settling.stet](demo/settling.stet).

**Tidying.** Use `remove_redundant`, which checks its list again and so is safe with one that's out
of date, and keep `remove` for mistakes. Removal is final. It forgets a precedent's facts and grade,
even if it overruled others or what implied it is later overruled, so settle contradictions first. A
removed id is free again, unless `overruled()` mentions it.

**Storing.** The package saves nothing. Store what `precedents()` and `overruled()` return,
together, and pass both to `Casebook.restore` with the same factors and grades. It can't tell if a
factor's direction or the order of the grades has changed, and it takes each `overruled_by` as
given, even if that names an unrelated case. A level or a tag must stay declared while an overruled
case has it. See [demo/storing.stet](demo/storing.stet).

## Costs and limits
These times are for about five factors.

| Call | Cost |
|-|-|
| `bounds`, `decide` | Each takes a millisecond or two with 50,000 precedents. A long record of overrulings doesn't slow `decide` or `record_past`. |
| `contradictions`, `is_consistent`, `redundant`, `remove_redundant` | Each compares every pair, which takes a second or two for 10,000 precedents, and about 25 seconds for 50,000. |
| `enter_sitting` | With 30,000 precedents, a sitting of 40 takes under a tenth of a second, and one of 30,000 about 25 seconds. |
| `propose`, `settle` | With 30,000 precedents and 250,000 contradictory pairs, in any order, each takes up to a few times the 4 to 9 seconds of `contradictions`. |
| `remove` | Each call goes through the whole casebook, so remove many precedents at once. If that leaves many tags unused, it may take as long as recording the cases that stay. |
| `restore` | It takes about as long as recording that many cases. |

- Sittings, lists of contradictions, reports and refusals have no limit on their size. A pair takes
  about 80 bytes, and a citation 40 to 60. One entry of a report may cite thousands of precedents.
- Levels and tags that no case uses make little difference to these times. They take memory for the
  setup, and unused levels may take some for each different level in use, but not for each
  precedent.
- Common tags are slower to compare if they first came into use among many rare ones, even an
  overruled case's. With 60 among 6,000, an audit of 10,000 precedents took about 5 seconds rather
  than 0.5.
- Factors can be kept in a `const`. So can a casebook, unless it has precedents on a partly ranked
  factor.
- `partly_ranked` panics if it's given more than 2^30 levels and steps, and `propose` if there are
  more than about 2^30 precedents and pairs.

## What's proved
These hold for any factors, grades and precedents, even contradictory ones. They're about the data
in each answer or refusal, and not the sentences that those print.

Factors and bounds:
- A setup is refused exactly if it has no grades, repeats a grade, a factor's name or a `ranked`
  level, or has a ranking that's empty or goes in a circle.
- Each factor accepts just the values of its kind, with the levels or tags that it was given, and
  compares them as the table of factors says. A case keeps the values that it was given, and fits
  exactly if it has an accepted value for each factor, and no others.
- A case's lowest grade is the best that went to a precedent that's equal or weaker on every factor,
  and its highest is the worst that went to one that's equal or stronger. A bound that rules out any
  grade cites exactly the precedents that set it, oldest first.
- Improving a case, on one factor or several, never lowers either bound.
- A comparison has the right verdict, and lists just the factors that differ, in their order, each
  with its own verdict and both values. `explain` covers each precedent in force once. Those that
  differ on the fewest factors come first, and among those the oldest.

Decisions and sittings:
- A decision is accepted exactly if its id is free, its case and grade fit, and it overrules just
  the precedents that it contradicts. It contradicts none exactly if it's within the bounds. A
  refusal gives the first of those that fails, and names all the precedents that are left to
  overrule.
- A sitting is accepted exactly if its ids are free and all different, its cases and grades fit,
  each decision is within the bounds, and no two contradict each other. Its order never changes
  that. Its decisions become the newest precedents, in the list's order.
- A refused sitting names its first faulty entry. Otherwise it names all the decisions that are
  outside the bounds, or else all the contradictory pairs, in the list's order. Each such decision
  comes with what it contradicts, oldest first.
- No decision or sitting adds a contradiction, and one that's refused changes nothing.

Contradictory and redundant precedents:
- `contradictions` finds every contradictory pair, once, and no other. If there are none, every case
  is allowed some grade.
- A settlement is accepted exactly if its id is free, it leaves no contradiction, and each precedent
  that it names is in force and contradicts one that stays. Its id is then taken, unless its list
  was empty. A refusal gives a true reason, and changes nothing.
- A proposal is refused, with a true reason, exactly if a protected id isn't in force or two
  protected precedents contradict each other.
- A proposal is a smallest set that has no protected precedent and leaves no contradiction, and
  `settle` accepts it straight away under any free id. Of those sets, `:lenient` takes the one that
  leaves every case's bounds highest, and `:strict` lowest, whatever the precedents' ages. This
  rests on checks that run on every call, since `graph`'s `max_flow` isn't proved.
- A report has just the precedents that are set aside, oldest first, each with its grade, whether
  that was too low or too high, and its case's bounds under the precedents that stay.
- Removing any or all of the precedents marked redundant changes no case's lowest or highest grade,
  though it may change citations and proposals. One that's just like an older one is always marked.
- `remove_redundant` is accepted exactly if each id is marked at that moment. A refusal changes
  nothing. It names an id that isn't in force, or else all that aren't marked, oldest first.

The record:
- Decisions, settlements and removals take out of force just the precedents that they name, and
  leave the others as they were. Those that are overruled go to the end of `overruled`, in the order
  first named, and never leave it.
- An id is taken exactly if its precedent is in force, or `overruled` mentions it on either side. No
  new case gets such an id.
- `precedents` and `overruled` give back each precedent that hasn't been removed, as it was
  recorded. `precedents`, `contradicted_by`, `contradictions` and `redundant` list the oldest first.
- `restore` succeeds exactly if the setup is good, every case and grade in both lists fits it, and
  no precedent's id comes twice. Both lists then come back as they were given. It only blames the
  setup, or an entry, if that's at fault.
- With the same factors and grades, restoring a casebook always succeeds, and the restored one
  answers and refuses every later call as the original would have. Recording `precedents()` in a new
  casebook also restores every bound, though not the record of overrulings.

No index or sum in the package can go out of range. But the proofs are about calls that return, and
`partly_ranked`, `propose` and removals check a few facts as they run, and panic if one is false.
The proofs rely on the claims of Stet's standard library, `bitset` and `graph`. One of those is only
assumed: that a sort asks for the keys of just its own items. They leave out the layout of hash
tables, which no code can see.

## What's only tested
- The wording of bounds, explanations, reports and failures is only tested. So is what a refusal
  says is wrong with a setup, a case or a grade, and which reason `record_past`, `compare` and
  `remove` give for a bad id.
- Cases, precedents, reports and other answers come back from JSON unchanged.
- Each precedent that isn't marked redundant is needed for some bound, once the marked ones are
  gone.
- The facts that the package checks as it runs are always true, so those checks never panic.
- Unused levels and tags, steps that chains repeat, a long record of overrulings and the order of
  the history cost little. Restoring keeps up with recording, and proposing and settling with
  `contradictions`. Nothing is proved about time or memory.

The tests also compare the package with a plain model of the spec, on generated histories.

## Where things are
- precedent.stet has the public types and `Casebook`. The calls are beside it, in a file for each
  job, such as deciding.stet and queries.stet. src/ has the private modules, with their own tests.
- definitions.stet has the terms that the claims use. laws.stet and the other `_laws` files have the
  rules that compare several calls.
- **A new call needs a law in vocabulary_laws.stet,** that the vocabulary can't change its answer.
  The vocabulary is a casebook's own numbering of the tags in use, and a restored one's may differ.
- tests/ has the examples and generated tests of the public calls, which `stet test` runs.
- test/ has programs that check time and memory, and a script that runs the example above.
  `stet test --scripts` runs them too.
- slow/ runs two of those programs at full size. That takes minutes, so run its scripts by hand.
- SPEC.md is the owner's brief, and NOTES.md has the rules that must always hold and some finer
  ones. A change has to pass `.ci/run`.
