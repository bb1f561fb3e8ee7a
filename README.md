# precedent

A Stet package for reviewers who want to treat like cases alike, without writing a formula. Past
decisions are the rules: a case that's at least as strong as an earlier one, on every factor, must
fare at least as well, and one that's equal or weaker on every factor must fare no better. Factors
are never traded against each other. So a precedent doesn't bind a case that's stronger on one factor
and weaker on another, or that can't be compared with it on some factor.

## Using it
In your project, run `stet add PATH/TO/THIS/FOLDER local/precedent`. Then:

```stet
import local/precedent { Case, Casebook, Factor, Refusal }

fn request(cost: Int, evidence: Str) -> Case {
  Case.new().number("cost", cost).level("evidence", evidence)
}

fn main() {
  factors = [
    Factor.lower_is_better("cost"),
    // A letter and a photo each beat hearsay, but neither beats the other.
    Factor.partly_ranked("evidence", [["hearsay", "letter"], ["hearsay", "photo"]]),
  ]

  var book = Casebook.new(factors, ["deny", "half", "full"])  // The worst grade comes first.
  book.record_past("Ann", request(500, "hearsay"), "half")
  book.record_past("Bob", request(900, "photo"), "full")

  case = request(400, "letter")
  Console.print("{book.bounds(case)}")
  for comparison in book.explain(case) { Console.print("{comparison}") }

  book.decide("Cat", case, "deny") catch Refusal(refusal) { Console.print("{refusal}") }
  book.decide("Cat", case, "half")
}
```

It prints:

```text
at least half (by Ann), at most full
stronger than Ann, so at least half: stronger on cost (400 vs 500), stronger on evidence (letter vs hearsay)
not bound by Bob, which got full: stronger on cost (400 vs 900), incomparable on evidence (letter vs photo)
the decision contradicts 'Ann', which it doesn't overrule
```

Each answer is also plain data, as in `bounds.lowest.grade`, `bounds.lowest.binding` and
`bounds.allowed`. [demo/main.stet](demo/main.stet) goes on to audit a casebook and overrule a
precedent.

| Factor | A case gives it | A case is at least as strong if it has |
|-|-|-|
| `higher_is_better`, `lower_is_better` | `.number(name, 5)` | as high a number, or as low. Count fractions in a small unit, such as cents |
| `yes_is_better`, `no_is_better` | `.flag(name, true)` | the same answer, or the favorable one |
| `ranked` | `.level(name, "high")` | the same level, or a later one in the list |
| `partly_ranked` | `.level(name, "photo")` | the same level, or one that the chains lead up to |
| `more_tags_are_better`, `fewer_tags_are_better` | `.tags(name, ["a", "b"])` | all of the other's tags, or none but the other's |

| Casebook's call | What it does |
|-|-|
| `record_past(id, case, grade)` | Records history as it happened, even if it contradicts itself. |
| `bounds(case)` | Returns the lowest and highest grades allowed, and the precedents that set them. |
| `explain(case)`, `compare(case, id)` | Say how the case differs from every precedent, or from one. |
| `decide(id, case, grade, overruling: ids)` | Adds a decision. It's refused unless `overruling`, which is empty by default, names exactly the precedents that it contradicts. |
| `enter_sitting(decisions)` | Adds a whole list of decisions, or none of them. It overrules nothing. |
| `contradicted_by(case, grade)` | Lists what that decision would have to overrule. |
| `contradictions()`, `is_consistent()` | Find pairs in which a case that's at least as strong got a lower grade. |
| `propose(protecting: ids, leaning: :lenient)` | Reports on a smallest set of precedents whose going leaves no contradiction. Both arguments are optional. |
| `settle(id, ids)` | Sets those precedents aside in one step, and keeps a record of it. |
| `redundant()`, `remove_redundant(ids)` | Find the precedents that the others imply, and forget some or all of them. No case's lowest or highest grade changes. |
| `remove(ids)` | Forgets precedents that were recorded by mistake, even if that changes bounds. |
| `precedents()`, `overruled()` | List the precedents in force, and those that were overruled and by what. |
| `Casebook.restore(factors, grades, precedents, overruled)` | Makes a casebook from those two lists. |

To tidy a casebook, use `remove_redundant`, and keep `remove` for mistakes. `remove_redundant` checks
that each precedent is marked redundant at that moment, so it's safe with a list that's out of date.
An id that's named twice counts once. One that isn't in force is refused first, with `InvalidId`'s
`:not_in_force(id)`. Otherwise `RemovalRefusal`'s `:not_redundant(ids)` names all that aren't marked,
oldest first. A refusal changes nothing. The call takes about as long as `redundant`.

A precedent is only redundant while those that imply it stand. If you remove it and they're later
overruled, it's no longer there to bind, so settle contradictions before you remove any.
`record_past` and `remove` never refuse for the sake of consistency, so give reviewers only `decide`
and `enter_sitting`.

An id that `overruled()` mentions, on either side, stays taken for good, even if the decision that
did the overruling is removed. Any other removed id is free again. Removal forgets a decision's facts
and grade, even if it overruled others, so the record then has only its id. Each removal goes through
the whole casebook, so remove many precedents in one call.

`contradictions`, `is_consistent` and `redundant` compare every pair of precedents, which with five
factors takes a second or two for 10,000, and about 25 seconds for 50,000. `bounds` and `decide` take
a millisecond or two with 50,000. `contradictions` also needs about 80 bytes for each pair that it
finds.

Levels and tags that no case uses make little difference to those times, wherever they're declared.
They take memory for the setup, and unused levels may take some for each different level in use, but
not for each precedent. A casebook keeps its own list of the tags in use. If a removal leaves most of
that list unused, it may make it again, which takes about as long as recording the cases that stay.

`contradictions` and a sitting's refusal name every fault, and a sitting may be of any length.
Factors can be kept in a `const`. So can a casebook, unless it has precedents on a partly ranked
factor.

## Entering a whole sitting
`enter_sitting` takes a `List<Precedent>`, which can be read from JSON, and enters it whole or not at
all. Each decision is checked against the bounds as they stand when the sitting opens.
[demo/sitting.stet](demo/sitting.stet) has an example.

An accepted sitting's decisions become the newest precedents, in the list's order, and nothing
records that they came together. The order never changes whether it's accepted. A sitting overrules
nothing, so make a decision that has to overrule by itself, with `decide`.

| Check | Failure | Why |
|-|-|-|
| First | `InvalidId`, `:taken(id)` | That entry's id is taken, by the same rule as a new case's. |
| First | `InvalidEntry`, `:repeated_id(id)` or `:does_not_fit(id, reason)` | That id comes twice, or its case or grade doesn't fit the setup. |
| Second | `SittingRefusal`, `:outside_bounds(decisions)` | These are all that are outside the bounds, in the list's order. Each is an `OutOfBounds`, with its `id` and the precedents that it `contradicts`, oldest first. |
| Third | `SittingRefusal`, `:contradicts_itself(pairs)` | These are all the pairs of its decisions that contradict each other. |

Each decision is compared with every precedent, and with the sitting's other decisions. With 30,000
precedents, a sitting of 40 takes under a tenth of a second, and one of 30,000 about 25 seconds. A
refusal needs about 60 bytes for each citation, and 80 for each pair.

## Settling a contradictory history
If past cases contradict each other, some new cases are allowed no grade at all. `propose` says which
precedents to set aside, and changes nothing. `settle` adopts that list, or one of your own.
[demo/settling.stet](demo/settling.stet) has an example.

Both return a report, which is a `List<SetAside>`, oldest first, and can be stored as JSON. An entry
has the precedent's `id` and `grade`, a `misgrade` that's `:too_low` or `:too_high`, and the `bounds`
of its case under just the precedents that stay. Those that are `:too_low` were shortchanged.

A proposal is a smallest set that has none of the precedents in `protecting`. If several are
smallest, `leaning: :lenient`, the default, takes the one that leaves every case's lowest and highest
grades at least as high as any other would, and `:strict` the one that leaves them at least as low.
The precedents' ages make no difference.

A settlement's list needn't be a smallest one, and an id that's named twice counts once. Its
precedents go to the end of `overruled()`, in the order named, and their ids and the settlement's
stay taken for good. The settlement isn't a precedent, and revives nothing. With nothing to set
aside, it changes nothing and leaves its id free.

| Call | Failure | Why |
|-|-|-|
| Either | `InvalidId`, `:not_in_force(id)` | A protected or named precedent isn't in force. |
| `propose` | `InvalidProtection`, `:protects_contradiction(pair)` | Two protected precedents contradict each other. |
| `settle` | `InvalidId`, `:taken(id)` | The settlement's id is taken, by the same rule as a new case's. |
| `settle` | `SettlementRefusal`, `:leaves_contradiction(pair)` | Both of the pair would stay. |
| `settle` | `SettlementRefusal`, `:needless_setting_aside(id)` | That precedent contradicts none that stays, so its id may be mistyped. |

With 30,000 precedents and 250,000 contradictory pairs, listing the contradictions takes 4 to 9
seconds, and `propose` or `settle` takes up to about twice as long. A report also needs about 40 bytes
for each citation, and one entry's bounds may cite thousands of precedents. That holds in whatever
order the history was recorded.

## Storing and restoring
The package saves nothing. To keep a casebook, store what `precedents()` and `overruled()` return,
and pass both to `Casebook.restore` next time. Store them together, so that they're from the same
moment.
[demo/storing.stet](demo/storing.stet) has an example.

With the same factors and grades, `restore` always succeeds, even if the precedents contradict each
other, and the casebook answers every call as the original would have. It takes about as long as
recording that many cases.

It refuses a bad setup as `Casebook.new` does. It refuses a faulty entry of either list with an
`InvalidEntry`, which is `:does_not_fit(id, reason)` for a case or a grade that doesn't fit the
setup, and `:repeated_id(id)` for a precedent's id that comes twice, in one list or across both. So a
level or a tag must stay declared while an overruled case has it, though that case binds nothing.

`restore` takes each `overruled_by` as given, since the lists can't show whether it's true. Earlier
versions let a removed decision's id be used again. Their lists still load, and there `overruled_by`
may name an unrelated case.

Passing `precedents()` to `record_past` in a new casebook also restores every bound. But that
casebook has no record of overrulings, and lets the ids in it be used again.

## What's proved
These hold for any factors, grades and precedents, even contradictory ones. They're about the data
in each answer or refusal. The sentences that those print are only tested.

Factors and bounds:
- Each factor accepts just the values of its kind, with the levels or tags that it was given, and
  compares them as the table of factors says. For `partly_ranked`, one level is at least as good as
  another exactly if they're the same, or steps along the chains lead up to it.
- A case has the values that it was given. It fits the setup exactly if it has an accepted value for
  each factor, and no other values.
- A setup is refused exactly if it has no grades, repeats a grade, a factor's name or a `ranked`
  level, or has a ranking that's empty or goes in a circle.
- A case's lowest grade is the best that went to a precedent that's equal or weaker on every factor.
  Its highest is the worst that went to one that's equal or stronger on every factor. A bound that
  rules out any grade cites exactly the precedents that set it, oldest first.
- Improving a case, on one factor or several, never lowers either bound.
- A comparison has the right verdict (stronger, weaker, equal or incomparable). It lists just the
  factors that differ, in their order, each with its own verdict and both values.
- `explain` covers each precedent in force once. Those that differ on the fewest factors come first,
  and among those the oldest.

Decisions and sittings:
- A decision is accepted exactly if its id is free, its case and grade fit, and it overrules just the
  precedents that it contradicts. It contradicts none exactly if it's within the bounds. Those go to
  the end of `overruled`, in the order first named, and the other precedents are left alone.
- A refused decision is given a true reason: a bad id, a case or a grade that doesn't fit, all the
  precedents that are left to overrule, or one that it would overrule and doesn't contradict.
- A sitting is accepted exactly if its ids are free and all different, its cases and grades fit, each
  decision is within the bounds at its opening, and no two contradict each other. Its decisions then
  become the newest precedents, in the list's order, and nothing else changes.
- Reordering a sitting's list never changes whether it's accepted.
- A sitting with a faulty entry is refused for one that is at fault. Otherwise a refusal names just
  the decisions that are outside the bounds, in the list's order, each with just the precedents that
  it contradicts, oldest first. If there are none, it names just the pairs that contradict each other,
  each once and in the list's order.
- No decision or sitting adds a contradiction, and one that's refused changes nothing.

The record, and restoring it:
- An id is taken exactly if its precedent is in force, or `overruled` mentions it on either side. No
  call gives a new case such an id, or changes or drops an entry of `overruled`.
- `precedents` and `overruled` give back each precedent that hasn't been removed, as it was recorded,
  and none is in both.
- `precedents`, `contradicted_by`, `contradictions` and `redundant` list the oldest first.
- Recording `precedents()` in a new casebook with the same factors and grades always succeeds, and
  gives every case the same lowest and highest grades and the same citations.
- `restore` succeeds exactly if the setup is good, every case and grade in both lists fits it, and no
  precedent's id comes twice. Both lists then come back as they were given, in order. It only blames
  the setup, or an entry, if that's at fault.
- Restoring a casebook's two lists, with the same factors and grades, always succeeds. The restored
  casebook answers and refuses every later call as the original would have.

Contradictory and redundant precedents:
- `contradictions` finds every contradictory pair, once, and no other. If there are none, every case
  is allowed some grade.
- A settlement is accepted exactly if its id is free, it leaves no contradiction, and each precedent
  that it names is in force and contradicts one that stays. A refusal gives a true reason, and changes
  nothing.
- An accepted settlement moves just the named precedents to the end of `overruled`, under its id and
  in the order first named. The others keep their grades and order. Its id is then taken, unless its
  list was empty.
- A proposal is refused exactly if a protected id isn't in force, or two protected precedents
  contradict each other, and the reason given is true.
- A proposal is a smallest set that has no protected precedent, and whose going leaves no
  contradiction. `settle` accepts it under any free id. The precedents' ages don't change the set.
  This and the next rule rest on two checks that run on every call, which are described below.
- Of those smallest sets, a lenient proposal leaves every case's lowest and highest grades at least as
  high as any other would, and a strict one at least as low.
- A report has an entry for each precedent that's set aside, oldest first, and no others. Each has the
  grade that it got, says truly whether that was too low or too high, and has the bounds and citations
  that its case has under just the precedents that stay.
- Removing any or all of the precedents marked redundant changes no case's lowest or highest grade.
  It may change the citations, and what `propose` would set aside. A precedent that's just like an
  older one is always marked.
- `remove_redundant` changes no case's lowest or highest grade, whatever list it's given. It's
  accepted exactly if each id is marked redundant, and then takes out just those precedents. A refusal
  changes nothing. It names an id that isn't in force if there is one, and otherwise just those that
  aren't marked, oldest first.

A proposal, or a list of redundant precedents, is only proved right for the casebook as it stood when
you asked. `settle` and `remove_redundant` check their lists again, but `remove` doesn't.

It's also proved that no index or sum in the package can go out of range.

## Where the proofs stop
- They're about calls that return, and say nothing of time or memory. They rely on the claims of
  Stet's standard library, `bitset` and `graph`. One of those is only assumed: that a sort asks for
  the keys of just its own items. What's proved of a restored casebook leaves out the layout of its
  hash tables, which no code can see.
- They end at the values that the package returns. Keeping those intact is up to whatever stores
  them, and so is passing `restore` the same factors and grades. It can't tell if a factor's direction
  or the order of the grades has changed.
- `partly_ranked` checks four things at run time, and panics if one is false: that there are at most
  2^30 levels and steps, that it has numbered each level, that `graph` finds a circle where there is
  one, and that the circle is made of levels.
- A removal checks at run time that each tag in use has a number, and panics if one doesn't.
- `propose` uses `graph`'s `max_flow`, which isn't proved. So it checks on every call that what it
  gets is valid and can't be bettered. It panics if either check fails, or if there are more than
  about 2^30 precedents and pairs. A proposal that it returns is right whatever `max_flow` does.

## What's only tested
- That cases, precedents, reports and other answers come back from JSON unchanged.
- That unused levels and tags, steps that chains repeat, and a long record of overrulings cost
  little time, and that restoring is about as fast as recording.
- That unused levels and tags add little to each precedent's memory.
- That the order of the history makes little difference to the time and memory of proposing and
  settling. [slow/history_order.sh](slow/history_order.sh) measures that at full size.
- That `propose`'s checks always pass, and that proposing and settling keep up with `contradictions`.
  [slow/settling.sh](slow/settling.sh) times them at full size.
- The wording of bounds, explanations, reports and failures.
- That each precedent that isn't marked redundant is needed for some bound once the marked
  ones are gone.
- What a refusal says is wrong with a setup, a case or a grade, such as which factor or circle it
  names.
- Which reason `record_past`, `compare` and `remove` give for a bad id.

The tests also compare the package with a plain model of the spec, on generated histories.
