# popular

Matches applicants to items, such as desks or project topics, from the applicants' rankings alone. It finds a *popular* assignment: no other would win a head-to-head vote in which each applicant votes for the one that gives them the better item. If there's no such assignment, it names the crowded group that prevents one, and gives a labeled fallback.

## Using it
Add it to your program with `stet add PATH/TO/THIS/FOLDER local/popular`.

```stet
import local/popular

fn main() {
  // One ranking for each applicant: the items that they would accept, best first.
  rankings: List<List<Text>> = [["window", "corner"], ["window"], ["door", "window"]]
  desks = match popular.assign(rankings) {
    :popular(assignment) => assignment
    :fallback(fallback) => {
      Console.print("A fallback, as {fallback.crowd.applicants} crowd {fallback.crowd.items}")
      fallback.assignment
    }
  }

  for applicant, desk in desks { Console.print("{applicant}: {desk else "no desk"}") }
}
```
That prints `0: corner`, `1: window` and `2: door`. demo/main.stet shows a fallback too.

An applicant is a position in the list of rankings. An item is anything that can be a Map's key and holds no borrow, such as a Text, an Int or a record of your own. An assignment has each applicant's item, or none, which they like less than any item that they ranked. A ranking may be short or empty.

| `assign` gives | When | What it holds |
|-|-|-|
| `:popular(assignment)` | Some assignment is popular | One that places as many applicants as any popular one does |
| `:fallback(fallback)` | None is | `assignment` has the most first choices, then the most seconds, and so on. `crowd` says why nothing is popular |
| The failure `RepeatedItem` | A ranking lists an item twice | The `applicant`, and the `place` of the repeat, both from 0 |

An applicant's *backup* is their best item that's nobody's first choice. A popular assignment has to give everyone who has a backup either that or their first choice. A crowd lists `applicants` whose first choices and backups, its `items`, are one too few to go round.

## What's proved
These are proved of `assign` for rankings of any size, whose items are Ints or Texts:
- It always ends, and never panics, short of running out of memory.
- Rankings are refused exactly when one repeats an item, and the earliest repeat is the one reported.
- Nobody receives an unranked item, and no item is given twice.
- An assignment that's labeled popular loses no vote to any other, and places as many applicants as any popular one.
- A fallback is only given when every assignment would lose some vote. It has as many first choices as any assignment could, then as many seconds, and so on.
- A fallback's crowd has one more applicant than items, and those items include all their first choices and backups. No smaller part of it is a crowd, and no other crowd is complete sooner as the applicants are taken in order.
- A crowd's applicants are in rising order, and its items have the first choices before the backups.

rules.stet defines the terms in these claims. The proofs follow the searches themselves, and their lemmas are in theorems.stet and search/proofs/.

**Other kinds of item** go through the same searches, which only see numbers. Refusing repeats, and the steps to and from those numbers, are only tested for them. Whatever the item, each answer is also checked before it's returned: that it's valid, and that it's popular or else has the most first choices and a real crowd. `assign` would panic if that failed.

`stet add` reports that one `panic`, and six loops that may not terminate, because it doesn't read the claims that rule them out. Your program's release proves the package's guards again for your own items, which can take half a minute the first time. A program that says `must not panic` can't be released if its items are optionals, as the prover can't rule that `panic` out for them.

**Only tested:**
- Renaming the items only renames the answer, so ties don't depend on the names.
- How long a call takes.

The tests also hold every possible vote in small cases. With up to 60 applicants, they compare sizes and crowds with a textbook matching, and fallbacks with a weighted assignment. Scripts run 200,000 applicants, time rankings that agree against shuffled ones, and release a program that adds the package.

## Speed
A popular assignment or a crowd takes close to linear time. A fallback takes a round of matching for each place in the rankings that it has to use. A million applicants who each rank ten random items take a few seconds, and so do 5,000 who all rank the same 5,000 items in the same order.

Two slow cases are known:
- Thousands of people share one order, and each stops at a different place in it. 4,000 people and items take about four seconds, and 8,000 take half a minute.
- A huge input has some long rankings that agree, since each round looks at every applicant and item. Adding 300 people with the same 300 items to that million doubles its time, and 1,000 with the same 1,000 take it to about half a minute.
