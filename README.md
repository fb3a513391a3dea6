# popular

Matches applicants to items, such as desks or project topics, from the applicants' rankings alone. It finds a *popular* assignment: no other would win a head-to-head vote in which each applicant votes for the one that gives them the better item. If there's no such assignment, it names the crowded group that prevents one, and gives a labeled fallback.

## Using it
Add it to your program with `stet add PATH/TO/THIS/FOLDER local/popular`.

```stet
import local/popular

fn main() {
  // One ranking for each applicant: the items that they would accept, best first.
  rankings: List<List<Text>> = [["window", "corner"], ["window"], ["door", "window"]]
  desks = match popular.assign(rankings) {
    :popular(assignment) => assignment
    :fallback(fallback) => {
      Console.print("A fallback, as {fallback.crowd.applicants} crowd {fallback.crowd.items}")
      fallback.assignment
    }
  }

  for applicant, desk in desks { Console.print("{applicant}: {desk else "no desk"}") }
}
```
That prints `0: corner`, `1: window` and `2: door`. demo/main.stet shows a fallback too.

An applicant is a position in the list of rankings. An item is anything that can be a Map's key and holds no borrow, such as a Text, an Int or a record of your own. An assignment has each applicant's item, or none, which they like less than any item that they ranked. A ranking may be short or empty.

| `assign` gives | When | What it holds |
|-|-|-|
| `:popular(assignment)` | Some assignment is popular | One that places as many applicants as any popular one does |
| `:fallback(fallback)` | None is | `assignment` has the most first choices, then the most seconds, and so on. `crowd` says why nothing is popular |
| The failure `RepeatedItem` | A ranking lists an item twice | The `applicant`, and the `place` of the repeat, both from 0 |

An applicant's *backup* is their best item that's nobody's first choice. A popular assignment has to give everyone who has a backup either that or their first choice. A crowd lists `applicants` whose first choices and backups, its `items`, are one too few to go round.

## What's proved
Every answer is checked before it's returned, and `assign` panics if the check fails. It's proved, for items that are Ints or Texts, that in an answer that passes:
- Nobody receives an unranked item, and no item is given twice.
- An assignment that's labeled popular loses no vote to any other.
- A fallback gives as many first choices as any assignment could.
- A fallback's crowd outnumbers its first choices and backups, and every assignment would lose some vote.

It's also proved that rankings are refused exactly when one repeats an item. rules.stet defines the terms in these claims.

The rest is only tested:
- The searches end, and their answers pass the check.
- A fallback has the most seconds, thirds and so on.
- A popular assignment places as many applicants as it can.
- A crowd is exactly one item short, and has no needless member.

The tests hold every possible vote in small cases, compare larger fallbacks with a weighted assignment, and run 200,000 applicants.

## Speed
A popular assignment or a crowd takes close to linear time. A fallback takes a round of matching for each place in the rankings that it has to use. A million applicants who each rank ten random items take a few seconds. The slow case is many long rankings that agree exactly: 1,000 people with the same 1,000 items take under two seconds, and 2,000 with 2,000 take about fifteen. Each round covers everyone, so 300 such people among that million take about fifteen too.
