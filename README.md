# popular

Matches applicants to items, such as desks or project topics, from the applicants' rankings alone. It finds a *popular* assignment: no other would win a head-to-head vote in which each applicant votes for the one that gives them the better item. If there's no such assignment, it names the crowded group that prevents one, and gives a labeled fallback. Items can have several places, or be closed.

## Using it
Add it to your program with `stet add PATH/TO/THIS/FOLDER local/popular`.

```stet
import local/popular

fn main() {
  // One ranking for each applicant: the items that they would accept, best first.
  rankings: List<List<Text>> = [["window", "corner"], ["window"], ["door", "window"]]
  desks = match popular.assign(rankings) {
    :popular(assignment) => assignment
    :fallback(fallback) => {
      Console.print("A fallback, as {fallback.crowd.applicants} crowd {fallback.crowd.items}")
      fallback.assignment
    }
  }

  for applicant, desk in desks { Console.print("{applicant}: {desk else "no desk"}") }
}
```
That prints `0: corner`, `1: window` and `2: door`. demo/main.stet shows a fallback too.

An applicant is a position in the list of rankings. An item is anything that can be a Map's key and holds no borrow, such as a Text, an Int or a record of your own. An assignment has each applicant's item, or none, which they like less than any item that they ranked. A ranking may be short or empty.

| `assign` gives | When | What it holds |
|-|-|-|
| `:popular(assignment)` | Some assignment is popular | One that places as many applicants as any popular one does |
| `:fallback(fallback)` | None is | `assignment` has the most first choices, then the most seconds, and so on. `crowd` says why nothing is popular |
| The failure `RepeatedItem` | A ranking lists an item twice | The `applicant`, and the `place` of the repeat, both from 0 |

An applicant's *backup* is their best item that's nobody's first choice. A popular assignment has to give everyone who has a backup either that or their first choice. A crowd lists `applicants` whose first choices and backups, its `items`, are one too few to go round.

## Items with several places
`assign_places` also takes a count of places for any items. An item with no count has one place. People rank items and not places, so someone who has the same item in two assignments abstains.

```stet
import local/popular

fn main() {
  rankings: List<List<Text>> = List.filled(5, ["robots", "gardens"])
  var counts = Map<Text, Int>.of_pairs([("robots", 2), ("gardens", 2)])
  if popular.assign_places(rankings, counts) is :fallback(fallback) {
    for topic, extra in fallback.extra_places {
      Console.print("Add {extra} at {topic}")
      counts[topic] = (counts.get(topic) else 1) + extra
    }
  }

  Console.print("Popular: {popular.assign_places(rankings, counts) is :popular(_)}")
}
```
That prints `Add 1 at robots` and `Popular: true`.

| `assign_places` gives | When | What it holds |
|-|-|-|
| `:popular(assignment)` | Some assignment is popular | One that places as many applicants as any popular one does |
| `:fallback(fallback)` | None is | `assignment` and `crowd`, as above. `rooms` has the room of each of `crowd.items`, in their order. `extra_places` maps items to the number of places to add, in the order that the items first appear in the rankings |
| The failure `RepeatedItem` | A ranking lists an item twice | As above |
| The failure `BadCount` | Nothing is repeated, and a count is below zero | The first such `item` in the counts, ranked or not, and its `count` |

- An item is *oversubscribed* if more applicants rank it first than it has places. Its *room* is then all its places. Any other item's room is what's left after those who rank it first.
- An applicant's *backup* is their best item that fewer applicants rank first than it has places.
- A *crowd* is a group of applicants, each with an oversubscribed first choice and a backup, who outnumber the room of those items.
- The *shortfall* is the fewest of all such applicants who would have to be set aside for the rest to fit. The extra places add up to that, and clear every crowd and not just the one that's named. The fallback's own assignment doesn't use them.

## Closing an item
To close an item, set its count to zero and call `assign_places` again with the same rankings. Nobody receives it, and someone who ranked only closed items gets nothing. Don't remove its count, as that would leave it one place.

```stet
import local/popular

fn main() {
  rankings: List<List<Text>> = [["robots", "gardens"], ["gardens", "maps"], ["gardens"]]
  counts = Map<Text, Int>.of_pairs([("gardens", 0)])
  if popular.assign_places(rankings, counts) is :popular(topics) {
    for applicant, topic in topics { Console.print("{applicant}: {topic else "no topic"}") }
  }
}
```
That prints `0: robots`, `1: maps` and `2: no topic`.

- A closed item is never in a crowd or among the extra places. For the crowd, its rooms and the extra places, an applicant's best open item stands in for a closed first choice.
- A fallback's assignment still counts choices in the rankings as they were given, so closing an item doesn't move up the choices below it. Someone whose first choice is closed queues for their next behind those who rank it first.
- A misspelled item in the counts is ignored, so it closes nothing.

## Ties, and asking again
- **Of two applicants with the same ranking, the earlier does at least as well,** under either label, so list people by seniority or by lottery. Getting nothing is worst. The rankings have to be the same as given, closed items included.
- **Between different rankings, nothing is promised about who wins a tie.** It may be the later applicant, and dropping an item can win one. It never depends on chance, the items' names or the order of the counts.
- **Extra places are exact, and not a minimum.** Adding more can bring a fallback back. "a b", "a b c", "b c", "a b c" and "b c" need 1 extra place at b. With 2 places there the answer is popular, but with 3 it's a fallback.
- **Adding the extra places can place fewer people.** "a", "a b c d", "a b c" and "a b" are all placed, but with the extra place at a, the first gets nothing.
- **Asking again after any change can move people** whose items were already announced, even if the change seems unrelated.

## What's proved
The proofs cover rankings of any size and any counts, when the items are Ints or Texts.

Of both `assign` and `assign_places`:
- A call always ends, and never panics, short of running out of memory.
- It's refused exactly when a ranking repeats an item or a count is below zero. The earliest repeat is reported, or if there's none, the first bad count.
- Nobody receives an unranked item, and no item goes to more applicants than it has places. In `assign`, each item has one.
- Of two applicants with the same ranking, the earlier never does worse.
- An assignment that's labeled popular loses no vote to any other, and places as many applicants as any popular one.
- A fallback is only given when every assignment would lose some vote. It has as many first choices as any assignment could, then as many seconds, and so on.
- A fallback's crowd has one more applicant than its items have room for. Its applicants are in rising order. Its items are their first choices and then their backups, once each.
- No smaller part of that crowd is a crowd, and no other crowd forms sooner as the applicants are taken in order.

Of `assign_places` as well:
- Nobody receives a closed item, and no closed item is named in a crowd or given extra places.
- `rooms` has the true room of each of the crowd's items.
- Extra places are only at oversubscribed items, are at least one each, and add up to the shortfall.
- Adding the extra places and asking again gives a popular assignment.

Votes, a fallback's choices and who has the same ranking go by the rankings as given. Crowds, rooms and extra places go by the rankings without their closed items.

Nothing is proved about who wins a tie between different rankings.

The claims are in popular.stet and proved.stet, and their terms are defined in rules.stet and capacity_rules.stet. They're proved of the searches themselves, by the lemmas in search/proofs/, counting.stet and the four files of theorems.

**Other kinds of item,** such as your own records, are turned into numbers and go through the same proved searches. The rest is only tested for them: refusals, leaving out closed items, serving people with the same ranking in turn, and turning items into numbers and back.

**Checked on every call,** whatever the item: nobody has an unranked item, no item is overfull, and the assignment is popular or else has the most first choices and a real crowd. Either call would `panic` if that failed. The check doesn't cover the reported rooms, the extra places, the order among people with the same ranking, or whether the right items were left out as closed.

`stet add` reports those two calls of `panic`, one guard on a counter and seven loops that may not terminate, because it doesn't read the claims that rule them out. Your program's release proves the package's guards again for your own items, which can take a minute or two the first time. A program that says `must not panic` can't be released if its items are optionals, as the prover can't rule a `panic` out for them.

**Only tested:**
- Renaming the items only renames the answer, so ties don't depend on the names. Nor do they depend on the order of the counts.
- With one place for every item, `assign_places` gives the label, assignment and crowd that `assign` does. A count of zero or more for an item that nobody ranks changes nothing.
- The order of the extra places.
- How long a call takes.

The tests also hold every possible vote in small cases. With up to 60 applicants, they compare sizes, crowds and shortfalls with a textbook matching, and fallbacks with a weighted assignment. Scripts run 200,000 applicants, and 100,000 with places and with closed items. They also time rankings that agree against shuffled ones, and long rankings with many closed items. Three scripts release a program that adds the package: a plain one, one with places and one with `must not panic`. They can take over a minute each, so they're in slow/ and are run by hand.

## Speed
`assign` finds a popular assignment or a crowd in close to linear time. A fallback takes a round of matching for each place in the rankings that it has to use. A million applicants who each rank ten random items take a few seconds, and so do 5,000 who all rank the same 5,000 items in the same order.

With places, 100,000 students who each rank 8 of 500 courses of 200 places take a fraction of a second, with or without 50 of the courses closed. Places are counted and never listed, so a huge count costs nothing extra. Closed items add no rounds: a fallback for 400,000 people, one of whom ranks 40,000 closed items first, takes about a second.

These are the slow cases that are known. Each time was measured, and varies with the machine.
- **Many people share one order, and stop at different places in it.** With places, a few hundred items are enough. If student i of 100,000 ranks courses 0 to i mod 500, which have 200 places each, it takes 34 to 43 seconds. With one place each, 4,000 people and items take about four seconds, and 8,000 take half a minute.
- **Short rankings link nearly full items into a long row,** even if the answer is popular. Say that items 0 to 1,000 have 1,001 places each, and 1,000 people rank each neighboring pair in turn, the even item first. That takes under a second. With 1,000 more who rank "0 1" it takes 10 to 15 seconds, and with 1,900 more, 29 to 47.
- **A huge fallback has some long rankings, whether or not they agree,** since each round looks at every applicant and item.
  - A fallback for a million who each rank an item of their own takes about a second. With 3,000 more who each rank 3,000 of those items at random, it takes 2 to 4 seconds. If they draw from 3,000 free items as well, it takes about 40.
  - Adding 300 people with the same 300 items to the million who rank ten doubles its time, and 1,000 with the same 1,000 take it to about half a minute.
- **`assign_places` has to find a crowd among very many people,** which takes a matching for each halving of the applicants. A fallback for a million can take a quarter of a minute, or longer in the cases above.
