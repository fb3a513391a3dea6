# popular

This package matches applicants to items, such as desks or project topics, from the applicants' rankings alone. It looks for a *popular* assignment, which is one that no other would beat in a head-to-head vote. Each applicant votes for the assignment that gives them the better item, and abstains if both give them the same.

Sometimes no assignment is popular. The package then names the group of people who prevent one, and gives a *fallback*, which has the most first choices, then the most seconds, and so on.

## Using it
Make a program with `stet new desks tool empty`, and in its folder run `stet add PATH/TO/THIS/FOLDER local/popular`. Put this in src/main.stet, and run `stet run`.

```stet
import local/popular

fn main() {
  // Each applicant lists the items that they would accept, best first.
  rankings: List<List<Text>> = [["window", "corner"], ["window"], ["door", "window"]]
  desks = match popular.assign(rankings) {
    :popular(assignment) => assignment
    :fallback(fallback) => {
      Console.print("A fallback, as {fallback.crowd.applicants} crowd {fallback.crowd.items}")
      fallback.assignment
    }
  }

  for applicant, desk in desks { Console.print("{applicant}: {desk else "no desk"}") }
}
```
It prints `0: corner`, `1: window` and `2: door`.

Applicants are numbered from 0. An assignment has each one's item, or none, which is worse than any item that they ranked. A ranking may be short or empty. An item is anything that can be a Map's key and holds no borrow, such as a Text, an Int or a record.

### Items with several places
An item's *places* are how many people it can take. `assign` gives every item one place. `assign_places` also takes counts of places, and an item with no count has one. A count of zero *closes* an item.

```stet
import local/popular

fn main() {
  rankings: List<List<Text>> = List.filled(5, ["robots", "maps", "gardens"])
  var counts = Map<Text, Int>.of_pairs([("robots", 2), ("maps", 0), ("gardens", 2)])
  if popular.assign_places(rankings, counts) is :fallback(fallback) {
    for topic, extra in fallback.extra_places {
      Console.print("Add {extra} at {topic}")
      counts[topic] = (counts.get(topic) else 1) + extra
    }
  }

  Console.print("Popular: {popular.assign_places(rankings, counts) is :popular(_)}")
}
```
It prints `Add 1 at robots` and `Popular: true`.

### Refusals
If a ranking lists an item twice, either call fails with `RepeatedItem`, and `rankings[applicant][place]` is the earliest repeat. Otherwise, if a count is below zero, `assign_places` fails with `BadCount`, which has the first such `item` and its `count`.

### Reading a fallback
- An item is *oversubscribed* if more applicants rank it first than it has places. Its *room* is then all its places. Any other item's room is what's left after those who rank it first.
- An applicant's *backup* is their best item that fewer people rank first than it has places.
- A *contender* is an applicant who has an oversubscribed first choice and a backup. A popular assignment has to give them one of the two.
- A *crowd* is a group of contenders who outnumber the room of their first choices and backups.
- The *shortfall* is the fewest contenders who would have to be set aside for the rest to fit.

A fallback has its `assignment` and one `crowd`, so clearing that crowd may reveal another. From `assign_places` it also has `rooms`, for the crowd's items in their order, and `extra_places`, which says what to add to the counts to clear every crowd. Its own assignment doesn't use the extra places.

## What's proved
The proofs cover rankings of any size and any counts, when the items are Ints or Texts.
- A call always ends, and never panics, short of running out of memory. It's refused exactly as described above.
- Nobody receives an unranked item, and no item goes to more applicants than it has places.
- An assignment that's labeled popular loses no vote, and gives items to as many applicants as any popular one does.
- A fallback is only given when no assignment is popular. It has as many first choices as any assignment could, then as many seconds, and so on.
- Of two applicants with the same ranking, closed items included, the earlier never does worse.
- The crowd has one more applicant than its items have room for. No smaller part of it is a crowd, and none forms sooner as the applicants are taken in order. Its applicants are in rising order, and its items are their first choices and then their backups, once each. `rooms` has their true rooms.
- Extra places are only at oversubscribed items, are at least one each, and add up to the shortfall. Adding them and asking again gives a popular assignment.
- A closed item is never given to anyone, named in a crowd or given extra places. For the crowd, its rooms and the extra places, an applicant's best open item stands in for a closed first choice.

## What's only tested
- Other kinds of item, such as records, go through the same proved searches as numbers. Numbering them and turning them back, refusing them, leaving out closed ones and serving people in turn are only tested.
- Ties between assignments, or between lists of extra places, never go by chance, the items' names or the order of the counts.
- With one place for every item, both calls give the same label, assignment and crowd.
- A count of zero or more for an item that nobody ranks changes nothing.
- The order of the extra places and the speed of a call are only tested too.

Every call also checks its own answer, whatever the item, and would `panic` unless the assignment is allowed and is popular, or else has the most first choices and a real crowd. That check doesn't cover the rooms, the extra places, serving people in turn, or which items were left out as closed.

## Warnings for organizers
- **List people by seniority or by lottery,** since order decides among those with the same ranking. Between different rankings, nothing is promised about who wins a tie, and dropping an item can win one.
- **Add exactly the extra places.** Adding more can bring a fallback back.
- **Adding the extra places can leave more people with nothing** than the fallback did.
- **Asking again after any change can move people,** even if the change seems unrelated.
- **Closing an item doesn't move up the choices below it in a fallback.** Someone whose first choice is closed queues for their next behind those who rank it first.
- **Only a count of zero closes an item.** Removing its count leaves it one place, and a misspelled item in the counts is ignored.

## Speed
A million applicants who each rank ten random items take a few seconds. 100,000 students who each rank 8 of 500 courses take a fraction of a second. Huge counts and closed items cost little. These are the known slow cases, and their times vary with the machine.
- **Many people share one order, and stop at different points in it.** That takes about 40 seconds for 100,000 students and 500 courses, or half a minute for 8,000 people and as many desks.
- **Short rankings link nearly full items into a long row.** A million people along 1,000 items take 10 to 47 seconds, and can be slow even if the answer is popular.
- **A huge fallback has some long rankings.** A million people, with 3,000 more who each rank 3,000 items, can take 40 seconds.
- **`assign_places` has to find a crowd among very many people.** A million can take a quarter of a minute, or longer in the cases above.

## Releasing a program that uses it
`stet add` reports two calls of `panic`, one guard and seven loops that may not terminate, because it doesn't read the claims that rule them out. Your first release can take a minute or two, since it proves the package's guards again for your items. A program that says `must not panic` can't be released if its items are optionals.

## Working on it
- popular.stet has the types, the two calls and their claims, and proved.stet has the claim about asking again. rules.stet and capacity_rules.stet define the claims' terms.
- calls/ has the stages of a call, search/ has the searches, and checks.stet has the check of each answer.
- proofs/ has the lemmas about the rules, starting from counting.stet. search/proofs/ has those about the searches.
- tests/ tests the two calls, by subject and against slow models. A module's own tests are beside it.
- test/ is for scripts, which are built programs that time large inputs. slow/ is for scripts that can take over a minute, which release programs that use the package.

From the top folder, `stet run demo` shows both kinds of answer, and `stet test` runs the tests. A change has to pass `stet prove --thorough` and then `stet test --thorough --scripts`. It can pass those and still stop a caller from releasing, so also run `for script in slow/*.sh; do $script || break; done`. The proof steps that `stet prove --prune` would remove are kept because a caller has to find those proofs again.
