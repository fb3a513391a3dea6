# Notes

## Open questions
- **In what order are extra places listed?** The ticket only says that ties go by the order of the rankings. We list the items in the order that they first appear in the rankings, which is how its case 6 has them.

## Rules that must always hold
1. Nobody receives an item that they didn't rank.
2. No item goes to more applicants than it has places. An item with no count has one.
3. An assignment that's labeled popular never loses a head-to-head vote to any other.
4. A fallback is always labeled as one, and is only given when every assignment would lose some vote.
5. The group that's blamed for a fallback really is crowded: it has more people than its items have room for.
6. A fallback gives as many first choices as possible, then as many seconds, then thirds, and so on.
7. Adding the extra places and asking again always gives a popular assignment.

## Other rules
- Ties between equally good assignments, or between lists of extra places, are settled by the order of the rankings. They never go by chance, the items' names or the order of the counts, and never to a ranking for being shorter.
- A "second" is the second item of a ranking, whether or not it's somebody else's first.
- Only the first crowd to form is named, so clearing it may reveal another. Its applicants are in rising order, and its items have the first choices before the backups.
- If several rankings repeat an item, the earliest repeat is the one that's reported. A repeat is reported before any bad count.
- A count below one is refused, even for an item that nobody ranks. Of several, the first given is named.
- A good count for an item that nobody ranks changes nothing.
- With one place for every item, the call that takes counts gives the same label, assignment and crowd as the one that doesn't.
