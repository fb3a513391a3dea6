# Notes

## Rules that must always hold
1. Nobody receives an item that they didn't rank.
2. No item goes to more applicants than it has places. An item with no count has one. A closed item has none, so nobody receives it, and it's never named in a crowd or given extra places.
3. An assignment that's labeled popular never loses a head-to-head vote to any other.
4. A fallback is always labeled as one, and is only given when every assignment would lose some vote.
5. The group that's blamed for a fallback really is crowded: it has more people than its items have room for.
6. A fallback gives as many first choices as possible, then as many seconds, then thirds, and so on.
7. Adding the extra places and asking again always gives a popular assignment.
8. Of two applicants whose rankings are the same as given, closed items included, the earlier never does worse. Getting nothing is worst.

## Other rules
- A "second" is the second item of a ranking, whether or not it's somebody else's first.
- Extra places are listed in the order that their items first appear in the rankings.
- A repeat is refused even if its item is closed, and its `place` is counted in the ranking as it was given.
- A count below zero is refused even for an item that nobody ranks.
