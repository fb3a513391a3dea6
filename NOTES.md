# Notes

## Open questions
None.

## Rules that must always hold
1. Nobody receives an item that they didn't rank.
2. No item goes to more applicants than it has places. An item with no count has one.
3. An assignment that's labeled popular never loses a head-to-head vote to any other.
4. A fallback is always labeled as one, and is only given when every assignment would lose some vote.
5. The group that's blamed for a fallback really is crowded: it has more people than its items have room for.
6. A fallback gives as many first choices as possible, then as many seconds, then thirds, and so on.
7. Adding the extra places and asking again always gives a popular assignment.
8. Nobody receives a closed item, which is one whose count is zero.
9. A closed item is never named in a crowd, or given extra places.
10. Of two applicants whose rankings are the same as given, closed items included, the earlier never does worse. Getting nothing is worst.

## Other rules
- Between different rankings, nothing is promised about who wins a tie. Ties between equally good assignments, or between lists of extra places, never go by chance, the items' names or the order of the counts.
- A "second" is the second item of a ranking, whether or not it's somebody else's first, and even if the first is closed.
- For the crowd, its rooms and the extra places, an applicant's best open item stands in for a closed first choice.
- Extra places are listed in the order that their items first appear in the rankings.
- Only the first crowd to form is named, so clearing it may reveal another. Its applicants are in rising order, and its items have the first choices before the backups.
- If several rankings repeat an item, the earliest repeat is the one that's reported. A repeat is reported before any bad count, even if its item is closed, and its place is counted in the ranking as it was given.
- A count below zero is refused, even for an item that nobody ranks. Of several, the first given is named.
- A count of zero or more for an item that nobody ranks changes nothing.
- With one place for every item, the call that takes counts gives the same label, assignment and crowd as the one that doesn't.
