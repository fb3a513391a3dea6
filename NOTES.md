# Notes

## Open questions
- **What does a fallback do after second choices?** The spec stops at "first choices, then seconds". We carry on to thirds, fourths and so on, since stopping would leave people with nothing while an item that they ranked stood free. A "second" is the second item of a ranking, whether or not it's somebody else's first.
- **Which crowded group is reported if there are several?** The spec speaks of one. We report the first that forms as the applicants are taken in order, so clearing it may reveal another.
- **May a fallback's tie go to the shorter ranking?** The spec is silent, and we go by the order of the input. Trying shorter rankings first should speed up the first slow case in README.md, but it would reward people for listing fewer items.

## Rules that must always hold
1. Nobody receives an item that they didn't rank.
2. No item is given twice.
3. An assignment that's labeled popular never loses a head-to-head vote to any other.
4. A fallback is always labeled as one, and is only given when every assignment would lose some vote.
5. The group that's blamed for a fallback really is crowded: it has more people than items to share.
6. A fallback gives as many first choices as possible, and then as many seconds.

## Other rules
- Ties between equally good assignments are settled by the order of the input, and never by chance or by the items' names.
- A crowd's applicants are in rising order, and its items have the first choices before the backups.
- If several rankings repeat an item, the earliest repeat is the one that's reported.
