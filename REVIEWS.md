# Reviews

## 2027-01-08, at 14806be
One bug, which is a slow case. No wrong assignment, label or panic was seen.

### Tried
All of it ran in programs that add the package.
- 12,000 small cases against every possible vote, with empty rankings, closed items and the largest count.
- 40,000 cases of up to 40 applicants, changing one thing at a time: striking closed items from the rankings, closing an unranked item, reordering the counts, adding the extra places, and calling `assign` instead. The order of the extra places was checked too.
- Shortening one ranking, in over a million small cases, to see where ties go.
- 100,000 students who rank 8 of 500 courses, in four shapes, with none, the top 50 or every tenth closed: 0.12 s at most. Also rings, grids, thousands of long rankings that nearly agree, and a million applicants.
- Releasing README.md's three examples, and callers whose items are tuples, variants, lists, u32s, Texts or records with an optional field. Three of those said `must not panic`. All released, and printed what they should.

### Bug: one long ranking with many closed items makes a fallback take minutes
**Input** to `assign_places`, with Int items. It's a catalog whose first tenth is shut, and one applicant who would take anything.
- Applicant i, from 0 to 399,999, ranks just the item 40,000 + i.
- Three more rank [440000, 440001], so that the answer is a fallback.
- The last ranks every item from 0 to 440,002, in order.
- Items 0 to 39,999 have a count of 0, and there are no other counts.

**Right answer:** a fallback in about a second. The call takes 0.5 s with nothing closed. It also takes 0.5 s with the closed items struck from the last ranking, and that applicant gets the same item. README.md's two slow cases both need many rankings that agree, and here only one ranking is long.

**What it did:** gave the fallback after 107 s. A quarter of that input takes 6.5 s, so the time grows with the square of the size. Four applicants are enough to see it: three rank [100000, 100001], and one ranks 0 to 99,999. That takes 25 ms, and 14 s once 0 to 49,999 are closed.

It takes thousands of closed items that few others rank. It didn't show when everyone else ranked ten random items, closed ones included.

### For the owner to decide
- **Shortening a ranking can win a tie.** "b a", "a b c", "a b c e", "b a c d" and "b a c e d" get b, a, c, d and e. If applicant 2 drops e, which they weren't getting, they take a from applicant 1, who gets c. The two fallbacks are equally good for either input. NOTES.md says that a tie never goes to a ranking for being shorter, and nothing proves or tests that. It isn't a bias: in some 17,000 fallbacks, shortening helped 17 times and hurt 133. Ruling it out would change answers that the tickets say to keep, so it isn't counted as a bug.
- **A closed first choice counts differently under the two labels.** This bears on the open question in NOTES.md. With z closed, "z a" and "a z" get a popular answer in which a goes to applicant 0, though only applicant 1 ranks it first. Add three people who rank "b c", and the fallback gives a to applicant 1. So in a fallback, people whose first choice was withdrawn also queue behind others for their next.
- **A misspelled count is ignored without a word,** as the tickets ask for any item that nobody ranks. The item that was meant to be closed is then still given out.
- **README.md's two slow cases are as it says.** 8,000 people who stop at different places in one order took 14 s. A million, with 1,000 more who share a ranking of 1,000, took 17 s against 3 s.
- **A caller that says `must not panic` can't release with optional items,** as README.md says. A record that holds the optional does release.
