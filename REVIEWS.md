# Reviews

## 2027-01-08, at 14806be
One bug, which is a slow case. No wrong assignment, label or panic was seen.

### Tried
All of it ran in programs that add the package.
- 12,000 small cases against every possible vote, with empty rankings, closed items and the largest count.
- 40,000 cases of up to 40 applicants, changing one thing at a time: striking closed items from the rankings, closing an unranked item, reordering the counts, adding the extra places, and calling `assign` instead. The order of the extra places was checked too.
- Shortening one ranking, in over a million small cases, to see where ties go.
- 100,000 students who rank 8 of 500 courses, in four shapes, with none, the top 50 or every tenth closed: 0.12 s at most. Also rings, grids, thousands of long rankings that nearly agree, and a million applicants.
- Releasing README.md's three examples, and callers whose items are tuples, variants, lists, u32s, Texts or records with an optional field. Three of those said `must not panic`. All released, and printed what they should.

### Bug: one long ranking with many closed items makes a fallback take minutes
**Input** to `assign_places`, with Int items. It's a catalog whose first tenth is shut, and one applicant who would take anything.
- Applicant i, from 0 to 399,999, ranks just the item 40,000 + i.
- Three more rank [440000, 440001], so that the answer is a fallback.
- The last ranks every item from 0 to 440,002, in order.
- Items 0 to 39,999 have a count of 0, and there are no other counts.

**Right answer:** a fallback in about a second. The call takes 0.5 s with nothing closed. It also takes 0.5 s with the closed items struck from the last ranking, and that applicant gets the same item. README.md's two slow cases both need many rankings that agree, and here only one ranking is long.

**What it did:** gave the fallback after 107 s. A quarter of that input takes 6.5 s, so the time grows with the square of the size. Four applicants are enough to see it: three rank [100000, 100001], and one ranks 0 to 99,999. That takes 25 ms, and 14 s once 0 to 49,999 are closed.

It takes thousands of closed items that few others rank. It didn't show when everyone else ranked ten random items, closed ones included.

### For the owner to decide
- **Shortening a ranking can win a tie.** "b a", "a b c", "a b c e", "b a c d" and "b a c e d" get b, a, c, d and e. If applicant 2 drops e, which they weren't getting, they take a from applicant 1, who gets c. The two fallbacks are equally good for either input. NOTES.md says that a tie never goes to a ranking for being shorter, and nothing proves or tests that. It isn't a bias: in some 17,000 fallbacks, shortening helped 17 times and hurt 133. Ruling it out would change answers that the tickets say to keep, so it isn't counted as a bug.
- **A closed first choice counts differently under the two labels.** This bears on the open question in NOTES.md. With z closed, "z a" and "a z" get a popular answer in which a goes to applicant 0, though only applicant 1 ranks it first. Add three people who rank "b c", and the fallback gives a to applicant 1. So in a fallback, people whose first choice was withdrawn also queue behind others for their next.
- **A misspelled count is ignored without a word,** as the tickets ask for any item that nobody ranks. The item that was meant to be closed is then still given out.
- **README.md's two slow cases are as it says.** 8,000 people who stop at different places in one order took 14 s. A million, with 1,000 more who share a ranking of 1,000, took 17 s against 3 s.
- **A caller that says `must not panic` can't release with optional items,** as README.md says. A record that holds the optional does release.

## 2027-01-08, a second review, at 3126069
No new bug. The code is as it was for the review above, whose bug is still open.

### Tried
- 18 kinds of item, with 5,000 cases each, against the same cases with Ints, refusals included. Among them were Bools, `()`, i128s, Decimals, nested optionals, trees, Boxes, Frozens, and Texts that differ only by case, a zero byte or how an accent is spelled. All agreed.
- 200,000 small cases, asked again as an organizer might: with one more place, with more than the extra places, with an unused item closed, and with an unrelated applicant or count. Also who wins among equal rankings.
- Long rankings with places, in a dozen shapes, such as nearest slots, ranges of days and a noisy common order. Rows and rings of a million applicants. Items that might hash badly, which were about as quick as plain Ints.
- Callers released for Python and for JavaScript, which agreed on 20,000 cases. JavaScript also found a crowd of 200,001, and passes the package's tests.
- A caller whose own claims rely on the package's, `stet prove deps`, `stet release` and `stet publish`. All passed.

### For the owner to decide
- **Among equal rankings, a fallback gives the earliest applicants the worst item that's handed out.** 100 rank "a b c d", with 20 places each. The first 20 get d, the next 60 get a, b and c in turn, and the last 20 get nothing. With only 40 it's popular, and the first 20 get a. NOTES.md's "by the order of the rankings" could be read as first come, first served, though README.md warns that the earlier applicant doesn't always win.
- **Adding the extra places often places fewer people.** "a", "a b c d", "a b c" and "a b" get a, d, c and b, and 1 extra place at a. With that place they get nothing, a, a and b, so applicant 0 loses the very item that grew. In drawn classes of 60, with 20 topics of 4 places and rankings of 1 to 6, fewer were placed after 111 of 135 fallbacks. A popular answer requires it, but README.md doesn't warn of it.
- **The extra places are exact, and not a minimum.** "a b", "a b c", "b c", "a b c" and "b c" ask for 1 extra place at b. With 2 places there it's popular, with 3 it's a fallback again, and with 4 it's popular. Each label is right, but an organizer who rounds up would be surprised.
- **A change that doesn't concern people can swap their items.** "c d", "a d", "a b" and "z" get c, a, b and z. With 2 places at z, they get c, d, a and z. Likewise "a b d", "a b c" and "a b c" get d, a and b, and closing c, which nobody had, gives d, b and a. That matters if the first answer was already announced.
- **The slow cases reach further than README.md says.** They aren't counted as bugs, since they're of the kinds that it names, and only huge inputs pass a minute.
  - Hundreds of items are enough when they have places. 100,000 students, where student i ranks courses 0 to i % 500, with 200 places each, take 33 s. If all rank all 500, it's 4 s. With 1,000 courses of 100 places, it's 83 s against 8 s.
  - The long rankings needn't agree. A fallback for a million who each rank an item of their own takes 0.9 s, and 14 s with 3,000 more who each rank 3,000 items at random.
  - Rankings of two items can take twice its quarter of a minute. Items 0 to 1,000 have 1,001 places each, and 1,000 people rank each neighboring pair in turn, the even item first. That takes 0.2 s. With 1,000 more who rank [0, 1] it's popular after 10 s, and with 1,900 it's a fallback after 28 s. Two million in that shape take 97 s.
- **`stet publish` warns that importers will have to prove the claims that they rely on,** because claims and requirements in search/ use terms from search/proofs/. It also notes that there's no LICENSE.
