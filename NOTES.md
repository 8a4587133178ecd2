# Notes

## Open questions
- **Do newcomers keep following the lab?** SPEC.md says that they "start from" the pooled counts, so
  they get a copy when they join, and colleagues' later marks don't reach them. Members who join
  before anything is marked start from nothing.
- **Is a skip a mark?** SPEC.md speaks of "keeps and skips", but also says that an unopened post
  never counts as unwanted. So a skip is taken to be an explicit "unwanted" mark, and nothing else.
- **May a newcomer see the pooled counts?** They can inspect all that they start from. It names no
  reader, but in a lab of two it shows what the other member marked before they joined.

## Rules that must always hold
1. Undoing a mark puts my counts back exactly, whatever I've done in between.
2. Only my own marks and corrections change my filter. A post that I leave unopened never counts
   as unwanted.
3. A post that mentions me, or that the lab head requires, is on my page, whatever my filter thinks.
4. Each of a day's posts is on that day's page, once.
5. The words shown with a post are the ones that decided its score.
6. A newcomer starts from the lab's pooled counts, which are the sum of its members' marks.
7. Nobody outside the lab reads its posts, and nobody else reads my marks.
