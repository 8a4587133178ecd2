# Notes

## Open questions
None.

## Rules that must always hold
1. Undoing a mark puts my counts back exactly, whatever I've done in between, and however the post
   has been edited.
2. Only my own marks, corrections and lab weight change my filter. A post that I leave unopened
   never counts as unwanted, and editing a post changes nobody's counts.
3. A post that mentions me, or that the lab head requires, is on my page, whatever my filter thinks.
   One that mentions me is on every day's page of mine, from the day it's posted until I open it.
4. Each of a day's posts is on that day's page, once.
5. The words shown with a post are the ones that decided its score. Two posts with the same words
   and authors, in any order, get the same score and the same explanation from my filter, whether or
   not they've been edited.
6. A newcomer starts from the lab's pooled counts, which are the sum of its members' marks. Their
   `from_lab` for any word or author that they get is exactly the pool's count when they joined.
7. Nobody outside the lab reads its posts. Nobody else reads my marks, except that a newcomer may
   inspect all of the pooled counts that they start from, whatever those reveal. My weight and my
   checks make no difference to what anyone else is shown.
8. Changing my weight loses nothing. If I change it back, my filter is exactly as if I'd never
   touched it, whatever I marked, undid or corrected in between.
9. A post's score in a check is exactly what I'd be shown after undoing its mark, and a trial weight
   shows exactly what setting it would. Neither changes anything.
10. Nobody but me can change a post of mine.
11. Anyone whom `GET /members` lists can be mentioned by that name, and removed by a head who
    outranks them.
12. At any limit that the service starts with, a full store lets me log in, undo marks and change my
    weight, and takes a leaver's marks out of the pool. Nothing that a head or a member adds can
    take that away.
13. Whether a full store refuses my request tells me nothing of which posts others have marked. The
    moment when the store fills, or has room again, isn't private, since everyone's data takes room.

## Other rules
### Filters
- A skip is an explicit "unwanted" mark, and nothing else.
- A word counts once for a post, from its title or its abstract. Case, punctuation and symbols such
  as ™ are ignored, and so are common English words, single characters, plain numbers and words of
  over 100 bytes. Words aren't stemmed, and text that has no spaces isn't split.
- Authors are matched by spelling, so "A. Lovelace" and "Ada Lovelace" are two people.
- A post keeps the words and spellings that were found when it was posted or last edited, and a
  correction keeps the spelling that it was saved under. So either may still have an earlier
  release's "ada lovelace1" for "Ada Lovelace¹".
- A correction holds until it's withdrawn. Marks are still counted beneath it in the meantime.
- A newcomer's copy of the pool never changes, even if it was empty, or an earlier release scaled it
  down to 200 marks. Ties for its last places may go either way.
- A weight doesn't change which words and authors a reader's lists have. An empty or repeated
  `?lab_weight=` gets 400, and a `percent` of 25.0 is taken as 25.
- In a check, misplaced posts that are equally far from 0 go in the order of `GET /marks`.

### Posts and pins
- Only `mentions` makes a mention, and not an @name in the text. An unknown name refuses the post.
- Neither marking a pinned post nor fetching it by `GET` counts as opening it. Once it's opened,
  it's still pinned on the page of the day that it was posted.
- Newcomers get all of the required reading.
- An edit with a bad body gets 400, even if the post is unknown or someone else's.

### Members and heads
- When a member leaves, their marks are taken out of the pool shortly afterward. Their posts stay,
  under their name, and nobody can edit them. A newcomer may take that name, but gets nothing else.
- Passwords can't be changed or reset. The head can remove a member and invite them again, which
  loses their marks.
- A head who tries to remove themselves, or a later head, gets 403 `outranked`. Heads in data from
  before appointments were numbered come first, in the order of the dates on which they were added.
- When a head leaves or is removed, their unused invitations lapse, and the reading that they
  required stays. Restarting with their `HEAD_NAME` doesn't bring them back.
- The last member may leave too. The empty lab keeps its posts, and restarts with its old
  `HEAD_NAME`, but nobody can get in until it's given a new one. With none, it refuses to start.

### A full store
- It refuses an addition without looking at it. So that gets 507 even if it would have changed
  nothing, or would have got 404, 409, 403 for someone else's post or 400 for an unknown mention.
- It still gives a repeated addition its first reply. But the writes that it lets through ignore
  their `idempotency-key`, so a repeat of one is done again.
- A store that's within 4 MB of full when the server starts counts as full.
