# Notes

## Open questions
None.

## Rules that must always hold
1. Undoing a mark puts my counts back exactly, whatever I've done in between, and however the post
   has been edited.
2. Only my own marks, corrections and lab weight change my filter. A post that I leave unopened
   never counts as unwanted, and editing a post changes nobody's counts.
3. A post that mentions me, or that the lab head requires, is on my page, whatever my filter thinks.
   One that mentions me is on every day's page of mine, from the day it's posted until I open it.
4. Each of a day's posts is on that day's page, once.
5. The words shown with a post are the ones that decided its score. Two posts with the same words
   and authors, in any order, get the same score and the same explanation from my filter.
6. A newcomer starts from the lab's pooled counts, which are the sum of its members' marks. Their
   `from_lab` for any word or author that they get is exactly the pool's count when they joined.
7. Nobody outside the lab reads its posts, and nobody else reads my marks. The one exception is
   that a newcomer may inspect all of the pooled counts that they start from, whatever those reveal.
8. Changing my weight loses nothing. If I change it back, my filter is exactly as if I'd never
   touched it, whatever I marked, undid or corrected in between.
9. A post's score in a check is exactly what I'd be shown after undoing its mark, and a trial weight
   shows exactly what setting it would. Neither changes anything.
10. My weight and my checks make no difference to what anyone else is shown.
11. Nobody but me can change a post of mine.
12. An edited post gets the same score and explanation from my filter as a new post with the same
    words and authors.
13. Anyone whom `GET /members` lists can be mentioned by that name, and removed by a head who
    outranks them.
14. At any limit that the service starts with, a full store lets me log in, undo marks and change my
    weight, and takes a leaver's marks out of the pool. Nothing that a head or a member adds can
    take that away.
15. Whether a full store refuses my request tells me nothing of which posts others have marked. The
    moment when the store fills, or has room again, isn't private, since everyone's data takes room.

## Other rules
- A newcomer, or a new head, gets the pool's total, its 10,000 commonest words and, apart from
  those, its 10,000 commonest authors. Ties for the last places may go either way.
- Those who joined while copies were scaled down to 200 marks keep what they started from.
- A newcomer's copy is taken once, when they join, so colleagues' later marks don't reach them.
  Members who join before anything is marked start from nothing.
- Everyone's lab weight starts at 100, including those who joined before there were weights. It can
  be changed at any time, even when the store is full, and goes when its reader leaves.
- An empty or repeated `?lab_weight=` gets 400. A `percent` of 25.0 is taken as 25.
- The weight has no effect on the pool, on which posts are pinned, or on which words and authors a
  reader's lists have. A correction is never weighted.
- A check undoes only the reader's own mark. What colleagues had made of the same post before the
  reader joined stays in `from_lab`.
- A check ignores pins, and counts a score of 0 as `rest`. Misplaced posts that are equally far from
  0 go in the order of `GET /marks`.
- A skip is an explicit "unwanted" mark, and nothing else.
- Only marks are pooled. Corrections, and what a member started from, aren't.
- A correction holds until it's withdrawn. Marks are still counted beneath it in the meantime.
- A word counts once for a post, from its title or its abstract. Case, punctuation and symbols such
  as ™ are ignored, and so are common English words, single characters, plain numbers and words of
  over 100 bytes. Words aren't stemmed, and text that has no spaces isn't split. A post keeps the
  words that were found when it was posted, or last edited.
- Authors are matched by spelling, so "A. Lovelace" and "Ada Lovelace" are two people. A post
  keeps its authors' spellings until it's edited, so one that an earlier release saved may still have
  "ada lovelace1" for "Ada Lovelace¹". A correction stays with the spelling that it was saved under.
- Only `mentions` makes a mention, and not an @name in the text. An unknown name refuses the post.
- Only opening a pinned post stops it from coming back. Marking it doesn't, and nor does `GET`. It
  always stays on the page of the day that it was posted.
- A page carries over every unopened mention. `pinned` is one list, with no cap, earliest first.
- A post that's required later is also on that day's page, and comes back until it's opened again.
  Newcomers get all of the required reading.
- A post is uncertain if it's within 220 points of 0. If too few are, the closest are still offered,
  one for every five unmarked posts that aren't pinned.
- Any day's page is sorted by the reader's filter as it is now.
- Posts can't be deleted, even to make room. They stay when their poster leaves, and then nobody can
  edit them.
- A mark counts the words and authors that its post had when it was made, for its reader and in the
  pool. Marking an edited post again, with either verdict, counts its new ones in their place.
- A check scores an edited post by its new words, once the ones that its mark counted are taken back.
- An edit doesn't bring back a pinned post that was opened, and nothing shows that a post was edited.
- An edit with a bad body gets 400, even if the post is unknown or someone else's.
- A member who leaves has their marks taken out of the pool shortly afterward, but not out of copies
  that newcomers already have.
- A name may be an email address. It's only a name, and nothing checks that the address is theirs.
- A newcomer may take a former member's name. They get nothing else of that member's, whose posts
  still show the name.
- A head can remove any head who was appointed before them. Naming oneself, or a later head, gets
  403 `outranked`. Heads in data from before appointments were numbered come first, in the order of
  the dates on which they were added.
- When a head leaves or is removed, their unused invitations lapse, and the reading that they
  required stays. Restarting with their `HEAD_NAME` doesn't bring them back.
- The last member may leave too. The empty lab keeps its posts, and restarts with its old
  `HEAD_NAME`, but nobody can get in until it's given a new one. With none, it refuses to start.
- A full store refuses an addition without looking at it. So it gets 507 even if it would have changed
  nothing, or would have got 404, 409, 403 for someone else's post or 400 for an unknown mention.
- A full store still gives a repeated addition its first reply. But the writes that it lets through
  ignore their `idempotency-key`, so a repeat of one is done again.
- A store that's within 4 MB of full when the server starts counts as full.
- Passwords can't be changed or reset. The head can remove a member and invite them again, which
  loses their marks.
- A member may post 500 times a day, and the lab 2,000. A reader may have 10,000 corrections. A post
  may have 1,000 bytes of title, 10,000 of abstract, 2,000 of link, 200 authors of 200 bytes each
  and 1,000 mentions. A page shows the first five authors.
