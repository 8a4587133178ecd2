# Reviews

## 2027-01-09, at 661d054

### Bugs, worst first

**1. A member whose name is an email address can't be removed or mentioned.**
- *Input.* With a good invitation, `POST /join` with the name `ann@lab.example`. It gets 201, she can
  log in, and `GET /members` lists her. Then the head sends `DELETE /members/ann@lab.example`, and Bo
  sends `POST /posts` with `"mentions": ["bo", "ann@lab.example"]`.
- *Right answer.* 204, and she's shut out, since README.md says that a head removes a member. 201,
  and the post is pinned for her, since SPEC.md says that direct mentions always appear, and NOTES.md
  only refuses an unknown name. If such names aren't allowed, it's joining that should be refused.
- *What it did.* The removal got 404 `not_found`, also with `%40`, and also from a new head after a
  restart. She stayed in the lab and read its later posts, and only she can end that. The post got
  400 `mentions[1]: isn't in the lab`. Joining as `cy@lab` or `eve@` did the same. `@dee` was fine,
  and so was a head whose `HEAD_NAME` is an address.

**2. In a full store, the head's posts can stop members from logging in and undoing marks.**
- *Input.* With `STET_MEMORY=300M`, Ann marks a few of the largest posts (`largest_post` in
  test/run.stet), and members post more of those until they get 507, after about 580. The head's
  posts are still accepted, and the head makes 45 more of the largest. Ann then logs in, and undoes
  her mark on one of the largest.
- *Right answer.* 200 and 204. README.md says that in a full store, "Members can still log in, undo
  marks".
- *What it did.* Both got 507 `memory`, and again 10 seconds later. After a restart the undoing
  worked, but logging in still got 507 until `STET_MEMORY` was raised. If the head made ordinary
  posts of 200 words instead, logging in got 507 by the 450th, in four runs of four, while the head
  was still getting 201. Before the head posted, both requests worked.

### Known gaps, for the owner to decide
- **Should a full store's 507 be able to reveal a mark?** Eve marks her own post of 40 words, and
  edits it to have the 100 words of Bo's post. Once the store is full, she marks hers again. She got
  204 in all three runs where Ann had marked Bo's post, and 507 in one of the three where nobody had.
  In one more run she tried a marked post's words and an unmarked one's, and got 204 and 507. So it's
  a noisy hint that someone has marked a post, without who or how. Rule 7 has no exception for it.
- **Should a poster be able to rewrite required reading unnoticed?** The head requires Bo's post, and
  Ann opens it. Bo replaces its title and link. Cy's page pins the new text as `required`, Ann's next
  page doesn't bring it back, and nothing tells the head.
- **Should one member be able to break another's page with mentions?** With the daily limits lifted
  in a scratch build, a page of 60,000 unopened mentions was sent, and one of 90,000 got 507. That's
  180 days of one member's posts. README.md gives a way out, by opening them one at a time.
- **A spare account reveals marks.** A newcomer's `from_lab` for "zebrafish" showed the one unwanted
  mark on the one post with that word, and the head can make a newcomer at any time. Rule 7 already
  allows this.

### Tried, with nothing found
- 15,000 random steps of posts, edits, marks, corrections, weights, pins, joining, removal and kills,
  against a separate model written from README.md. Scores, ties, sections, checks and lists agreed.
- Edits racing marks, with six kills. A second server on the same data, data behind a link, a journal
  that was cut short, repeated idempotency keys, another reader's cursor, and reused `HEAD_NAME`s.
- Odd names, dates, paths and JSON. Each of 12,000 words and authors from random Unicode could be
  looked up by the text that was shown.
- A day of 2,000 posts, nearly all with the most words allowed (a page took 2 s), a check of 1,000 of
  them (1 s), 10,001 corrections, and joining a pool of 10,000 of the longest words and authors.
- Not tried: a real midnight, or a change of the clock. Later days were read by their dates.

## 2027-01-09, at 6eac405

The code hasn't changed since the review above, so its bugs stand. This one looked elsewhere.

### Bugs, worst first
Both need a small memory limit. Unlike bug 2 above, the head posts nothing.

**3. With a limit of 110M or less, nobody can log in once the store is nearly full.**
- *Input.* With `STET_MEMORY=100M`, 20 members make 1,900 ordinary posts of 200 words, and mark them
  until a mark gets 507, after about 28,000. One of them then logs in. For a quicker way, members
  post `largest_post` (test/run.stet) 190 times.
- *Right answer.* 200. README.md says that in a full store, "Members can still log in", and gives no
  least `STET_MEMORY`.
- *What it did.* 503 `unavailable`, also after a restart, for a newly appointed head, and after two
  members had gone. With the largest posts it began by the 171st, and posts were accepted until
  about the 190th. 64M and 110M did the same. Logging in worked at 112M and at six larger limits.

**4. With a limit of 192M or less, a full store can't undo a mark on one of the largest posts, and a
removed member's marks stay in the pool.**
- *Input.* With `STET_MEMORY=128M`, Ann marks 12 of the largest posts useful, and Bo marks them
  unwanted. Members post more of those until they get 507, after about 230. Ann undoes a mark, and
  the head removes Bo. Two minutes later it's restarted as it was, and then with `STET_MEMORY=1G` and
  a new `HEAD_NAME`. The new head reads `GET /filter`.
- *Right answer.* The undoing gets 204, since README.md says that members can still undo marks. The
  new head's `from_lab` has 0 unwanted, since NOTES.md says that a leaver's marks are taken out of
  the pool "shortly afterward", and rule 6 that the pool is the sum of its members' marks.
- *What it did.* Every undoing got 507, also after the first restart. The removal got 204, but the log
  said that `clean_up_removed` "is stuck", and the new head started from all 12 of Bo's marks. The
  pool came right once there was more memory. 150M did the same. At 192M only some undoings failed,
  and Bo's marks did go in the end. At 256M all was well, as it was at 128M for marks on posts with
  ordinary prose, even 10,000 bytes of it.

### Known gaps, for the owner to decide
- **Should a footnote's number or a circled letter make a different word or author?** Ann's filter
  scores "TaqMan", "TaqMan®" and "TaqMan™" at 243, but "TaqManⓇ" and "TaqMan¹" at 22, as unknown
  words. Her correction of "Ada Lovelace" applies to "Ada Lovelace*", but not to "Ada Lovelace¹",
  which is how journals print authors. The tests allow circled letters on purpose, though NOTES.md
  says that symbols are ignored.
- **Should a mark count text that its reader never saw?** Ann opens Bo's post "yeast", Bo edits it to
  "crypto", and Ann marks it useful. Her filter learns "crypto" and not "yeast", and nothing tells
  her. NOTES.md allows this.
- **Should a member be able to take a name that looks like another's?** An invited member joined as
  "grаce", with a Cyrillic "а", and their post's `posted_by` looks just like the head's.
- **Should authors be limited by the size of their spelling?** With 63 of the ligature U+FDFA in each
  author, one member's 500 posts took 400 MB, where README.md says 190. At 300M, a full store then
  couldn't undo a mark on one, as in bug 4. Correcting such an author by the text that's shown gets
  414. Nobody would post this by accident.

### Tried, with nothing found
- The built program with its clock moved: posting across midnight, and steps of days back and forward
  and of ten years, with restarts. Each post was on its own day's page, and pins were carried over.
- Data written by the builds at 3ab811a and 75e6cc7, also from a full store. Marks, counts,
  corrections and pins came through, and undoing every mark, with or without edits, left no counts.
- 15,000 of the largest edits in a minute, from 16 connections. Memory and the journal stayed small,
  and another member's posts were all accepted.
- 40 people joining at once, and then all reading a page of 2,000 posts at once (6 s in all).
- A journal that couldn't grow. The write got 507, and all that was acknowledged outlasted a kill.
- Removing and mentioning members under 28 odd names, paging by prefix through the longest authors,
  two readers with one idempotency key, the data's file modes, and secrets in the log.
