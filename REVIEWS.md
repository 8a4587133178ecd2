# Reviews

## 2027-01-09, at 661d054

### Bugs, worst first

**1. A member whose name is an email address can't be removed or mentioned.**
- *Input.* With a good invitation, `POST /join` with the name `ann@lab.example`. It gets 201, she can
  log in, and `GET /members` lists her. Then the head sends `DELETE /members/ann@lab.example`, and Bo
  sends `POST /posts` with `"mentions": ["bo", "ann@lab.example"]`.
- *Right answer.* 204, and she's shut out, since README.md says that a head removes a member. 201,
  and the post is pinned for her, since SPEC.md says that direct mentions always appear, and NOTES.md
  only refuses an unknown name. If such names aren't allowed, it's joining that should be refused.
- *What it did.* The removal got 404 `not_found`, also with `%40`, and also from a new head after a
  restart. She stayed in the lab and read its later posts, and only she can end that. The post got
  400 `mentions[1]: isn't in the lab`. Joining as `cy@lab` or `eve@` did the same. `@dee` was fine,
  and so was a head whose `HEAD_NAME` is an address.

**2. In a full store, the head's posts can stop members from logging in and undoing marks.**
- *Input.* With `STET_MEMORY=300M`, Ann marks a few of the largest posts (`largest_post` in
  test/run.stet), and members post more of those until they get 507, after about 580. The head's
  posts are still accepted, and the head makes 45 more of the largest. Ann then logs in, and undoes
  her mark on one of the largest.
- *Right answer.* 200 and 204. README.md says that in a full store, "Members can still log in, undo
  marks".
- *What it did.* Both got 507 `memory`, and again 10 seconds later. After a restart the undoing
  worked, but logging in still got 507 until `STET_MEMORY` was raised. If the head made ordinary
  posts of 200 words instead, logging in got 507 by the 450th, in four runs of four, while the head
  was still getting 201. Before the head posted, both requests worked.

### Known gaps, for the owner to decide
- **Should a full store's 507 be able to reveal a mark?** Eve marks her own post of 40 words, and
  edits it to have the 100 words of Bo's post. Once the store is full, she marks hers again. She got
  204 in all three runs where Ann had marked Bo's post, and 507 in one of the three where nobody had.
  In one more run she tried a marked post's words and an unmarked one's, and got 204 and 507. So it's
  a noisy hint that someone has marked a post, without who or how. Rule 7 has no exception for it.
- **Should a poster be able to rewrite required reading unnoticed?** The head requires Bo's post, and
  Ann opens it. Bo replaces its title and link. Cy's page pins the new text as `required`, Ann's next
  page doesn't bring it back, and nothing tells the head.
- **Should one member be able to break another's page with mentions?** With the daily limits lifted
  in a scratch build, a page of 60,000 unopened mentions was sent, and one of 90,000 got 507. That's
  180 days of one member's posts. README.md gives a way out, by opening them one at a time.
- **A spare account reveals marks.** A newcomer's `from_lab` for "zebrafish" showed the one unwanted
  mark on the one post with that word, and the head can make a newcomer at any time. Rule 7 already
  allows this.

### Tried, with nothing found
- 15,000 random steps of posts, edits, marks, corrections, weights, pins, joining, removal and kills,
  against a separate model written from README.md. Scores, ties, sections, checks and lists agreed.
- Edits racing marks, with six kills. A second server on the same data, data behind a link, a journal
  that was cut short, repeated idempotency keys, another reader's cursor, and reused `HEAD_NAME`s.
- Odd names, dates, paths and JSON. Each of 12,000 words and authors from random Unicode could be
  looked up by the text that was shown.
- A day of 2,000 posts, nearly all with the most words allowed (a page took 2 s), a check of 1,000 of
  them (1 s), 10,001 corrections, and joining a pool of 10,000 of the longest words and authors.
- Not tried: a real midnight, or a change of the clock. Later days were read by their dates.
