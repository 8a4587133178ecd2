# A Reading Feed That Learns

The members of a research lab recommend more papers than any of them can read. This HTTP service
keeps those posts, and gives each member a daily page that separates their likely reads from the
rest. It learns from the posts that they mark as useful or unwanted, with a naive Bayes filter of
their own. The page shows the words and authors that placed each post, and a reader can correct the
counts behind them. Posts that mention you, and the lab head's required reading, are always shown.

## Running it

    stet build
    HEAD_NAME=grace HEAD_PASSWORD='a long password' tmp/main

It listens on 127.0.0.1:8080, and keeps its data in data/. `HOST`, `PORT` and `DATA` change those.
`HEAD_NAME` and `HEAD_PASSWORD` add the lab head, and are only needed the first time. To appoint
another head, start it with a name that hasn't been used. The new head can then remove the former
one.

## A first page
Run these in another shell, with curl and Python. First the head logs in, and invites Ann:

    U=127.0.0.1:8080
    field() { python3 -c "import json, sys; print(json.load(sys.stdin)['$1'])"; }
    HEAD=$(curl -s $U/login --json '{"name": "grace", "password": "a long password"}' | field token)
    CODE=$(curl -s -X POST $U/invitations --oauth2-bearer $HEAD | field invitation)
    ANN=$(curl -s $U/join --json '{"name": "ann", "password": "another long one", "invitation": "'$CODE'"}' | field token)

The head posts two papers. Ann marks one as useful, and the other as unwanted:

    post() { curl -s $U/posts --oauth2-bearer $HEAD --json "$1" | field id; }
    CUTS=$(post '{"title": "Graph cuts", "abstract": "We segment images.", "authors": ["Ada Lovelace"]}')
    GENES=$(post '{"title": "Yeast genes", "abstract": "We sequence strains.", "authors": ["Louis Pasteur"]}')
    curl -s -X PUT $U/posts/$CUTS/mark --oauth2-bearer $ANN --json '{"verdict": "useful"}'
    curl -s -X PUT $U/posts/$GENES/mark --oauth2-bearer $ANN --json '{"verdict": "unwanted"}'

Three more papers arrive, and Ann reads her page. It's JSON, so this prints a line for each post:

    FLOWS=$(post '{"title": "Graph flows", "abstract": "We segment images.", "authors": ["Ada Lovelace"]}')
    CELLS=$(post '{"title": "Yeast cells", "abstract": "We sequence strains.", "authors": ["Louis Pasteur"]}')
    STARS=$(post '{"title": "Dark matter", "abstract": "We weigh galaxies.", "authors": ["Vera Rubin"]}')
    curl -s $U/pages/today --oauth2-bearer $ANN | python3 -c "
    import json, sys
    page = json.load(sys.stdin)
    for section in 'pinned', 'likely', 'uncertain', 'rest':
        for post in page[section]:
            words = [reason['text'] for reason in post['score']['decided_by']]
            print(section, post['title'], post.get('mark', 'unmarked'), post['score']['points'], words, sep=' | ')"

Her filter has sorted two of them by their words and authors, and offers the third to learn from:

```text
likely | Graph cuts | useful | 345 | ['ada lovelace', 'cuts', 'graph', 'images', 'segment']
likely | Graph flows | unmarked | 276 | ['ada lovelace', 'graph', 'images', 'segment']
uncertain | Dark matter | unmarked | 0 | []
rest | Yeast cells | unmarked | -276 | ['louis pasteur', 'sequence', 'strains', 'yeast']
rest | Yeast genes | unwanted | -345 | ['louis pasteur', 'genes', 'sequence', 'strains', 'yeast']
```

She does want to read about yeast, so she corrects that word's counts:

    curl -s -X PUT $U/filter/word/yeast/correction --oauth2-bearer $ANN --json '{"useful": 5, "unwanted": 0}'

The reply shows what the word is now worth, where it was -69 points:

```text
{"kind":"word","text":"yeast","counts":{"useful":5,"unwanted":0},"points":179,"from_lab":{"useful":0,"unwanted":0},"marked":{"useful":0,"unwanted":1},"correction":{"useful":5,"unwanted":0}}
```

## Routes
All but joining, logging in and `GET /healthz` need a bearer token. `KIND` is `word` or `author`. A
list has 100 items at a time, or your `limit` of 1 to 1,000. If there are more, it returns `next`,
which you pass back as `?from=`. Members and corrections are listed whole.

| Route | What it does |
|-|-|
| `POST /invitations` | The head gets a code, which works once within a week |
| `POST /join`, `/login`, `/logout` | Take `name` and `password`, and `invitation` to join. Logging out takes nothing |
| `GET /members` | Lists the lab |
| `DELETE /me`, `/members/NAME` | A member leaves, sending `password` unless they've just logged in, or a head removes a member or an earlier head |
| `POST /posts` | Takes `title`, `abstract` and `authors`, and optionally `link` and `mentions`, a list of members' names |
| `GET /posts/ID` | Shows a post, with your score for it |
| `POST /posts/ID/open` | The same, and records that you've opened it |
| `PUT /posts/ID` | Its poster replaces its `title`, `abstract`, `authors` and `link`, and is shown the result. Leaving out `link` removes it, and `mentions` gets 400 |
| `PUT`, `DELETE /posts/ID/mark` | Marks it with a `verdict` of `useful` or `unwanted`, or undoes that |
| `PUT`, `DELETE /posts/ID/required` | The head makes it required reading, or drops it |
| `GET /pages/today`, `/pages/2027-03-01` | Your page for a day, in UTC. `?lab_weight=N` tries a weight |
| `GET /marks`, `/corrections` | List yours |
| `GET /filter` | Your `lab_weight`, your totals, and your 20 strongest words and authors each way |
| `PUT /filter/lab_weight` | Sets your weight to `percent`, a whole number from 0 to 100 |
| `GET /filter/check` | How your filter would have sorted the posts that you've marked. `?lab_weight=N` tries a weight |
| `GET /filter/KIND?prefix=`, `/filter/KIND/TEXT` | Your `counts`: `marked` plus your weight's share of `from_lab`, unless there's a `correction` |
| `PUT`, `DELETE /filter/KIND/TEXT/correction` | Sets `useful` and `unwanted` counts in place of those, unweighted, or withdraws them |

## How a page is sorted
- `pinned` has required reading and the posts that mention you, earliest first. They come back each
  day until you open them. A post that's required on a later day is on that day's page too, and
  comes back until you open it again.
- `uncertain` has up to three unmarked posts that score within 220 points of 0, closest first. If
  too few do, the closest are still offered, one for every five unmarked posts that aren't pinned.
- `likely` has the other posts that score above 0, and `rest` has what's left. Your own mark on a
  post overrules its score.

Any day's page is sorted by your filter as it is now.

A score uses your `counts`, which aren't rounded, so at a weight of 25 the lab's 7 count as 1.75.

Let U and W be your useful and unwanted totals, each plus one, and N be U + W. A post starts with
100 ln(U / W) `base_points`. A word or author that was in u useful posts and w unwanted ones is
worth 100 ln((uN/U + 2) / (wN/W + 2)) points. The post's 15 strongest are added to its score, and
are all listed in `decided_by`, strongest first. Among those of equal strength, a positive one and a
negative one take turns, positive first, until one sign runs out and the rest follow. Within a sign,
authors come before words, and each go in the byte order of their `text`. That ranking also chooses
the 15.

In an author's name, the raised digits ⁰ to ⁹ are punctuation, also when you look one up or correct
it. So "Ada Lovelace¹,²" counts as "Ada Lovelace", though it's shown as it was sent. **Ordinary
digits and raised letters are part of a name,** so "Ada Lovelace1" and "Ada Lovelaceᵃ" are other
people. In a word, a raised digit is a digit, so "yeast¹" is "yeast1". Circled letters count as
letters, so "TaqManⓇ" is a different word from "TaqMan" and "TaqMan®".

## What a newcomer starts from
A newcomer, or a new head, gets a copy of the lab's pooled counts, which are the sum of its members'
marks. It has the pool's total, its 10,000 commonest words and its 10,000 commonest authors.

They may inspect all of it. It names no reader, but **it can reveal people's marks**. In a lab of
two, it shows what the other member has marked. In any lab, a head can join twice under spare names,
and compare the two copies to see how a post was marked in between.

### Choosing a lab weight
That copy can outvote your own marks if your interests differ. Your lab weight says how much of it
counts, from 0 to 100 percent, and starts at 100. Once you've marked some posts each way, check a
few weights, try the best on a page, and then set it:

    for N in 100 50 25 10 0; do curl -s "$U/filter/check?lab_weight=$N" --oauth2-bearer $ANN; echo; done
    curl -s "$U/pages/today?lab_weight=25" --oauth2-bearer $ANN
    curl -s -X PUT $U/filter/lab_weight --oauth2-bearer $ANN --json '{"percent": 25}'

A good weight has most of `useful` in `likely`, and most of `unwanted` in `rest`. Trying one saves
nothing, and setting one loses nothing, so you can always go back.

The check takes the first 1,000 posts that `GET /marks` lists, and scores each as if you'd undone
its mark. Above 0 is `likely`, and anything else is `rest`, pinned or not. `misplaced` has up to 20
that fell on the wrong side, farthest from 0 first, with the words that you might correct.

**The check only knows the posts that you marked.** If a post that you'd have wanted went to `rest`
and you never marked it, the check can't count that against the filter. So mark some from `rest`
too.

**A check flatters a high weight if colleagues marked the same posts before you joined.** It undoes
only your own mark, and theirs stay in `from_lab`.

## Editing a post
Whoever made a post can put it right, on any day, by sending the whole of it again without its
mentions:

    curl -s -X PUT $U/posts/$CUTS --oauth2-bearer $HEAD --json '{"title": "Minimum cuts", "abstract": "We segment images.", "authors": ["Ada Lovelace"]}'

Everyone then sees the new text, scored by its new words. **An edit changes nobody's counts.** A
mark goes on counting the words and authors that the post had when it was marked, for you and in the
pool, and undoing it takes back just those. To count the new ones in their place, mark the post
again, with either verdict.

**Nothing shows that a post was edited,** even if it's required reading or you've just read it, and
a pinned post that you've opened doesn't come back. So if it's edited between your reading and your
marking it, your mark counts text that you never saw.

## Limits
A member may post 500 times a day, and the lab 2,000. A post may have 1,000 bytes of title, 10,000
of abstract, 2,000 of link, 200 authors of 200 bytes each and 1,000 mentions. A page shows the first
five authors. A reader may have 10,000 corrections, with counts of up to 1,000,000,000.

A member's name may be an email address, but nothing checks that it's theirs. **Names may look
alike:** someone can join as "grаce", with a Cyrillic "а", and their posts will seem to be grace's.

### When the store is full
All the data is kept in memory, and posts are never deleted to make room. One member's 500 a day can
take 190 MB, and contrived text can take more: it was 400 MB with authors made of ligatures. An
edited post's old words stay for as long as a mark counts them.

The store is full once it comes within 16 MB of 70% of the server's memory limit, and stays full
until 4 MB has been freed. Posting, editing, marking, correcting, opening, requiring, inviting and
joining then get 507, for the head too, and a page of several megabytes may get 503. Members can
still log in, undo marks, withdraw corrections, change their weight, check their filter, leave, and
read posts and most pages. The head can still drop required reading and remove members, whose marks
leave the pool. A store that an earlier release overfilled, or whose limit you've lowered, may need
more memory first.

Open connections take memory too, so a large enough burst of them may make a full store refuse an
undoing for a while.

Every mark is refused alike, so a refusal doesn't show what others have marked. But everyone's data
takes room, so **the moment when the store fills, or has room again, isn't private**.

To give it more memory, restart it with a larger `STET_MEMORY`, as in `STET_MEMORY=4G tmp/main`.
Without that setting, the limit is the container's, or else all of the machine's memory. **The limit
has to be at least 256M.** With less, the server says so and exits, without touching the data.

At 256M, joining gets 500 once the pool has 10,000 of the longest authors made of ligatures. Joining
such a lab takes more memory.

### When a page has too many mentions
`pinned` is one list with no cap, but one request gets 30 seconds and 256 MB. On a four-core
machine, a page with 70,000 ordinary unopened mentions was sent, and one with 100,000 got 507. One
with 14,000 of the largest posts took about 25 seconds. One member can add 500 a day.

The way out is to ask for an earlier day's page, which has only the mentions up to that day, and
open its pinned posts with `POST /posts/ID/open`. They then leave every later page.

### Upgrading
Data from before posts could be edited is upgraded as it's opened. The earlier release then refuses
it, so take a backup first if you may want to go back.

## What's proved, and what isn't
In short, the counting, the pins and the sums behind a score are proved. The handling of requests,
text and memory is only tested. The numbers below are those of the rules in NOTES.md.

The proofs trust the libraries that store the data and keep the accounts. They say what a request
does if it goes through, and **not that it will go through**: it could still panic, run out of
memory or be refused by a full store.

### Proved for every route and job
- Your marked counts, and the pool's, are the sum of the marks that stand, each by the words and
  authors that its post had when it was marked. So undoing a mark restores them, whatever came
  between (1, 6).
- Every mark and pin is on a post, and a mention has its post's day (3).
- While you're in the lab, nobody else changes your filter or opens a post for you, and your
  mentions stay.
- Nobody posts as you, or changes a post of yours (10). A post stays, with its poster and its day.
- Only a head invites people or requires reading, and a head's number in the order of appointments
  never changes.

The first two hold of a new lab and are kept by every change, but nothing recounts data that's
already saved. The other three, and that the pool's total follows the marks, are also checked on
every change.

### Proved of the functions that the routes call
- **Marks (1, 2).** A mark moves your `marked` counts and the pool's by exactly one, in total and
  for its post's words and authors. It moves no others.
- **Edits (1, 2, 5, 10).** Only the poster can edit a post. It then has the words and authors that
  a new post of that text would, and no mark, count, pin or other post changes.
- **Corrections (2).** One stands in for your whole count for its word or author, at any weight, and
  changes nothing else. The limit of 10,000 never stops you from changing or withdrawing one.
- **Weights (2, 8, 9).** Without a correction, a count is exactly `marked` plus your weight's share
  of `from_lab`. Setting or trying a weight changes nothing else. Changing it back loses nothing, if
  one mark, undoing or correction came between.
- **Checks (9).** A checked post gets exactly the score and explanation that undoing its mark would
  give. It's counted once, by that score, and is only in `misplaced` if that's on the wrong side of
  0.
- **Newcomers and leavers (6).** A newcomer gets exactly the pool's counts, in total and for its
  commonest words and authors. Deleting a leaver's data doesn't finish while a mark of theirs
  stands.
- **Pages (3, 4).** A day's page has each of that day's posts once, and from other days only the
  pinned posts that are due. Mentions and required reading are pinned whatever they score, and come
  back until they're opened, or the head drops the reading. Opening one stops no other from coming
  back. A post that's accepted mentions every member in its `mentions`.
- **Scores (5).** A score is your base points plus the points of the words that are shown. Those are
  the post's strongest, by your own counts, and their order in the post makes no difference.
- **Privacy (7).** Another reader's mark, correction, weight or opening makes no difference to a
  post as you're shown it, to its score, mark and pin on your page, or to your counts for one word
  or author. That doesn't cover the copy of the pool that you get on joining, how long a reply
  takes, or whether a full store refuses a write.

The compiler also checks who calls those functions, by the list at the top of src/main.stet. So
showing, ignoring or editing a post teaches a filter nothing (2), and a trial weight is never saved
(7, 9). Only the routes that are listed there use the write that a full store lets through (12).

### Only tested
- **Requests.** Each handler calls those functions with its own caller, day and body, so that
  everyone who joins gets the copy of the pool. A valid request is accepted, the limits on posts and
  corrections are counted rightly, and the JSON is right, including `posted_by` and an edit's text.
- **Words and order.** Text is split, authors are spelled, points are worked out, ties are ranked
  and uncertain posts are chosen as described. Pinned posts come earliest first.
- **Weights and checks (8, 9).** Longer sequences of steps lose nothing. A whole page or check with
  a trial weight is the one that setting it gives. A check gets the first 1,000 marks, and its reply
  has all of the 20 worst, in order.
- **Members (11).** They're found by name, only the right people can remove them, and a leaver's
  data and weight are deleted soon.
- **Privacy (7).** Strangers are refused. Lists, the filter's summary, checks, whole pages and
  an edit's reply show nothing of another reader's.
- **A full store (12, 13).** It refuses every addition, whatever others have marked, and still
  serves logins, undoing, weights and leaving. The built program is filled at 256M and 300M, and
  refuses to start with less. **A full disk is another matter, and those two rules aren't tested
  for it.**
- **Saved data.** It survives races, crashes and restarts, and data from earlier releases opens. An
  edited post's old words are deleted once no mark counts them.

### Running the proofs and the tests

    stet prove --thorough
    stet test --thorough --scripts

The tests compare the server with a plain model of the lab, with pools of up to 400 marks. They also
run a full day of the largest posts through the built program, and check 250 of them in a full
store.

A check of 1,000 of the largest posts took 1.5 to 4 seconds on a four-core machine. Those commands
leave that test out, since it's slow to set up. To run it, after `stet build`:

    P=$PWD; (cd $(mktemp -d) && PROGRAM=$P/tmp/main PORT=8099 URL=http://127.0.0.1:8099 stet run $P/slow/largest_check.stet)
