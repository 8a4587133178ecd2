# A Reading Feed That Learns

An HTTP service for one research lab. Members post papers, and mark the ones that they find useful
or unwanted. Each reader's own naive Bayes filter then sorts their daily page, and shows the words
and authors that placed each post.

## Running it

    stet build
    HEAD_NAME=grace HEAD_PASSWORD='a long password' tmp/main

It listens on 127.0.0.1:8080, and keeps its data in data/. `HOST`, `PORT` and `DATA` change those.
`HEAD_NAME` and `HEAD_PASSWORD` add the lab head, and are only needed the first time. To appoint
another head, start it with a name that hasn't been used.

The head logs in, and invites Ann, who posts a paper, marks it and looks at what that taught:

    U=127.0.0.1:8080
    field() { python3 -c "import json, sys; print(json.load(sys.stdin)['$1'])"; }
    HEAD=$(curl -s $U/login --json '{"name": "grace", "password": "a long password"}' | field token)
    CODE=$(curl -s -X POST $U/invitations --oauth2-bearer $HEAD | field invitation)
    ANN=$(curl -s $U/join --json '{"name": "ann", "password": "another long one", "invitation": "'$CODE'"}' | field token)
    ID=$(curl -s $U/posts --oauth2-bearer $ANN --json '{"title": "Graph cuts", "abstract": "We cut graphs.", "authors": ["Ada Lovelace"], "mentions": ["grace"]}' | field id)
    curl -X PUT $U/posts/$ID/mark --oauth2-bearer $ANN --json '{"verdict": "useful"}'
    curl $U/pages/today --oauth2-bearer $ANN
    curl $U/filter/author/Ada%20Lovelace --oauth2-bearer $ANN
    curl -X PUT $U/filter/word/graph/correction --oauth2-bearer $ANN --json '{"useful": 0, "unwanted": 5}'

## Routes
All but joining, logging in and `GET /healthz` need a bearer token. `KIND` is `word` or `author`. A
list that has more returns `next`, which you pass back as `?from=`, with an optional `limit`.

| Route | What it does |
|-|-|
| `POST /invitations` | The head gets a code, which works once within a week |
| `POST /join`, `/login`, `/logout` | Take `name` and `password`, and `invitation` to join. Logging out takes nothing |
| `GET /members` | Lists the lab |
| `DELETE /me`, `/members/NAME` | A member leaves, sending `password` unless they've just logged in, or the head removes one |
| `POST /posts` | Takes `title`, `abstract` and `authors`, and optionally `link` and `mentions`, a list of members' names |
| `GET /posts/ID` | Shows a post, with your score for it |
| `POST /posts/ID/open` | The same, and records that you've opened it |
| `PUT`, `DELETE /posts/ID/mark` | Marks it with a `verdict` of `useful` or `unwanted`, or undoes that |
| `PUT`, `DELETE /posts/ID/required` | The head makes it required reading, or drops it |
| `GET /pages/today`, `/pages/2027-03-01` | Your page for a day, in UTC |
| `GET /marks`, `/corrections` | List yours |
| `GET /filter` | Your totals, and your 20 strongest words and authors each way |
| `GET /filter/KIND?prefix=`, `/filter/KIND/TEXT` | Your counts: `from_lab` plus `marked`, unless there's a `correction` |
| `PUT`, `DELETE /filter/KIND/TEXT/correction` | Sets `useful` and `unwanted` counts in place of those, or withdraws them |

## How a page is sorted
- `pinned` has required reading and the posts that mention you. They come back each day until you
  open them.
- `uncertain` has up to three unmarked posts, those whose scores are closest to 0.
- `likely` has the other posts that score above 0, and `rest` has what's left. Your own mark on a
  post overrules its score.

Let U and W be your useful and unwanted totals, each plus one, and N be U + W. A post starts with
100 ln(U / W) `base_points`. A word or author that was in u useful posts and w unwanted ones is worth
100 ln((uN/U + 2) / (wN/W + 2)) points. The post's 15 strongest are added to its score, and are all
listed in `decided_by`.

## What's proved, and what isn't
Proved, taking the store's word for its tables:
- Making, changing or undoing a mark moves that reader's and the pool's totals, and their counts for
  the post's words and authors, by exactly one. It moves no other count, correction or mark. So
  undoing a mark restores the reader's counts, even if another mark came between.
- Only marking, undoing and a member's leaving can set a mark. Showing, opening or ignoring a post
  can't.
- A day's page has each of that day's posts. Those that are required, or have a stored mention of
  the reader, are pinned whatever they score, and so is older required reading that they've never
  opened. Sharing posts among the sections loses and repeats none.
- A score is its base points plus the points of the words that are shown. Those are the post's
  strongest, and are shown with the reader's own counts.

Checked on every change: only a filter's reader changes it, a post never changes, a mention stays
while its member does, only the head invites or requires, and the pool's total follows the marks.

Only tested: splitting text into words, the formula for points, a newcomer's copy of the pool,
corrections, the choice of uncertain posts, storing a post's mentions, carrying over mentions and
opened posts, the JSON that's sent, who may read what, and recovery from crashes. The tests compare
the server with a plain model, and run a full day of the largest posts through the built program.
