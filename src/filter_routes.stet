// The routes by which a reader inspects, corrects, weights and checks their filter.
import error
import json { Json }
import server/http { Request, Response, SignedIn }
import server/rules
import server/saved_state { Tx }
import server/verbs { Verbs }
import ./counts { Counts, Percent, Weighted }
import ./features { Feature, Kind }
import ./filter_check { Report }
import ./filters { Tally }
import ./readers { Reader }
import ./reads { PageSize, Trial, long_read }
import ./room
import ./scoring { Points }
import ./state { database, State }

const strongest_shown = 20

pub fn add_routes(edit router: http.Router<Text>) {
  router.read("GET /filter/:kind", list)
  router.read("GET /filter/:kind/:text", show)
  router.write("PUT /filter/:kind/:text/correction", correct)
  router.write("DELETE /filter/:kind/:text/correction", withdraw)
  router.write("PUT /filter/lab_weight", set_lab_weight)
  router.with(long_read, group => {
    group.read("GET /filter", summarize)
    group.read("GET /filter/check", show_check)
    group.read("GET /corrections", list_corrections)
  })
}

pub data TallyView is Json {
  kind: Kind,
  text: Text,
  counts: Weighted,
  points: Points,
  from_lab: Counts,
  marked: Counts,
  correction: Counts?,
}

// What all of a reader's tallies are weighted and scored by. A reply looks it up once.
data Scale { total: Tally, weight: Percent }

fn Scale.new(state: State, reader: Reader) -> Scale {
  Scale { total: state.filters.total(reader), weight: state.filters.lab_weight(reader) }
}

fn Scale.totals(self) -> Weighted { @total.counts(@weight) }

fn Scale.view(self, feature: Feature, tally: Tally) -> TallyView {
  TallyView {
    kind: feature.kind,
    text: feature.text,
    counts: tally.counts(@weight),
    points: scoring.word_points(tally.counts(@weight), @totals()),
    from_lab: tally.from_lab,
    marked: tally.marked,
    correction: tally.correction,
  }
}

fn Scale.views(self, rows: [(Feature, Tally)]) -> List<TallyView> {
  rows.map(((feature, tally)) => @view(feature, tally))
}

data Summary is Json {
  lab_weight: Percent,
  counts: Weighted,
  from_lab: Counts,
  marked: Counts,
  base_points: Points,
  most_useful: List<TallyView>,
  most_unwanted: List<TallyView>,
}

fn summarize(caller: SignedIn<Text>, request: Request) -> Summary {
  database.read(request, state => {
    reader = readers.of_caller(caller)
    scale = Scale(state, reader)
    views = scale.views(state.filters.extremes(reader, strongest_shown))
    Summary {
      lab_weight: scale.weight,
      counts: scale.totals(),
      from_lab: scale.total.from_lab,
      marked: scale.total.marked,
      base_points: scoring.base_points(scale.totals()),
      most_useful: views.last_items(strongest_shown).reversed().filter(item => item.points > 0),
      most_unwanted: views.first_items(strongest_shown).filter(item => item.points < 0),
    }
  })
}

data Search is http.Query { prefix: Text = "", from: Text = "", limit: PageSize = 100 }
data TallyList is Json { items: List<TallyView>, next: Text? }

fn list(caller: SignedIn<Text>, request: Request, kind: Kind, search: Search) -> TallyList {
  database.read(request, state => {
    reader = readers.of_caller(caller)
    start = Feature { kind, text: features.spelling(kind, search.prefix) }
    page = state.filters.tallies_page(reader, start, search.from, search.limit)
    TallyList { items: Scale(state, reader).views(page.items), next: page.next }
  })
}

fn feature_named(kind: Kind, text: Str) -> Feature {
  features.named(kind, text)
    else fail error.new(404, "filters don't count that", code: "not_counted")
}

fn show(caller: SignedIn<Text>, request: Request, kind: Kind, text: Str) -> TallyView {
  feature = feature_named(kind, text)
  database.read(request, state => tally_view(state, readers.of_caller(caller), feature))
}

pub fn tally_view(state: State, reader: Reader, feature: Feature) -> TallyView {
  Scale(state, reader).view(feature, state.filters.tally(reader, feature))
}

type CorrectedCount = Int where 0 <= it <= 1_000_000_000
data Correction is Json { useful: CorrectedCount, unwanted: CorrectedCount }

fn correct(
  caller: SignedIn<Text>,
  request: Request,
  kind: Kind,
  text: Str,
  new: Correction,
) -> Response {
  feature = feature_named(kind, text)
  correction = Counts { useful: new.useful, unwanted: new.unwanted }
  room.add(request, caller, (state, tx) => save_correction(edit state, tx, feature, correction))
}

fn withdraw(caller: SignedIn<Text>, request: Request, kind: Kind, text: Str) -> Response {
  feature = feature_named(kind, text)
  room.write_even_if_full(request, rules.caller(caller), (state, tx) => {
    save_correction(edit state, tx, feature, none)
  })
}

fn save_correction(edit state: State, tx: Tx, feature: Feature, correction: Counts?) -> Response {
  reader = readers.of_change(tx)
  state.filters.correct(reader, feature, correction)
  http.json_of(200, tally_view(state, reader, feature))
}

fn list_corrections(caller: SignedIn<Text>, request: Request) -> TallyList {
  database.read(request, state => {
    reader = readers.of_caller(caller)
    corrected = state.filters.corrected_tallies(reader)
    TallyList { items: Scale(state, reader).views(corrected), next: none }
  })
}

data NewWeight is Json { percent: Percent }

fn set_lab_weight(caller: SignedIn<Text>, request: Request, new: NewWeight) -> Response {
  room.write_even_if_full(request, rules.caller(caller), (state, tx) => {
    state.filters.set_lab_weight(readers.of_change(tx), new.percent)
    http.empty(204)
  })
}

fn show_check(caller: SignedIn<Text>, request: Request, trial: Trial) -> Report {
  database.read(request, state => {
    reader = readers.of_caller(caller)
    filter_check.report(state.trying(reader, trial.lab_weight), reader)
  })
}
