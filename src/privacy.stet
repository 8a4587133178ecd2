// Proves that what one reader marks, corrects, weights or opens makes no difference to what another
// is shown of a post or a word. Nothing calls this. Replies that walk a reader's rows, such as
// lists and whole pages, are left to scenes/privacy.tests, which compares two worlds.
import error
import ./counts { Counts, Percent, Verdict }
import ./features { Feature }
import ./feed
import ./filter_routes { TallyView }
import ./pages { Entry }
import ./post_routes { PostView }
import ./readers { Reader }
import ./state { State }

pub type Secret =
  | mark(Text, Verdict?)
  | correction(Feature, Counts?)
  | lab_weight(Percent)
  | opening(Text)

pub type Question = post(Text) | page_entry(Text) | counts(Feature)

type Answer = post(PostView) | page_entry(Entry) | counts(TallyView) | refused(error.Error)

fn answer(state: State, viewer: Reader, question: Question) -> Answer {
  match question {
    :post(id) =>
      :post(post_routes.view(state, viewer, id) catch refusal { return :refused(refusal) })
    :page_entry(id) => :page_entry(feed.entry_for(state, viewer, id))
    :counts(feature) => :counts(filter_routes.tally_view(state, viewer, feature))
  }
}

// `fails nothing` makes sure that a refusal is caught and compared too.
pub fn a_secret_changes_no_answer(
  edit state: State,
  owner: Reader,
  secret: Secret,
  viewer: Reader,
  question: Question,
) -> ProofOnly<Bool> fails nothing {
  require viewer.id != owner.id
  claim result

  before = answer(state, viewer, question)
  match secret {
    :mark(id, verdict) => state.set_mark(owner, id, verdict)
    :correction(feature, counts) => state.filters.correct(owner, feature, counts) catch _ {}
    :lab_weight(weight) => state.filters.set_lab_weight(owner, weight)
    :opening(id) => state.pins.open(owner, id)
  }

  after = answer(state, viewer, question)
  proof_only(identical(before, after))
}
