// Sends someone's ties and unties to the server. The tab sends its mutations in order, so nothing
// here waits in a queue, where it would lose its place to a later untie or hand-in.
import widgets/dialog
import ../../share/ties
import ../../share/ties { Tie }
import ../../share/wording
import ../../src/answers
import ./refusals { refusal_queue }

pub helper tie_sender(id: Text, wells_revision: Int, refusals: refusal_queue) {
  // A clash joins the queue of refusals. The page shows any other failure as a notice.
  pub action tie(wanted: Tie, replacing: List<Tie>) {
    overlap if running

    await Server.answers.tie(id, wells_revision, wanted, replacing) catch error {
      if error.code != ties.clash_code { fail error }
      refusals.add(wanted)
    }
  }

  pub fn untie(unwanted: Tie) { Server.answers.untie(id, wells_revision, unwanted) }

  // What's sent is fixed before the question, since another tab may change the ties or the wells.
  pub action ask_to_untie_downward(first: Tie, below: List<Tie>) {
    overlap if running

    revision_seen = copy wells_revision
    codes = ([first] + below).map(it => it.code())
    if await dialog.confirm(
      "Untie these {codes.size} ties?",
      detail: "{wording.listed(codes)} will be untied.",
      accept: "Untie them",
      is_destructive: true,
    ) {
      Server.answers.untie(id, revision_seen, first, below)
    }
  }
}
