// What's said of a job that runs on the simulated machine. `joined` has the arguments of `--same`.
import ./account
import ./inference
import ./same
import ./simulated { Machine }
import ./story
import ./wildcard { Wildcard }

pub fn wildcards_of(joined: [Text]) -> List<Wildcard> {
  joined.map(text => { wildcard.parse(text) else panic("{text} has one star") })
}

pub fn account_of(job: fn(edit Machine), run_count: Size = 3, joined: [Text] = []) -> Text {
  runs = simulated.runs(run_count, job).map(run => same.join(run, wildcards_of(joined)))
  account.write(inference.infer(runs))
}

// Returns the sentences of the summary.
pub fn story_of(job: fn(edit Machine), seed: Int = 1, joined: [Text] = []) -> List<Text> {
  runs = simulated.runs(3, job, seed).map(run => same.join(run, wildcards_of(joined)))
  story.sentences(inference.infer(runs))
}
