// The smallest failing version so far. Cuts are proposed elsewhere, and only this module accepts
// them.
import ./cause
import ./messages
import ./runner { Crash, Limits, Outcome, Setup }
import ./script { Script, Version, size_of }
import ./seeds

pub data Cut { description: Text, size_before: Size, size_after: Size }

pub type Progress {
  pub readonly original: List<u8>,
  pub readonly original_crash: Crash,
  pub readonly best: Script,
  pub readonly best_crash: Crash,
  pub readonly cuts: List<Cut>,
  pub readonly setup: Setup,  // as the user asked, but with the limits for a candidate's run
}
  // The best version raised the same kind of error as the original, from the same statement.
  claim @best_crash.kind == @original_crash.kind and @best_crash.group == @original_crash.group
  claim messages.reads_alike(@original_crash, @best_crash)
  claim if @best is :cut(version) {
    version.origins.get(@best_crash.place) == @original_crash.place
  }
  // It has each kept statement as it was written, and ran it if the original did.
  claim if @best is :cut(version) {
    cause.holds(@setup.watch, @original_crash, version, @best_crash)
  }
  // With --exact, a partner sees the user's own message and values, however many cuts were made.
  claim if @setup.watch.exact {
    @best_crash.message == @original_crash.message and @best_crash.held == @original_crash.held
  }
  // Only the original itself goes by its own line numbers.
  claim if @best is :original(source) { source == @original and @best_crash == @original_crash }
  claim (@best is :original(_)) == @cuts.is_empty()
  // Every cut made the script smaller, and they lead from the original to the best with no gap.
  claim every cut in @cuts { cut.size_after < cut.size_before }
  claim every i in 1..@cuts.size { @cuts[i].size_before == @cuts[i - 1].size_after }
  claim if not @cuts.is_empty() {
    @cuts[0].size_before == size_of(@original) and @cuts[@cuts.size - 1].size_after == @best.size()
  }

// The original didn't crash, so there's nothing to look for.
pub data NoCrash { outcome: Outcome }

// The original doesn't crash in just one way, so no version could be held to it exactly.
pub data UnsteadyCrash {}

pub fn Progress.start(source: [u8], setup: Setup) -> Progress {
  // Every script that crashes is taken on, within the limits that were asked for, unless --exact
  // finds that two of its runs differ.
  claim before runner.run(ran, given) { ran == source and given == setup }

  claim if fails {
    any runner.run(_, _) returned outcome {
      if outcome is :crashed(first) {
        setup.watch.exact and any runner.run(_, _) returned other { not is_repeat_of(first, other) }
      }
    }
  }

  // With --exact it gets as many runs as a version would, and they all agree.
  claim if not setup.watch.exact { runner.run.calls.size == 1 }
  claim if succeeds and setup.watch.exact {
    runner.run.calls.size == (if result.original_crash.may_see_set_order { 20 } else { 3 })
      and every runner.run(_, _) returned outcome { is_repeat_of(result.original_crash, outcome) }
  }

  claim if succeeds {
    result.original == source
      and result.setup.watch == setup.watch
      and result.setup.path == setup.path
      and result.cuts.is_empty()
      and any runner.run(ran, _) returned outcome {
        ran == source and outcome == :crashed(result.original_crash)
      }
  }

  // A candidate has the steps and the memory to do what the original did, within the same limits.
  claim if succeeds {
    result.original_crash.steps <= result.setup.limits.steps <= setup.limits.steps
      and result.setup.limits.time <= setup.limits.time
      and result.setup.limits.megabytes == setup.limits.megabytes
  }

  started = Clock.monotonic()
  outcome = runner.run(source, setup)
  :crashed(crash) = outcome else fail NoCrash { outcome }
  time = Clock.monotonic() - started
  if setup.watch.exact and not is_steady(source, setup, crash) { fail UnsteadyCrash {} }

  Progress {
    original: copy source,
    original_crash: crash,
    best: :original(copy source),
    best_crash: crash,
    cuts: [],
    setup: Setup { ..setup, limits: candidate_limits(setup.limits, crash.steps, time) },
  }
}

spec fn is_repeat_of(first: Crash, outcome: Outcome) -> Bool {
  outcome is :crashed(crash)
    and (crash.kind, crash.group, crash.place) == (first.kind, first.group, first.place)
    and (crash.message, crash.held) == (first.message, first.held)
}

fn is_steady(source: [u8], setup: Setup, first: Crash) -> Bool {
  claim result == every runner.run(_, _) returned outcome { is_repeat_of(first, outcome) }
  claim if result { runner.run.calls.size == repeats_after(first) }

  for _ in 0..repeats_after(first) {
    :crashed(crash) = runner.run(source, setup) else return false
    is_same_error =
      crash.kind == first.kind and crash.group == first.group and crash.place == first.place
    if not is_same_error or crash.message != first.message or crash.held != first.held {
      return false
    }
  }

  true
}

// Many cuts make a loop endless. A candidate has less to do than the original, so there's no need
// to wait for the full limits before giving up on it.
fn candidate_limits(limits: Limits, original_steps: Size, original_time: Duration) -> Limits {
  claim result.steps <= limits.steps

  // A version that takes as many steps as the original isn't cut off.
  claim if original_steps <= limits.steps { original_steps <= result.steps }
  claim result.megabytes == limits.megabytes and result.time <= limits.time
  claim if original_time >= 0s { result.time >= min(limits.time, original_time + 3s) }

  Limits {
    ..limits,
    steps: min(limits.steps, 2 * original_steps + 10_000),
    time: min(limits.time, original_time * 4 + 3s),
  }
}

pub table Verdict | heading: Str {
  accepted        | "accepted"
  not_smaller     | "not smaller"
  no_error        | "no error"
  other_error     | "other error"
  over_limit      | "over a limit"
  by_chance       | "by chance"
  cause_lost      | "cause lost"
}

// Whether a run of the candidate counts as failing like the original, and not just by chance.
spec fn reproduces(progress: Progress, candidate: Version, outcome: Outcome) -> Bool {
  original = progress.original_crash
  outcome is :crashed(crash)
    and crash.kind == original.kind
    and crash.group == original.group
    and messages.reads_alike(original, crash)
    and candidate.origins.get(crash.place) == original.place
    and if crash.drew_unseeded {
      progress.best_crash.drew_unseeded
        and seeds.are_kept(progress.best, progress.best_crash, candidate, crash)
    }
}

// The options only ever add to what a run has to do.
spec fn passes(progress: Progress, candidate: Version, outcome: Outcome) -> Bool {
  reproduces(progress, candidate, outcome)
    and outcome is :crashed(crash)
    and cause.holds(progress.setup.watch, progress.original_crash, candidate, crash)
}

fn is_same_failure(original: Crash, candidate: Version, crash: Crash) -> Bool {
  crash.kind == original.kind
    and crash.group == original.group
    and candidate.origins.get(crash.place) == original.place
    and messages.is_same(original, crash)
}

// A cut can leave the failure to luck, most often by taking the `sorted` from around a set of
// strings. An even chance then gets through once in a million offers.
fn repeats_after(crash: Crash) -> Size {
  if crash.may_see_set_order { 19 } else { 2 }
}

fn Progress.fails_again(self, candidate: Version, setup: Setup, repeats: Size) -> Bool {
  claim result == every runner.run(_, _) returned outcome { passes(self, candidate, outcome) }
  claim if result { runner.run.calls.size == repeats }

  for _ in 0..repeats {
    :crashed(crash) = runner.run(candidate.source, setup) else return false
    if not is_same_failure(@original_crash, candidate, crash) { return false }
    if seeds.is_one_lost(@best, @best_crash, candidate, crash) { return false }
    if not cause.is_kept(@setup.watch, @original_crash, candidate, crash) { return false }
  }

  true
}

// Runs the candidate, and makes it the best version if it's smaller and fails as the original does.
pub fn Progress.offer(edit self, candidate: Version, description: Str) -> Verdict {
  claim identical(@original, old @original) and @original_crash == old @original_crash
  claim @setup == old @setup
  claim if result is not :accepted { identical(self, old self) }
  claim if result is :accepted {
    identical(@best, :cut(candidate))
      and @best.size() < (old @best).size()
      and @cuts
        == old @cuts
          + [Cut { description, size_before: (old @best).size(), size_after: @best.size() }]
  }

  // An accepted version was seen to crash, and never ran out of steps.
  claim if result is :accepted {
    (any runner.run(ran, _) returned outcome {
      ran == candidate.source and outcome == :crashed(@best_crash)
    })
      and runner.run never returned :out_of_steps
      and @best_crash.steps <= @setup.limits.steps
  }

  // Once a version has no unseeded draw, no later version has one.
  claim if @best_crash.drew_unseeded { (old @best_crash).drew_unseeded }

  // No cut takes a seed away and leaves a version that draws without one.
  claim if result is :accepted and @best_crash.drew_unseeded {
    seeds.are_kept(old @best, old @best_crash, candidate, @best_crash)
  }

  // Code that the user suspects never goes missing, and never becomes dead code.
  claim if result is :accepted and not @setup.watch.lines.is_empty() {
    every mine in @original_crash.kept {
      any found in @best_crash.kept { found.form == mine.form and (found.ran or not mine.ran) }
    }
  }

  // It takes several runs in a row that fail like the original, and nothing but a run that doesn't
  // can keep a smaller version out.
  claim before runner.run(ran, given) {
    ran == candidate.source
      and given.limits == (old @setup).limits
      and given.watch.exact == (old @setup).watch.exact
      and given.path == (old @setup).path
  }

  claim if result is :accepted {
    runner.run.calls.size == (if @best_crash.may_see_set_order { 20 } else { 3 })
  }

  claim (result is :accepted)
    == (size_of(candidate.source) < (old @best).size()
      and every runner.run(_, _) returned outcome { passes(old self, candidate, outcome) })

  size_before = @best.size()
  size_after = size_of(candidate.source)
  if size_after >= size_before { return :not_smaller }

  setup = Setup { ..@setup, watch: cause.watch_for(@setup.watch, @original_crash, candidate) }
  crash = match runner.run(candidate.source, setup) {
    :crashed(crash) => crash
    :finished => return :no_error
    :invalid(_) | :not_self_contained(_) | :no_statement(_) | :broke_python => return :other_error
    :out_of_steps | :out_of_time | :out_of_memory => return :over_limit
  }

  if not is_same_failure(@original_crash, candidate, crash) { return :other_error }
  if seeds.is_one_lost(@best, @best_crash, candidate, crash) { return :by_chance }
  if not cause.is_kept(@setup.watch, @original_crash, candidate, crash) { return :cause_lost }
  if not @fails_again(candidate, setup, repeats_after(crash)) { return :by_chance }

  @best = :cut(candidate)
  @best_crash = crash
  @cuts.push(Cut { description, size_before, size_after })
  :accepted
}
