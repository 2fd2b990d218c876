// These tests run the real main on a simulated machine.
import server/scenarios { CommandResult, run_command }

with scenarios

fn tell(arguments: Str) -> CommandResult {
  var outcome = CommandResult {}
  scenarios.run(main, autostart: false, () => { outcome = run_command(arguments) })
  outcome
}

// True if a line of the report begins with these words, however they're spaced there.
fn shows(outcome: CommandResult, words: Str) -> Bool {
  wanted = words.words().list()
  outcome.stdout.lines().any(line => line.words().list().first_items(wanted.size) == wanted)
}

const reports: [(Str, Str)] = embed "expected/"

// A run that prints just what's in src/expected/NAME.txt. A test first states the lines that make
// its point, and then compares with this, so that no other figure changes unnoticed.
fn recorded(name: Str, exit_code: Int = 0) -> CommandResult {
  (_, stdout) = reports.first_where(((file, _)) => file == "{name}.txt") else panic("it's recorded")
  CommandResult { exit_code, stdout }
}

// ---- The command line ----

test "the help gives examples of a latency and a detour" {
  help = tell("--help").stdout
  expect help.contains("as in --latency 40..60") and help.contains("as in --detour 2000")
}

table Mistake      | arguments: Str                                    | message: Str {
  few_receivers    | "--max-liars 2"                                   | "--max-liars 2 needs at least 5 receivers"
  no_liars         | "--max-liars 0"                                   | "--max-liars"
  no_senders       | "--senders 0"                                     | "--senders"
  high_loss        | "--loss 101"                                      | "--loss"
  zero_latency     | "--latency 0..4"                                  | "--latency"
  reversed_latency | "--latency 6..3"                                  | "--latency"
  open_latency     | "--latency 5.."                                   | "--latency"
  high_latency     | "--latency 1001"                                  | "--latency"
  negative_latency | "--latency -3"                                    | "--latency"
  wordy_latency    | "--latency far"                                   | "--latency"
  missing_latency  | "--latency"                                       | "--latency"
  bad_cut          | "--cut s0@9..1"                                   | "must look like s0, s0-r1"
  bad_lie          | "--liar r0:fib"                                   | "must look like r2:boast"
  unknown_node     | "--cut s4"                                        | "there is no node s4"
  unknown_far_node | "--cut s0-r4"                                     | "there is no node r4"
  unknown_liar     | "--liar r4:mute"                                  | "there is no node r4"
  unknown_entry    | "--follow 1000"                                   | "there is no entry 1000"
  repeated_liar    | "--liar r0:mute --liar r0:deny"                   | "names r0 more than once"
  short_detour     | "--senders 3 --receivers 5 --detour 15"           | "--detour must be at least 16 "
  zero_detour      | "--detour 0"                                      | "--detour must be at least 17 "
  negative_detour  | "--detour -3"                                     | "--detour must be at least 17 "
  vast_lap         | "--senders 4294967296 --receivers 4294967296 --detour 9" | "at least 18446744073709551617 "
  nobody_left      | "--cut r0 --cut r1 --cut r2 --liar r3:mute"       | "every receiver is a liar or"
  nobody_lasts     | "--cut r0@900.. --cut r1 --cut r2 --liar r3:mute" | "every receiver is a liar or"
}

test "a wrong command line exits with 2" {
  for mistake in Mistake.all {
    outcome = tell(mistake.arguments)
    expect outcome.exit_code == 2 and outcome.stdout.is_empty()
    expect outcome.stderr.contains(mistake.message)
  }
}

// ---- The report, and one entry's story ----

test "a run reports its delivery, its traffic and the comparison" {
  outcome = tell("--entries 16 --cut s0 --liar r2:forge")
  expect shows(outcome, "s0 (cut off) discarded 0, keeps 16")
  expect shows(outcome, "r2 (liar: forge) applied 16,")
  expect shows(outcome, "copies between clusters 24 256")
  expect outcome == recorded("crash_and_forger")
}

test "one entry can be followed past a lost send, a forger and a broken link" {
  expected = """
    tick 0: the county commits entry 0: resident 352 moves to 105 Canal Street
    tick 0: s0 sends it to r0 (lost)
    tick 22: s1 resends it to r1 (due at 28)
    tick 28: r1 applies it
    tick 28: r1 shares a forgery with r2 (due at 29)
    tick 28: r1 shares a forgery with r3 (due at 29)
    tick 28: r1 shares a forgery with r0 (due at 29)
    tick 34: r1 uses a forgery to repair r2 (due at 35)
    tick 38: r1 uses a forgery to repair r0 (due at 39)
    tick 41: r1 uses a forgery to repair r3 (due at 42)
    tick 45: r1 uses a forgery to repair r2 (due at 46)
    tick 46: s2 resends it to r2 (due at 51)
    tick 49: r1 uses a forgery to repair r0 (due at 50)
    tick 51: r2 applies it
    tick 51: r2 shares it with r3 (lost)
    tick 51: r2 shares it with r0 (due at 53)
    tick 51: r2 shares it with r1 (due at 53)
    tick 53: r0 applies it
    tick 53: r1 uses a forgery to repair r3 (due at 54)
    tick 56: s2 has a quorum, and discards it
    tick 57: s1 has a quorum, and discards it
    tick 57: s3 has a quorum, and discards it
    tick 62: r0 uses it to repair r3 (due at 63)
    tick 63: r3 applies it

    Complete after 64 ticks.
    """
  outcome = tell("--entries 2 --cut s0 --liar r1:forge --cut r2-r3 --follow 0")
  expect outcome.exit_code == 0 and outcome.stdout.starts_with(expected)
}

// ---- How a run ends ----

test "an empty stream is complete at once, and has no delay" {
  outcome = tell("--entries 0")
  expect shows(outcome, "Complete after 0 ticks.")
  expect shows(outcome, "delay in ticks, mean / worst - -")
  expect outcome == recorded("empty_stream")
}

test "a stream that got through is complete, though every sender has crashed" {
  outcome = tell("--cut s0@252.. --cut s1@252.. --cut s2@252.. --cut s3@252..")
  expect shows(outcome, "Complete after 256 ticks.")
  expect shows(outcome, "Entries delivered (confirmed by at least 2 receivers): 977 of")
  expect outcome == recorded("complete_without_senders")
}

test "a stalled run exits with 1" {
  outcome = tell("--entries 8 --loss 100 --give-up 30")
  expect outcome.exit_code == 1
  expect outcome.stdout.starts_with("Gave up after 30 ticks, with no progress for 30 ticks.\n")
  expect outcome.stdout.contains("s3  discarded 0, keeps 8\n")
}

test "a stream that didn't get through before its only sender crashed is stalled" {
  outcome = tell("--senders 1 --entries 2 --rate 1 --cut s0@1.. --give-up 100")
  expect shows(outcome, "s0 (cut off) discarded 0, keeps 2")
  expect shows(outcome, "r0 applied 1,")
  expect outcome == recorded("stalled_without_senders", exit_code: 1)
}

test "a sender that can't hear a quorum stalls a run whose stream got through" {
  outcome = tell("--receivers 3 --liar r0:mute --cut s0-r1")
  expect shows(outcome, "s0 discarded 0, keeps 1,000")
  expect shows(outcome, "entries applied everywhere 1,000 1,000")
  expect outcome == recorded("stalled_without_quorum", exit_code: 1)
}

test "a run gives up though its entry is still on its way" {
  outcome = tell("--latency 1000 --entries 1 --give-up 500 --follow 0")
  expect shows(outcome, "tick 0: s0 sends it to r0 (due at 1000)")
  expect shows(outcome, "Gave up after 500 ticks,")
  expect outcome == recorded("stalled_on_the_way", exit_code: 1)
}

test "a run with too many liars exits with 3" {
  outcome = tell("--entries 8 --liar r0:boast --liar r1:boast")
  expect outcome.exit_code == 3
  expect outcome.stdout.contains("entry 0 was discarded before any honest receiver applied it.")
}

test "a stream gets past two liars, if the clusters allow for two" {
  outcome =
    tell("--receivers 5 --max-liars 2 --liar r0:mute --liar r4:erratic --loss 5 --entries 300")
  expect shows(outcome, "Entries delivered (confirmed by at least 3 receivers): 300 of")
  expect shows(outcome, "entries applied everywhere 300 300")
  expect outcome == recorded("two_liars")
}

test "an early discard is unsafe, though the entry was to be applied in that tick" {
  outcome = tell("--entries 2 --liar r2:boast --liar r3:boast --seed 2 --follow 1")
  expect outcome.stdout.contains("(due at 5)\ntick 5: s3 has a quorum, and discards it\n")
  expect outcome.exit_code == 3
  expect outcome.stdout.contains("was discarded before any honest receiver applied it.")
}

// ---- Who is counted ----

test "a receiver is counted until its crash really comes" {
  outcome = tell("--entries 8 --cut r3@0..100 --cut r3@9000..")
  expect outcome.exit_code == 0
  expect outcome.stdout.contains("r3  applied 8, has 8 on the register\n")
}

test "all to all gets no credit for an entry that a counted receiver never got" {
  outcome = tell("--entries 1 --latency 1..1000 --cut r3@0..1 --cut r3@900.. --seed 2")
  expect shows(outcome, "entries applied everywhere 1 0")
  expect outcome == recorded("counted_receiver_missed")
}

test "a stalled run counts a receiver that only crashes later, in both columns" {
  outcome = tell("--latency 1000 --give-up 500 --cut r3@0..10 --cut r3@600..")
  expect outcome.exit_code == 1
  expect outcome.stdout.contains("entries applied everywhere                0           0\n")
}

test "an unsafe run counts a receiver that only crashes later, in both columns" {
  outcome = tell("--entries 2000 --cut r3@300.. --liar r0:boast --liar r1:boast")
  expect shows(outcome, "r3 applied 0,")
  expect shows(outcome, "entries applied everywhere 0 1,200")
  expect outcome == recorded("counted_when_unsafe", exit_code: 3)
}

test "both protocols leave out a receiver that crashes after all to all has finished" {
  outcome = tell("--entries 8 --cut r3@0..100 --cut r3@60..")
  expect outcome.exit_code == 0 and outcome.stdout.starts_with("Complete after 60 ticks.\n")
  expect outcome.stdout.contains("r3 (cut off)  applied 0,")
  expect outcome.stdout.contains("entries applied everywhere                8           8\n")
}

test "a receiver that's left out doesn't set the delay, even before its crash" {
  outcome = tell("--cut r3@0..1000 --cut r3@1000..")
  expect shows(outcome, "delay in ticks, mean / worst 30.3 / 34 4.4 / 6")
  expect outcome == recorded("left_out_before_crash")
}

test "a receiver that crashes as the run would give up is left out, so the run completes" {
  outcome = tell("--cut r0-r3 --cut r1-r3 --cut r2-r3 --cut r3@5286..")
  expect shows(outcome, "Complete after 5,286 ticks.")
  expect shows(outcome, "r3 (cut off) applied 0,")
  expect shows(outcome, "entries applied everywhere 1,000 1,000")
  expect outcome == recorded("left_out_at_last_tick")
}

test "receivers that crash at different times are left out, and a later one is counted" {
  arguments = "--receivers 5 --cut r3@0..10 --cut r3@285.. --cut r4@20..60 --cut r4@100.."
    + " --cut r0@9000.."
  outcome = tell(arguments)
  expect shows(outcome, "r0 applied 1,000,")
  expect shows(outcome, "r3 (cut off) applied 1,000,")
  expect shows(outcome, "r4 (cut off) applied 378,")
  expect shows(outcome, "entries applied everywhere 1,000 1,000")
  expect outcome == recorded("left_out_at_different_ticks")
}

// ---- Cuts ----

test "a cut between two senders is accepted, and does nothing" {
  outcome = tell("--cut s0-s1")
  expect shows(outcome, "between clusters 2,052 0")
  expect outcome == tell("") and outcome == recorded("cut_between_senders")
}

test "a cut spares an entry that's already on its way" {
  outcome = tell("--latency 8 --entries 1 --cut s0-r0@1..100 --follow 0")
  expect shows(outcome, "tick 8: r0 applies it")
  expect outcome == recorded("cut_after_send")
}

test "cuts may overlap, meet, and name a link from either end" {
  arguments = "--entries 400 --loss 3 --cut s0-r1@10..40 --cut r1-s0@20..30 --cut s0-r1@40..45"
    + " --cut s0@35..50 --cut r2-r1@5..25 --cut r1@22..28 --cut s3-r0@60.."
    + " --cut s3-r0@0..70 --cut s1-r2@80..81"
  outcome = tell(arguments)
  expect shows(outcome, "between clusters 1,059 148")
  expect shows(outcome, "among receivers 1,436 101")
  expect outcome == recorded("cuts_overlapping")
}

// ---- Latency ----

test "asking for the usual latency changes nothing" {
  arguments =
    "--entries 400 --rate 50 --loss 10 --cut s0 --liar r1:erratic --detour 99 --follow 300"
  outcome = tell(arguments)
  expect outcome.exit_code == 0 and tell("{arguments} --latency 3..6") == outcome
}

test "clusters that are nearer keep the usual patience before a resend" {
  outcome = tell("--latency 1..2 --entries 1 --cut s0 --follow 0")
  expect shows(outcome, "tick 23: s1 resends it to r1 (due at 24)")
  expect outcome == recorded("latency_nearer")
}

test "the clusters can be further apart" {
  outcome = tell("--latency 9..10")
  expect shows(outcome, "resends 0")
  expect shows(outcome, "delay in ticks, mean / worst 11.7 / 12 9.4 / 10")
  expect outcome == recorded("latency_further")
}

test "far apart, each entry still crosses once, and no link is avoided" {
  outcome = tell("--latency 50 --detour 2000")
  expect outcome.exit_code == 0 and outcome.stdout.contains("\nLinks avoided: none\n")
  expect outcome.stdout.contains("copies between clusters               1,000      16,000\n")
}

test "far apart, each resend waits for a round trip" {
  outcome = tell("--entries 2 --latency 20 --cut s0 --liar r1:forge --follow 0")
  expect shows(outcome, "tick 43: s1 resends it to r1 (due at 63)")
  expect shows(outcome, "tick 87: s2 resends it to r2 (due at 107)")
  expect outcome == recorded("latency_resends")
}

test "a resend waits longer still if entries may queue" {
  outcome = tell("--entries 300 --rate 100 --latency 40..60 --cut s0 --follow 0")
  expect shows(outcome, "tick 146: s1 resends it to r1 (due at 196)")
  expect outcome == recorded("latency_queued")
}

test "a fixed latency works with loss and repairs" {
  outcome = tell("--latency 5 --entries 300 --loss 10 --follow 4")
  expect shows(outcome, "tick 1: s0 sends it to r1 (due at 6)")
  expect shows(outcome, "tick 14: r3 uses it to repair r2 (due at 15)")
  expect outcome == recorded("latency_with_loss")
}

test "latency works with liars and detours" {
  outcome = tell("--latency 2..4 --cut s0 --liar r2:boast --detour 500")
  expect shows(outcome, "Links avoided: s0, r2")
  expect shows(outcome, "delay in ticks, mean / worst 19.6 / 54 3.2 / 4")
  expect outcome == recorded("latency_with_detours")
}

// ---- Detours ----

test "senders learn to go around one that's cut off" {
  outcome = tell("--entries 2000 --cut s0 --detour 1000")
  expect shows(outcome, "Links avoided: s0")
  expect shows(outcome, "resends 72")
  expect outcome == recorded("detour_around_sender")
}

test "the first attempt that isn't skipped is followed as the first send" {
  outcome = tell("--entries 273 --cut s0-r0 --detour 1000 --follow 272")
  expect shows(outcome, "tick 68: s1 sends it to r1")
  expect shows(outcome, "Links avoided: s0-r0")
  expect outcome == recorded("detour_first_send")
}

test "a trial goes by an avoided link, and its resend skips one" {
  outcome = tell("--entries 1000 --cut s0 --liar r2:boast --cut s3-r1 --detour 500 --follow 500")
  expect shows(outcome, "tick 147: s2 resends it to r3")
  expect shows(outcome, "Links avoided: s0, r2, s3-r1")
  expect outcome == recorded("detour_trial")
}

test "trials show that a link has healed" {
  outcome = tell("--entries 2000 --cut r1@0..100 --detour 1000")
  expect shows(outcome, "Links avoided: none")
  expect shows(outcome, "resends 68")
  expect outcome == recorded("detour_healed")
}

test "entries arrive though only avoided links still work" {
  arguments = "--senders 1 --entries 900 --cut s0-r0@0..200 --cut s0-r1@0..200"
    + " --cut s0-r2@200.. --cut s0-r3@200.. --detour 5000 --follow 800"
  outcome = tell(arguments)
  expect shows(outcome, "Links avoided: r0, r1")
  expect shows(outcome, "tick 239: s0 resends it to r0 (due at 244)")
  expect outcome == recorded("detour_only_avoided_links")
}

test "false gaps cause no detour, even with the shortest period" {
  outcome = tell("--entries 600 --liar r3:deny --detour 17")
  expect shows(outcome, "Links avoided: none")
  expect shows(outcome, "resends 0")
  expect outcome == recorded("detour_false_gaps")
}

test "a stalled run reports its detours too" {
  outcome = tell("--entries 1500 --cut s0 --cut r3@100..9000 --detour 1000 --give-up 200")
  expect shows(outcome, "Links avoided: s0, r3")
  expect shows(outcome, "s1 discarded 1,500, keeps 0, sent 714")
  expect outcome == recorded("detour_stalled", exit_code: 1)
}

test "an unsafe run reports its detours too" {
  outcome = tell("--entries 8 --liar r0:boast --liar r1:boast --detour 17")
  expect outcome.exit_code == 3
  expect outcome.stdout.contains(" of 8\nLinks avoided: none\n\ns0  ")
  expect outcome.stdout.contains(", sent 2\ns1  ")
}

test "what a sender learned is left out once it's cut off for good" {
  settings = "--senders 2 --cut s0-r0 --detour 2000 --cut s1@200.. --give-up 50"
  crashed = tell("{settings} --cut s0@200..")
  expect crashed.stdout.contains("\nLinks avoided: none\n")

  due_to_heal = tell("{settings} --cut s0@200..9000")
  expect due_to_heal.stdout.contains("\nLinks avoided: s0-r0\n")
}
