// These tests run the real main on a simulated machine.
import server/scenarios { CommandResult, run_command }

with scenarios

fn tell(arguments: Str) -> CommandResult {
  var outcome = CommandResult {}
  scenarios.run(main, autostart: false, () => { outcome = run_command(arguments) })
  outcome
}

test "a run reports its delivery, its traffic and the comparison" {
  expected = """
    Complete after 61 ticks.
    Entries delivered (confirmed by at least 2 receivers): 16 of 16

    s0 (cut off)      discarded 0, keeps 16
    s1                discarded 16, keeps 0
    s2                discarded 16, keeps 0
    s3                discarded 16, keeps 0
    r0                applied 16, has 16 on the register, refused 13 as forged
    r1                applied 16, has 16 on the register, refused 14 as forged
    r2 (liar: forge)  applied 16, has 16 on the register
    r3                applied 16, has 16 on the register, refused 12 as forged

    Traffic               messages  lost   bytes
    between clusters           268    65  17,056
      first sends               16     4   4,864
      resends                    8     0   2,432
      reports to senders       244    61   9,760
    among receivers            151     0  29,008
      shares                    60     0  18,240
      repairs                   27     0   8,208
      reports to peers          64     0   2,560

    Compared                      this protocol  all to all
    entries applied everywhere               16          16
    copies between clusters                  24         256
    messages between clusters               268         256
    bytes between clusters               17,056      77,824
    bytes among receivers                29,008           0
    delay in ticks, mean / worst      44.8 / 53     4.9 / 6

    """
  expect tell("--entries 16 --cut s0 --liar r2:forge") == CommandResult { stdout: expected }
}

test "a stalled run exits with 1" {
  outcome = tell("--entries 8 --loss 100 --give-up 30")
  expect outcome.exit_code == 1
  expect outcome.stdout.starts_with("Gave up after 30 ticks, with no progress for 30 ticks.\n")
  expect outcome.stdout.contains("s3  discarded 0, keeps 8\n")
}

test "a run with too many liars exits with 3" {
  outcome = tell("--entries 8 --liar r0:boast --liar r1:boast")
  expect outcome.exit_code == 3
  expect outcome.stdout.contains("entry 0 was discarded before any honest receiver applied it.")
}

table Mistake      | arguments: Str                              | message: Str {
  few_receivers    | "--max-liars 2"                             | "--max-liars 2 needs at least 5 receivers"
  no_liars         | "--max-liars 0"                             | "--max-liars"
  no_senders       | "--senders 0"                               | "--senders"
  high_loss        | "--loss 101"                                | "--loss"
  bad_cut          | "--cut s0@9..1"                             | "must look like s0, s0-r1"
  bad_lie          | "--liar r0:fib"                             | "must look like r2:boast"
  unknown_node     | "--cut s4"                                  | "there is no node s4"
  unknown_far_node | "--cut s0-r4"                               | "there is no node r4"
  unknown_liar     | "--liar r4:mute"                            | "there is no node r4"
  unknown_entry    | "--follow 1000"                             | "there is no entry 1000"
  repeated_liar    | "--liar r0:mute --liar r0:deny"             | "names r0 more than once"
  short_detour     | "--senders 3 --receivers 5 --detour 15"     | "--detour must be at least 16 "
  zero_detour      | "--detour 0"                                | "--detour must be at least 17 "
  negative_detour  | "--detour -3"                               | "--detour must be at least 17 "
  vast_lap         | "--senders 4294967296 --receivers 4294967296 --detour 9" | "at least 18446744073709551617 "
  nobody_left      | "--cut r0 --cut r1 --cut r2 --liar r3:mute" | "every receiver is a liar or"
}

test "a wrong command line exits with 2" {
  for mistake in Mistake.all {
    outcome = tell(mistake.arguments)
    expect outcome.exit_code == 2 and outcome.stdout.is_empty()
    expect outcome.stderr.contains(mistake.message)
  }
}

test "one entry can be followed past a lost send, a forger and a broken link" {
  expected = """
    tick 0: the county commits entry 0: resident 352 moves to 105 Canal Street
    tick 0: s0 sends it to r0 (lost)
    tick 22: s1 resends it to r1 (due at 28)
    tick 28: r1 applies it
    tick 28: r1 shares a forgery with r2 (due at 29)
    tick 28: r1 shares a forgery with r3 (due at 29)
    tick 28: r1 shares a forgery with r0 (due at 29)
    tick 34: r1 uses a forgery to repair r2 (due at 35)
    tick 38: r1 uses a forgery to repair r0 (due at 39)
    tick 41: r1 uses a forgery to repair r3 (due at 42)
    tick 45: r1 uses a forgery to repair r2 (due at 46)
    tick 46: s2 resends it to r2 (due at 51)
    tick 49: r1 uses a forgery to repair r0 (due at 50)
    tick 51: r2 applies it
    tick 51: r2 shares it with r3 (lost)
    tick 51: r2 shares it with r0 (due at 53)
    tick 51: r2 shares it with r1 (due at 53)
    tick 53: r0 applies it
    tick 53: r1 uses a forgery to repair r3 (due at 54)
    tick 56: s2 has a quorum, and discards it
    tick 57: s1 has a quorum, and discards it
    tick 57: s3 has a quorum, and discards it
    tick 62: r0 uses it to repair r3 (due at 63)
    tick 63: r3 applies it

    Complete after 64 ticks.
    """
  outcome = tell("--entries 2 --cut s0 --liar r1:forge --cut r2-r3 --follow 0")
  expect outcome.exit_code == 0 and outcome.stdout.starts_with(expected)
}

test "a receiver is waited for until its crash really comes" {
  outcome = tell("--entries 8 --cut r3@0..100 --cut r3@9000..")
  expect outcome.exit_code == 0
  expect outcome.stdout.contains("r3  applied 8, has 8 on the register\n")
}

test "both protocols leave out a receiver that crashes after all to all has finished" {
  outcome = tell("--entries 8 --cut r3@0..100 --cut r3@60..")
  expect outcome.exit_code == 0 and outcome.stdout.starts_with("Complete after 60 ticks.\n")
  expect outcome.stdout.contains("r3 (cut off)  applied 0,")
  expect outcome.stdout.contains("entries applied everywhere                8           8\n")
}

test "an early discard is unsafe, though the entry was to be applied in that tick" {
  outcome = tell("--entries 2 --liar r2:boast --liar r3:boast --seed 2 --follow 1")
  expect outcome.stdout.contains("(due at 5)\ntick 5: s3 has a quorum, and discards it\n")
  expect outcome.exit_code == 3
  expect outcome.stdout.contains("was discarded before any honest receiver applied it.")
}

test "the help gives an example of a detour" {
  expect tell("--help").stdout.contains("as in --detour 2000")
}

test "an unsafe run reports its detours too" {
  outcome = tell("--entries 8 --liar r0:boast --liar r1:boast --detour 17")
  expect outcome.exit_code == 3
  expect outcome.stdout.contains(" of 8\nLinks avoided: none\n\ns0  ")
  expect outcome.stdout.contains(", sent 2\ns1  ")
}

test "what a sender learned is left out once it's cut off for good" {
  arguments = "--senders 2 --cut s0-r0 --detour 2000 --cut s1@200.. --cut s0@200.."
  expect tell("{arguments} --give-up 50").stdout.contains("\nLinks avoided: none\n")
  expect tell("{arguments}9000 --give-up 50").stdout.contains("\nLinks avoided: s0-r0\n")
}

test "senders learn to go around one that's cut off" {
  arguments = "--entries 2000 --cut s0 --detour 1000"
  expected = """
    Complete after 513 ticks.
    Entries delivered (confirmed by at least 2 receivers): 2,000 of 2,000
    Links avoided: s0

    s0 (cut off)  discarded 0, keeps 2,000, sent 64
    s1            discarded 2,000, keeps 0, sent 1,000
    s2            discarded 2,000, keeps 0, sent 500
    s3            discarded 2,000, keeps 0, sent 500
    r0            applied 2,000, has 494 on the register
    r1            applied 2,000, has 494 on the register
    r2            applied 2,000, has 494 on the register
    r3            applied 2,000, has 494 on the register

    Traffic               messages  lost      bytes
    between clusters         4,116   577    709,536
      first sends            1,992    64    605,568
      resends                   72     0     21,888
      reports to senders     2,052   513     82,080
    among receivers          6,516     0  1,844,640
      shares                 6,000     0  1,824,000
      repairs                    0     0          0
      reports to peers         516     0     20,640

    Compared                      this protocol  all to all
    entries applied everywhere            2,000       2,000
    copies between clusters               2,064      32,000
    messages between clusters             4,116      32,000
    bytes between clusters              709,536   9,728,000
    bytes among receivers             1,844,640           0
    delay in ticks, mean / worst      11.7 / 33     4.9 / 6

    """
  expect tell(arguments) == CommandResult { stdout: expected }
}

test "the first attempt that isn't skipped is followed as the first send" {
  arguments = "--entries 273 --cut s0-r0 --detour 1000 --follow 272"
  expected = """
    tick 68: the county commits entry 272: resident 75 moves to 23 Brook Lane
    tick 68: s1 sends it to r1 (due at 74)
    tick 74: r1 shares it with r2 (due at 76)
    tick 74: r1 shares it with r3 (due at 75)
    tick 74: r1 shares it with r0 (due at 76)
    tick 92: r1 applies it
    tick 93: r0 applies it
    tick 94: r2 applies it
    tick 94: r3 applies it
    tick 97: s2 has a quorum, and discards it
    tick 97: s1 has a quorum, and discards it
    tick 99: s0 has a quorum, and discards it
    tick 99: s3 has a quorum, and discards it

    Complete after 100 ticks.
    Entries delivered (confirmed by at least 2 receivers): 273 of 273
    Links avoided: s0-r0

    s0  discarded 273, keeps 0, sent 68
    s1  discarded 273, keeps 0, sent 86
    s2  discarded 273, keeps 0, sent 68
    s3  discarded 273, keeps 0, sent 68
    r0  applied 273, has 220 on the register
    r1  applied 273, has 220 on the register
    r2  applied 273, has 220 on the register
    r3  applied 273, has 220 on the register

    Traffic               messages  lost    bytes
    between clusters           690    42  104,160
      first sends              273    17   82,992
      resends                   17     0    5,168
      reports to senders       400    25   16,000
    among receivers            919     0  252,976
      shares                   819     0  248,976
      repairs                    0     0        0
      reports to peers         100     0    4,000

    Compared                      this protocol  all to all
    entries applied everywhere              273         273
    copies between clusters                 290       4,368
    messages between clusters               690       4,368
    bytes between clusters              104,160   1,327,872
    bytes among receivers               252,976           0
    delay in ticks, mean / worst      28.6 / 33     4.6 / 6

    """
  expect tell(arguments) == CommandResult { stdout: expected }
}

test "a trial goes by an avoided link, and its resend skips one" {
  arguments = "--entries 1000 --cut s0 --liar r2:boast --cut s3-r1 --detour 500 --follow 500"
  expected = """
    tick 125: the county commits entry 500: resident 272 moves to 143 Alder Way
    tick 147: s2 resends it to r3 (due at 151)
    tick 151: r3 applies it
    tick 151: r3 shares it with r0 (due at 153)
    tick 151: r3 shares it with r1 (due at 152)
    tick 151: r3 shares it with r2 (due at 152)
    tick 152: r1 applies it
    tick 152: r2 applies it
    tick 153: r0 applies it
    tick 155: s2 has a quorum, and discards it
    tick 155: s1 has a quorum, and discards it
    tick 158: s3 has a quorum, and discards it

    Complete after 263 ticks.
    Entries delivered (confirmed by at least 2 receivers): 1,000 of 1,000
    Links avoided: s0, r2, s3-r1

    s0 (cut off)      discarded 0, keeps 1,000, sent 64
    s1                discarded 1,000, keeps 0, sent 528
    s2                discarded 1,000, keeps 0, sent 333
    s3                discarded 1,000, keeps 0, sent 225
    r0                applied 1,000, has 443 on the register
    r1                applied 1,000, has 443 on the register
    r2 (liar: boast)  applied 1,000, has 443 on the register
    r3                applied 1,000, has 443 on the register

    Traffic               messages  lost    bytes
    between clusters         2,202   411  391,680
      first sends              992    82  301,568
      resends                  158     0   48,032
      reports to senders     1,052   329   42,080
    among receivers          3,270     0  924,384
      shares                 3,006     0  913,824
      repairs                    0     0        0
      reports to peers         264     0   10,560

    Compared                      this protocol  all to all
    entries applied everywhere            1,000       1,000
    copies between clusters               1,150      16,000
    messages between clusters             2,202      16,000
    bytes between clusters              391,680   4,864,000
    bytes among receivers               924,384           0
    delay in ticks, mean / worst      21.7 / 57     5.0 / 6

    """
  expect tell(arguments) == CommandResult { stdout: expected }
}

test "trials show that a link has healed" {
  arguments = "--entries 2000 --cut r1@0..100 --detour 1000"
  expected = """
    Complete after 513 ticks.
    Entries delivered (confirmed by at least 2 receivers): 2,000 of 2,000
    Links avoided: none

    s0  discarded 2,000, keeps 0, sent 516
    s1  discarded 2,000, keeps 0, sent 517
    s2  discarded 2,000, keeps 0, sent 518
    s3  discarded 2,000, keeps 0, sent 517
    r0  applied 2,000, has 494 on the register
    r1  applied 2,000, has 494 on the register
    r2  applied 2,000, has 494 on the register
    r3  applied 2,000, has 494 on the register

    Traffic               messages  lost      bytes
    between clusters         4,120   168    710,752
      first sends            2,000    68    608,000
      resends                   68     0     20,672
      reports to senders     2,052   100     82,080
    among receivers          6,897   431  1,960,464
      shares                 6,000   381  1,824,000
      repairs                  381     0    115,824
      reports to peers         516    50     20,640

    Compared                      this protocol  all to all
    entries applied everywhere            2,000           0
    copies between clusters               2,068      32,000
    messages between clusters             4,120      32,000
    bytes between clusters              710,752   9,728,000
    bytes among receivers             1,960,464           0
    delay in ticks, mean / worst     17.0 / 103           -

    """
  expect tell(arguments) == CommandResult { stdout: expected }
}

test "entries arrive though only avoided links still work" {
  arguments = "--senders 1 --entries 900 --cut s0-r0@0..200 --cut s0-r1@0..200"
    + " --cut s0-r2@200.. --cut s0-r3@200.. --detour 5000 --follow 800"
  expected = """
    tick 200: the county commits entry 800: resident 247 moves to 15 Brook Lane
    tick 200: s0 sends it to r2 (lost)
    tick 219: s0 resends it to r3 (lost)
    tick 239: s0 resends it to r0 (due at 244)
    tick 244: r0 applies it
    tick 244: r0 shares it with r1 (due at 246)
    tick 244: r0 shares it with r2 (due at 245)
    tick 244: r0 shares it with r3 (due at 245)
    tick 245: r2 applies it
    tick 245: r3 applies it
    tick 246: r1 applies it
    tick 251: s0 has a quorum, and discards it

    Complete after 314 ticks.
    Entries delivered (confirmed by at least 2 receivers): 900 of 900
    Links avoided: r0, r1

    s0  discarded 900, keeps 0, sent 1,353
    r0  applied 900, has 440 on the register
    r1  applied 900, has 440 on the register
    r2  applied 900, has 440 on the register
    r3  applied 900, has 440 on the register

    Traffic               messages   lost    bytes
    between clusters         2,609  1,081  461,552
      first sends              900    231  273,600
      resends                  453    222  137,712
      reports to senders     1,256    628   50,240
    among receivers          3,016      0  833,440
      shares                 2,700      0  820,800
      repairs                    0      0        0
      reports to peers         316      0   12,640

    Compared                      this protocol  all to all
    entries applied everywhere              900           0
    copies between clusters               1,353       3,600
    messages between clusters             2,609       3,600
    bytes between clusters              461,552   1,094,400
    bytes among receivers               833,440           0
    delay in ticks, mean / worst      27.5 / 89           -

    """
  expect tell(arguments) == CommandResult { stdout: expected }
}

test "false gaps cause no detour, even with the shortest period" {
  arguments = "--entries 600 --liar r3:deny --detour 17"
  expected = """
    Complete after 164 ticks.
    Entries delivered (confirmed by at least 2 receivers): 600 of 600
    Links avoided: none

    s0               discarded 600, keeps 0, sent 150
    s1               discarded 600, keeps 0, sent 150
    s2               discarded 600, keeps 0, sent 150
    s3               discarded 600, keeps 0, sent 150
    r0               applied 600, has 371 on the register
    r1               applied 600, has 371 on the register
    r2               applied 600, has 371 on the register
    r3 (liar: deny)  applied 600, has 371 on the register

    Traffic               messages  lost      bytes
    between clusters         1,256     0    208,640
      first sends              600     0    182,400
      resends                    0     0          0
      reports to senders       656     0     26,240
    among receivers          6,027     0  1,788,912
      shares                 1,800     0    547,200
      repairs                4,063     0  1,235,152
      reports to peers         164     0      6,560

    Compared                      this protocol  all to all
    entries applied everywhere              600         600
    copies between clusters                 600       9,600
    messages between clusters             1,256       9,600
    bytes between clusters              208,640   2,918,400
    bytes among receivers             1,788,912           0
    delay in ticks, mean / worst        7.4 / 8     4.3 / 6

    """
  expect tell(arguments) == CommandResult { stdout: expected }
}

test "a stalled run reports its detours too" {
  arguments = "--entries 1500 --cut s0 --cut r3@100..9000 --detour 1000 --give-up 200"
  expected = """
    Gave up after 588 ticks, with no progress for 200 ticks.
    Entries delivered (confirmed by at least 2 receivers): 1,500 of 1,500
    Links avoided: s0, r3

    s0 (cut off)  discarded 0, keeps 1,500, sent 64
    s1            discarded 1,500, keeps 0, sent 714
    s2            discarded 1,500, keeps 0, sent 463
    s3            discarded 1,500, keeps 0, sent 393
    r0            applied 1,500, has 483 on the register
    r1            applied 1,500, has 483 on the register
    r2            applied 1,500, has 483 on the register
    r3            applied 380, has 281 on the register

    Traffic               messages   lost      bytes
    between clusters         3,986  1,084    590,816
      first sends            1,492    130    453,568
      resends                  142      0     43,168
      reports to senders     2,352    954     94,080
    among receivers          5,100  1,374  1,395,168
      shares                 4,512  1,130  1,371,648
      repairs                    0      0          0
      reports to peers         588    244     23,520

    Compared                      this protocol  all to all
    entries applied everywhere              380         400
    copies between clusters               1,634      24,000
    messages between clusters             3,986      24,000
    bytes between clusters              590,816   7,296,000
    bytes among receivers             1,395,168           0
    delay in ticks, mean / worst      26.4 / 33     4.9 / 6

    """
  expect tell(arguments) == CommandResult { exit_code: 1, stdout: expected }
}

test "a wrong latency exits with 2, and is named" {
  for latency in ["0..4", "6..3", "5..", "1001", "-3", "far", ""] {
    outcome = tell("--latency {latency}".trim())
    expect outcome.exit_code == 2 and outcome.stdout.is_empty()
    expect outcome.stderr.contains("--latency")
  }
}

test "the help gives an example of a latency" {
  expect tell("--help").stdout.contains("as in --latency 40..60")
}

test "asking for the usual latency changes nothing" {
  arguments =
    "--entries 400 --rate 50 --loss 10 --cut s0 --liar r1:erratic --detour 99 --follow 300"
  outcome = tell(arguments)
  expect outcome.exit_code == 0 and tell("{arguments} --latency 3..6") == outcome
}

test "far apart, each entry still crosses once, and no link is avoided" {
  outcome = tell("--latency 50 --detour 2000")
  expect outcome.exit_code == 0 and outcome.stdout.contains("\nLinks avoided: none\n")
  expect outcome.stdout.contains("copies between clusters               1,000      16,000\n")
}

test "the clusters can be further apart" {
  arguments = "--latency 9..10"
  expected = """
    Complete after 272 ticks.
    Entries delivered (confirmed by at least 2 receivers): 1,000 of 1,000

    s0  discarded 1,000, keeps 0
    s1  discarded 1,000, keeps 0
    s2  discarded 1,000, keeps 0
    s3  discarded 1,000, keeps 0
    r0  applied 1,000, has 443 on the register
    r1  applied 1,000, has 443 on the register
    r2  applied 1,000, has 443 on the register
    r3  applied 1,000, has 443 on the register

    Traffic               messages  lost    bytes
    between clusters         2,088     0  347,520
      first sends            1,000     0  304,000
      resends                    0     0        0
      reports to senders     1,088     0   43,520
    among receivers          3,272     0  922,880
      shares                 3,000     0  912,000
      repairs                    0     0        0
      reports to peers         272     0   10,880

    Compared                      this protocol  all to all
    entries applied everywhere            1,000       1,000
    copies between clusters               1,000      16,000
    messages between clusters             2,088      16,000
    bytes between clusters              347,520   4,864,000
    bytes among receivers               922,880           0
    delay in ticks, mean / worst      11.7 / 12    9.4 / 10

    """
  expect tell(arguments) == CommandResult { stdout: expected }
}

test "clusters that are nearer keep the usual wait before a resend" {
  arguments = "--latency 1..2 --entries 1 --cut s0 --follow 0"
  expected = """
    tick 0: the county commits entry 0: resident 352 moves to 105 Canal Street
    tick 0: s0 sends it to r0 (lost)
    tick 23: s1 resends it to r1 (due at 24)
    tick 24: r1 applies it
    tick 24: r1 shares it with r2 (due at 25)
    tick 24: r1 shares it with r3 (due at 25)
    tick 24: r1 shares it with r0 (due at 25)
    tick 25: r2 applies it
    tick 25: r3 applies it
    tick 25: r0 applies it
    tick 27: s1 has a quorum, and discards it
    tick 27: s2 has a quorum, and discards it
    tick 27: s3 has a quorum, and discards it

    Complete after 28 ticks.
    Entries delivered (confirmed by at least 2 receivers): 1 of 1

    s0 (cut off)  discarded 0, keeps 1
    s1            discarded 1, keeps 0
    s2            discarded 1, keeps 0
    s3            discarded 1, keeps 0
    r0            applied 1, has 1 on the register
    r1            applied 1, has 1 on the register
    r2            applied 1, has 1 on the register
    r3            applied 1, has 1 on the register

    Traffic               messages  lost  bytes
    between clusters           114    29  5,088
      first sends                1     1    304
      resends                    1     0    304
      reports to senders       112    28  4,480
    among receivers             31     0  2,032
      shares                     3     0    912
      repairs                    0     0      0
      reports to peers          28     0  1,120

    Compared                      this protocol  all to all
    entries applied everywhere                1           1
    copies between clusters                   2          16
    messages between clusters               114          16
    bytes between clusters                5,088       4,864
    bytes among receivers                 2,032           0
    delay in ticks, mean / worst      25.0 / 25     1.0 / 1

    """
  expect tell(arguments) == CommandResult { stdout: expected }
}

test "a fixed latency works with loss and repairs" {
  arguments = "--latency 5 --entries 300 --loss 10 --follow 4"
  expected = """
    tick 1: the county commits entry 4: resident 467 moves to 134 Canal Street
    tick 1: s0 sends it to r1 (due at 6)
    tick 6: r1 shares it with r2 (lost)
    tick 6: r1 shares it with r3 (due at 8)
    tick 6: r1 shares it with r0 (due at 7)
    tick 14: r3 uses it to repair r2 (due at 15)
    tick 28: r0 applies it
    tick 30: r2 applies it
    tick 30: r3 applies it
    tick 35: s1 has a quorum, and discards it
    tick 36: s2 has a quorum, and discards it
    tick 36: r1 applies it
    tick 37: s3 has a quorum, and discards it
    tick 38: s0 has a quorum, and discards it

    Complete after 128 ticks.
    Entries delivered (confirmed by at least 2 receivers): 300 of 300

    s0  discarded 300, keeps 0
    s1  discarded 300, keeps 0
    s2  discarded 300, keeps 0
    s3  discarded 300, keeps 0
    r0  applied 300, has 236 on the register
    r1  applied 300, has 236 on the register
    r2  applied 300, has 236 on the register
    r3  applied 300, has 236 on the register

    Traffic               messages  lost    bytes
    between clusters           850    84  123,232
      first sends              300    34   91,200
      resends                   38     4   11,552
      reports to senders       512    46   20,480
    among receivers          1,130   114  309,728
      shares                   900    94  273,600
      repairs                  102     8   31,008
      reports to peers         128    12    5,120

    Compared                      this protocol  all to all
    entries applied everywhere              300         300
    copies between clusters                 338       4,800
    messages between clusters               850       4,800
    bytes between clusters              123,232   1,459,200
    bytes among receivers               309,728           0
    delay in ticks, mean / worst      40.2 / 53     5.0 / 5

    """
  expect tell(arguments) == CommandResult { stdout: expected }
}

test "latency works with liars and detours" {
  arguments = "--latency 2..4 --cut s0 --liar r2:boast --detour 500"
  expected = """
    Complete after 260 ticks.
    Entries delivered (confirmed by at least 2 receivers): 1,000 of 1,000
    Links avoided: s0, r2

    s0 (cut off)      discarded 0, keeps 1,000, sent 64
    s1                discarded 1,000, keeps 0, sent 467
    s2                discarded 1,000, keeps 0, sent 332
    s3                discarded 1,000, keeps 0, sent 269
    r0                applied 1,000, has 443 on the register
    r1                applied 1,000, has 443 on the register
    r2 (liar: boast)  applied 1,000, has 443 on the register
    r3                applied 1,000, has 443 on the register

    Traffic               messages  lost    bytes
    between clusters         2,172   324  385,728
      first sends              992    64  301,568
      resends                  140     0   42,560
      reports to senders     1,040   260   41,600
    among receivers          3,260     0  922,400
      shares                 3,000     0  912,000
      repairs                    0     0        0
      reports to peers         260     0   10,400

    Compared                      this protocol  all to all
    entries applied everywhere            1,000       1,000
    copies between clusters               1,132      16,000
    messages between clusters             2,172      16,000
    bytes between clusters              385,728   4,864,000
    bytes among receivers               922,400           0
    delay in ticks, mean / worst      19.6 / 54     3.2 / 4

    """
  expect tell(arguments) == CommandResult { stdout: expected }
}

test "a cut spares an entry that's already on its way" {
  arguments = "--latency 8 --entries 1 --cut s0-r0@1..100 --follow 0"
  expected = """
    tick 0: the county commits entry 0: resident 352 moves to 105 Canal Street
    tick 0: s0 sends it to r0 (due at 8)
    tick 8: r0 applies it
    tick 8: r0 shares it with r1 (due at 9)
    tick 8: r0 shares it with r2 (due at 9)
    tick 8: r0 shares it with r3 (due at 10)
    tick 9: r1 applies it
    tick 9: r2 applies it
    tick 10: r3 applies it
    tick 18: s2 has a quorum, and discards it
    tick 18: s3 has a quorum, and discards it
    tick 18: s1 has a quorum, and discards it
    tick 19: s0 has a quorum, and discards it

    Complete after 20 ticks.
    Entries delivered (confirmed by at least 2 receivers): 1 of 1

    s0  discarded 1, keeps 0
    s1  discarded 1, keeps 0
    s2  discarded 1, keeps 0
    s3  discarded 1, keeps 0
    r0  applied 1, has 1 on the register
    r1  applied 1, has 1 on the register
    r2  applied 1, has 1 on the register
    r3  applied 1, has 1 on the register

    Traffic               messages  lost  bytes
    between clusters            81     4  3,504
      first sends                1     0    304
      resends                    0     0      0
      reports to senders        80     4  3,200
    among receivers             23     0  1,712
      shares                     3     0    912
      repairs                    0     0      0
      reports to peers          20     0    800

    Compared                      this protocol  all to all
    entries applied everywhere                1           1
    copies between clusters                   1          16
    messages between clusters                81          16
    bytes between clusters                3,504       4,864
    bytes among receivers                 1,712           0
    delay in ticks, mean / worst      10.0 / 10     8.0 / 8

    """
  expect tell(arguments) == CommandResult { stdout: expected }
}

test "a run gives up though its entry is still on its way" {
  arguments = "--latency 1000 --entries 1 --give-up 500 --follow 0"
  expected = """
    tick 0: the county commits entry 0: resident 352 moves to 105 Canal Street
    tick 0: s0 sends it to r0 (due at 1000)

    Gave up after 500 ticks, with no progress for 500 ticks.
    Entries delivered (confirmed by at least 2 receivers): 0 of 1

    s0  discarded 0, keeps 1
    s1  discarded 0, keeps 1
    s2  discarded 0, keeps 1
    s3  discarded 0, keeps 1
    r0  applied 0, has 0 on the register
    r1  applied 0, has 0 on the register
    r2  applied 0, has 0 on the register
    r3  applied 0, has 0 on the register

    Traffic               messages  lost   bytes
    between clusters         2,001     0  80,304
      first sends                1     0     304
      resends                    0     0       0
      reports to senders     2,000     0  80,000
    among receivers            500     0  20,000
      shares                     0     0       0
      repairs                    0     0       0
      reports to peers         500     0  20,000

    Compared                      this protocol     all to all
    entries applied everywhere                0              1
    copies between clusters                   1             16
    messages between clusters             2,001             16
    bytes between clusters               80,304          4,864
    bytes among receivers                20,000              0
    delay in ticks, mean / worst              -  1000.0 / 1000

    """
  expect tell(arguments) == CommandResult { exit_code: 1, stdout: expected }
}

test "all to all gets no credit for an entry that a counted receiver never got" {
  arguments = "--entries 1 --latency 1..1000 --cut r3@0..1 --cut r3@900.. --seed 2"
  expected = """
    Complete after 228 ticks.
    Entries delivered (confirmed by at least 2 receivers): 1 of 1

    s0  discarded 1, keeps 0
    s1  discarded 1, keeps 0
    s2  discarded 1, keeps 0
    s3  discarded 1, keeps 0
    r0  applied 1, has 1 on the register
    r1  applied 1, has 1 on the register
    r2  applied 1, has 1 on the register
    r3  applied 1, has 1 on the register

    Traffic               messages  lost   bytes
    between clusters           913     1  36,784
      first sends                1     0     304
      resends                    0     0       0
      reports to senders       912     1  36,480
    among receivers            231     2  10,032
      shares                     3     0     912
      repairs                    0     0       0
      reports to peers         228     2   9,120

    Compared                      this protocol  all to all
    entries applied everywhere                1           0
    copies between clusters                   1          16
    messages between clusters               913          16
    bytes between clusters               36,784       4,864
    bytes among receivers                10,032           0
    delay in ticks, mean / worst    150.0 / 150           -

    """
  expect tell(arguments) == CommandResult { stdout: expected }
}

test "an unsafe run counts a receiver that only crashes later, in both columns" {
  arguments = "--entries 2000 --cut r3@300.. --liar r0:boast --liar r1:boast"
  expected = """
    UNSAFE after 6 ticks: entry 0 was discarded before any honest receiver applied it.
    Entries delivered (confirmed by at least 2 receivers): 24 of 2,000

    s0                discarded 0, keeps 24
    s1                discarded 24, keeps 0
    s2                discarded 0, keeps 24
    s3                discarded 0, keeps 24
    r0 (liar: boast)  applied 0, has 0 on the register
    r1 (liar: boast)  applied 0, has 0 on the register
    r2                applied 0, has 0 on the register
    r3                applied 0, has 0 on the register

    Traffic               messages  lost  bytes
    between clusters            47     0  7,952
      first sends               23     0  6,992
      resends                    0     0      0
      reports to senders        24     0    960
    among receivers             14     0  2,144
      shares                     6     0  1,824
      repairs                    0     0      0
      reports to peers           8     0    320

    Compared                      this protocol  all to all
    entries applied everywhere                0       1,200
    copies between clusters                  23      32,000
    messages between clusters                47      32,000
    bytes between clusters                7,952   9,728,000
    bytes among receivers                 2,144           0
    delay in ticks, mean / worst              -     4.1 / 6

    """
  expect tell(arguments) == CommandResult { exit_code: 3, stdout: expected }
}

test "a stalled run counts a receiver that only crashes later, in both columns" {
  outcome = tell("--latency 1000 --give-up 500 --cut r3@0..10 --cut r3@600..")
  expect outcome.exit_code == 1
  expect outcome.stdout.contains("entries applied everywhere                0           0\n")
}

test "a stream that got through is complete, though every sender has crashed" {
  arguments = "--cut s0@252.. --cut s1@252.. --cut s2@252.. --cut s3@252.."
  expected = """
    Complete after 256 ticks.
    Entries delivered (confirmed by at least 2 receivers): 977 of 1,000

    s0 (cut off)  discarded 968, keeps 32
    s1 (cut off)  discarded 977, keeps 23
    s2 (cut off)  discarded 972, keeps 28
    s3 (cut off)  discarded 972, keeps 28
    r0            applied 1,000, has 443 on the register
    r1            applied 1,000, has 443 on the register
    r2            applied 1,000, has 443 on the register
    r3            applied 1,000, has 443 on the register

    Traffic               messages  lost    bytes
    between clusters         2,024    16  344,960
      first sends            1,000     0  304,000
      resends                    0     0        0
      reports to senders     1,024    16   40,960
    among receivers          3,256     0  922,240
      shares                 3,000     0  912,000
      repairs                    0     0        0
      reports to peers         256     0   10,240

    Compared                      this protocol  all to all
    entries applied everywhere            1,000       1,000
    copies between clusters               1,000      16,000
    messages between clusters             2,024      16,000
    bytes between clusters              344,960   4,864,000
    bytes among receivers               922,240           0
    delay in ticks, mean / worst        7.3 / 8     4.5 / 6

    """
  expect tell(arguments) == CommandResult { stdout: expected }
}

test "a stream that didn't get through before its only sender crashed is stalled" {
  arguments = "--senders 1 --entries 2 --rate 1 --cut s0@1.. --give-up 100"
  expected = """
    Gave up after 108 ticks, with no progress for 100 ticks.
    Entries delivered (confirmed by at least 2 receivers): 0 of 2

    s0 (cut off)  discarded 0, keeps 2
    r0            applied 1, has 1 on the register
    r1            applied 1, has 1 on the register
    r2            applied 1, has 1 on the register
    r3            applied 1, has 1 on the register

    Traffic               messages  lost   bytes
    between clusters           434   429  17,888
      first sends                2     1     608
      resends                    0     0       0
      reports to senders       432   428  17,280
    among receivers            111     0   5,232
      shares                     3     0     912
      repairs                    0     0       0
      reports to peers         108     0   4,320

    Compared                      this protocol  all to all
    entries applied everywhere                1           1
    copies between clusters                   2           8
    messages between clusters               434           8
    bytes between clusters               17,888       2,432
    bytes among receivers                 5,232           0
    delay in ticks, mean / worst        7.0 / 7     6.0 / 6

    """
  expect tell(arguments) == CommandResult { exit_code: 1, stdout: expected }
}

test "a run completes as the last receiver that it waits for crashes, and doesn't give up" {
  outcome = tell("--cut r0-r3 --cut r1-r3 --cut r2-r3 --cut r3@5286..")
  expect outcome.exit_code == 0 and outcome.stdout.starts_with("Complete after 5,286 ticks.\n")
}

test "a receiver that's left out doesn't set the delay, even before its crash" {
  arguments = "--cut r3@0..1000 --cut r3@1000.."
  expected = """
    Complete after 1,000 ticks.
    Entries delivered (confirmed by at least 2 receivers): 1,000 of 1,000

    s0            discarded 1,000, keeps 0
    s1            discarded 1,000, keeps 0
    s2            discarded 1,000, keeps 0
    s3            discarded 1,000, keeps 0
    r0            applied 1,000, has 443 on the register
    r1            applied 1,000, has 443 on the register
    r2            applied 1,000, has 443 on the register
    r3 (cut off)  applied 0, has 0 on the register

    Traffic               messages   lost    bytes
    between clusters         5,250  1,250  540,000
      first sends            1,000    250  304,000
      resends                  250      0   76,000
      reports to senders     4,000  1,000  160,000
    among receivers          4,000  1,500  952,000
      shares                 3,000  1,000  912,000
      repairs                    0      0        0
      reports to peers       1,000    500   40,000

    Compared                      this protocol  all to all
    entries applied everywhere            1,000       1,000
    copies between clusters               1,250      16,000
    messages between clusters             5,250      16,000
    bytes between clusters              540,000   4,864,000
    bytes among receivers               952,000           0
    delay in ticks, mean / worst      30.3 / 34     4.4 / 6

    """
  expect tell(arguments) == CommandResult { stdout: expected }
}

test "a receiver that crashes as the run ends is left out of both columns" {
  arguments = "--cut r0-r3 --cut r1-r3 --cut r2-r3 --cut r3@5286.."
  expected = """
    Complete after 5,286 ticks.
    Entries delivered (confirmed by at least 2 receivers): 1,000 of 1,000

    s0            discarded 1,000, keeps 0
    s1            discarded 1,000, keeps 0
    s2            discarded 1,000, keeps 0
    s3            discarded 1,000, keeps 0
    r0            applied 1,000, has 443 on the register
    r1            applied 1,000, has 443 on the register
    r2            applied 1,000, has 443 on the register
    r3 (cut off)  applied 0, has 0 on the register

    Traffic               messages   lost      bytes
    between clusters        22,394      0  1,225,760
      first sends            1,000      0    304,000
      resends                  250      0     76,000
      reports to senders    21,144      0    845,760
    among receivers          9,038  4,394  1,351,520
      shares                 3,750  1,750  1,140,000
      repairs                    0      0          0
      reports to peers       5,288  2,644    211,520

    Compared                      this protocol  all to all
    entries applied everywhere            1,000       1,000
    copies between clusters               1,250      16,000
    messages between clusters            22,394      16,000
    bytes between clusters            1,225,760   4,864,000
    bytes among receivers             1,351,520           0
    delay in ticks, mean / worst      30.0 / 34     4.4 / 6

    """
  expect tell(arguments) == CommandResult { stdout: expected }
}

test "receivers that crash at different times are left out, and a later one is counted" {
  arguments = "--receivers 5 --cut r3@0..10 --cut r3@285.. --cut r4@20..60 --cut r4@100.."
    + " --cut r0@9000.."
  expected = """
    Complete after 285 ticks.
    Entries delivered (confirmed by at least 2 receivers): 1,000 of 1,000

    s0            discarded 1,000, keeps 0
    s1            discarded 1,000, keeps 0
    s2            discarded 1,000, keeps 0
    s3            discarded 1,000, keeps 0
    r0            applied 1,000, has 443 on the register
    r1            applied 1,000, has 443 on the register
    r2            applied 1,000, has 443 on the register
    r3 (cut off)  applied 1,000, has 443 on the register
    r4 (cut off)  applied 378, has 280 on the register

    Traffic               messages  lost      bytes
    between clusters         2,601   403    414,504
      first sends            1,000   160    304,000
      resends                  176     8     53,504
      reports to senders     1,425   235     57,000
    among receivers          4,550   932  1,288,160
      shares                 4,032   812  1,225,728
      repairs                  158     0     48,032
      reports to peers         360   120     14,400

    Compared                      this protocol  all to all
    entries applied everywhere            1,000       1,000
    copies between clusters               1,176      20,000
    messages between clusters             2,601      20,000
    bytes between clusters              414,504   6,080,000
    bytes among receivers             1,288,160           0
    delay in ticks, mean / worst      28.6 / 55     4.4 / 6

    """
  expect tell(arguments) == CommandResult { stdout: expected }
}

test "cuts may overlap, meet, and name a link from either end" {
  arguments = "--entries 400 --loss 3 --cut s0-r1@10..40 --cut r1-s0@20..30 --cut s0-r1@40..45"
    + " --cut s0@35..50 --cut r2-r1@5..25 --cut r1@22..28 --cut s3-r0@60.."
    + " --cut s3-r0@0..70 --cut s1-r2@80..81"
  expected = """
    Complete after 147 ticks.
    Entries delivered (confirmed by at least 2 receivers): 400 of 400

    s0  discarded 400, keeps 0
    s1  discarded 400, keeps 0
    s2  discarded 400, keeps 0
    s3  discarded 400, keeps 0
    r0  applied 400, has 292 on the register
    r1  applied 400, has 292 on the register
    r2  applied 400, has 292 on the register
    r3  applied 400, has 292 on the register

    Traffic               messages  lost    bytes
    between clusters         1,059   148  166,704
      first sends              400    61  121,600
      resends                   71    10   21,584
      reports to senders       588    77   23,520
    among receivers          1,436   101  397,472
      shares                 1,200    84  364,800
      repairs                   88     4   26,752
      reports to peers         148    13    5,920

    Compared                      this protocol  all to all
    entries applied everywhere              400          88
    copies between clusters                 471       6,400
    messages between clusters             1,059       6,400
    bytes between clusters              166,704   1,945,600
    bytes among receivers               397,472           0
    delay in ticks, mean / worst      61.7 / 99     4.7 / 6

    """
  expect tell(arguments) == CommandResult { stdout: expected }
}
