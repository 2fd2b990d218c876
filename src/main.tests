// These tests run the real main on a simulated machine.
import server/scenarios { CommandResult, run_command }

fn with_tool(scene: fn()) { scenarios.run(main, autostart: false, scene) }

test "a run reports its delivery, its traffic and the comparison" with scenarios {
  expected = """
    Complete after 61 ticks.
    Entries delivered (confirmed by at least 2 receivers): 16 of 16

    s0 (cut off)      discarded 0, keeps 16
    s1                discarded 16, keeps 0
    s2                discarded 16, keeps 0
    s3                discarded 16, keeps 0
    r0                applied 16, has 16 on the register, refused 13 as forged
    r1                applied 16, has 16 on the register, refused 14 as forged
    r2 (liar: forge)  applied 16, has 16 on the register
    r3                applied 16, has 16 on the register, refused 12 as forged

    Traffic               messages  lost   bytes
    between clusters           268    65  17,056
      first sends               16     4   4,864
      resends                    8     0   2,432
      reports to senders       244    61   9,760
    among receivers            151     0  29,008
      shares                    60     0  18,240
      repairs                   27     0   8,208
      reports to peers          64     0   2,560

    Compared                      this protocol  all to all
    entries applied everywhere               16          16
    copies between clusters                  24         256
    messages between clusters               268         256
    bytes between clusters               17,056      77,824
    bytes among receivers                29,008           0
    delay in ticks, mean / worst      44.8 / 53     4.9 / 6

    """
  with_tool(() => {
    expect run_command("--entries 16 --cut s0 --liar r2:forge")
      == CommandResult { stdout: expected }
  })
}

test "a stalled run exits with 1" with scenarios {
  with_tool(() => {
    outcome = run_command("--entries 8 --loss 100 --give-up 30")
    expect outcome.exit_code == 1
    expect outcome.stdout.starts_with("Gave up after 30 ticks, with no progress for 30 ticks.\n")
    expect outcome.stdout.contains("s3  discarded 0, keeps 8\n")
  })
}

test "a run with too many liars exits with 3" with scenarios {
  with_tool(() => {
    outcome = run_command("--entries 8 --liar r0:boast --liar r1:boast")
    expect outcome.exit_code == 3
    expect outcome.stdout.contains("entry 0 was discarded before any honest receiver applied it.")
  })
}

table Mistake      | arguments: Str                              | message: Str {
  few_receivers    | "--max-liars 2"                             | "--max-liars 2 needs at least 5 receivers"
  no_liars         | "--max-liars 0"                             | "--max-liars"
  no_senders       | "--senders 0"                               | "--senders"
  high_loss        | "--loss 101"                                | "--loss"
  bad_cut          | "--cut s0@9..1"                             | "must look like s0, s0-r1"
  bad_lie          | "--liar r0:fib"                             | "must look like r2:boast"
  unknown_node     | "--cut s4"                                  | "there is no node s4"
  unknown_far_node | "--cut s0-r4"                               | "there is no node r4"
  unknown_liar     | "--liar r4:mute"                            | "there is no node r4"
  unknown_entry    | "--follow 1000"                             | "there is no entry 1000"
  repeated_liar    | "--liar r0:mute --liar r0:deny"             | "names r0 more than once"
  short_detour     | "--senders 3 --receivers 5 --detour 15"     | "--detour must be at least 16 "
  zero_detour      | "--detour 0"                                | "--detour must be at least 17 "
  negative_detour  | "--detour -3"                               | "--detour must be at least 17 "
  vast_lap         | "--senders 4294967296 --receivers 4294967296 --detour 9" | "at least 18446744073709551617 "
  nobody_left      | "--cut r0 --cut r1 --cut r2 --liar r3:mute" | "every receiver is a liar or"
}

test "a wrong command line exits with 2" with scenarios {
  with_tool(() => {
    for mistake in Mistake.all {
      outcome = run_command(mistake.arguments)
      expect outcome.exit_code == 2 and outcome.stdout.is_empty()
      expect outcome.stderr.contains(mistake.message)
    }
  })
}

test "one entry can be followed past a lost send, a forger and a broken link" with scenarios {
  expected = """
    tick 0: the county commits entry 0: resident 352 moves to 105 Canal Street
    tick 0: s0 sends it to r0 (lost)
    tick 22: s1 resends it to r1 (due at 28)
    tick 28: r1 applies it
    tick 28: r1 shares a forgery with r2 (due at 29)
    tick 28: r1 shares a forgery with r3 (due at 29)
    tick 28: r1 shares a forgery with r0 (due at 29)
    tick 34: r1 uses a forgery to repair r2 (due at 35)
    tick 38: r1 uses a forgery to repair r0 (due at 39)
    tick 41: r1 uses a forgery to repair r3 (due at 42)
    tick 45: r1 uses a forgery to repair r2 (due at 46)
    tick 46: s2 resends it to r2 (due at 51)
    tick 49: r1 uses a forgery to repair r0 (due at 50)
    tick 51: r2 applies it
    tick 51: r2 shares it with r3 (lost)
    tick 51: r2 shares it with r0 (due at 53)
    tick 51: r2 shares it with r1 (due at 53)
    tick 53: r0 applies it
    tick 53: r1 uses a forgery to repair r3 (due at 54)
    tick 56: s2 has a quorum, and discards it
    tick 57: s1 has a quorum, and discards it
    tick 57: s3 has a quorum, and discards it
    tick 62: r0 uses it to repair r3 (due at 63)
    tick 63: r3 applies it

    Complete after 64 ticks.
    """
  with_tool(() => {
    outcome = run_command("--entries 2 --cut s0 --liar r1:forge --cut r2-r3 --follow 0")
    expect outcome.exit_code == 0 and outcome.stdout.starts_with(expected)
  })
}

test "a receiver is waited for until its crash really comes" with scenarios {
  with_tool(() => {
    outcome = run_command("--entries 8 --cut r3@0..100 --cut r3@9000..")
    expect outcome.exit_code == 0
    expect outcome.stdout.contains("r3  applied 8, has 8 on the register\n")
  })
}

test "both protocols leave out a receiver that crashes after all to all has finished"
    with scenarios {
  with_tool(() => {
    outcome = run_command("--entries 8 --cut r3@0..100 --cut r3@60..")
    expect outcome.exit_code == 0 and outcome.stdout.starts_with("Complete after 61 ticks.\n")
    expect outcome.stdout.contains("r3 (cut off)  applied 0,")
    expect outcome.stdout.contains("entries applied everywhere                8           8\n")
  })
}

test "an early discard is unsafe, though the entry was to be applied in that tick" with scenarios {
  with_tool(() => {
    outcome = run_command("--entries 2 --liar r2:boast --liar r3:boast --seed 2 --follow 1")
    expect outcome.stdout.contains("(due at 5)\ntick 5: s3 has a quorum, and discards it\n")
    expect outcome.exit_code == 3
    expect outcome.stdout.contains("was discarded before any honest receiver applied it.")
  })
}

test "the help gives an example of a detour" with scenarios {
  with_tool(() => {
    expect run_command("--help").stdout.contains("as in --detour 2000")
  })
}

test "an unsafe run reports its detours too" with scenarios {
  with_tool(() => {
    outcome = run_command("--entries 8 --liar r0:boast --liar r1:boast --detour 17")
    expect outcome.exit_code == 3
    expect outcome.stdout.contains(" of 8\nLinks avoided: none\n\ns0  ")
    expect outcome.stdout.contains(", sent 2\ns1  ")
  })
}

test "what a sender learned is left out once it's cut off for good" with scenarios {
  with_tool(() => {
    arguments = "--senders 2 --cut s0-r0 --detour 2000 --cut s1@200.. --cut s0@200.."
    expect run_command("{arguments} --give-up 50").stdout.contains("\nLinks avoided: none\n")
    expect run_command("{arguments}9000 --give-up 50").stdout.contains("\nLinks avoided: s0-r0\n")
  })
}
